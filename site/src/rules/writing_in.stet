// The checks on an obstacle that the game master writes in.
import unicode
import ./guild { Obstacle, OwnObstacle, Skill, most_skills }
import ./visible { has_something_visible }

pub const longest_name = 30

pub type Refusal = no_name | name_is_long | name_is_taken | skill_count | list_is_full | is_gone

// The obstacle that was typed, or the first thing that's wrong with it.
pub fn written_in(id: Int, typed: Str, ticked: [Skill], others: [Obstacle]) -> OwnObstacle {
  claim if succeeds {
    result.id == id
      and result.name == unicode.trim(typed)
      and every skill: Skill { result.skills.has(skill) == ticked.has(skill) }
  }

  claim succeeds == is_acceptable(typed, ticked, others)

  // No obstacle is written in that would be a nameless row.
  claim if succeeds { has_something_visible(result.name) }

  name = unicode.trim(typed)
  skills = Skill.all.filter(skill => ticked.has(skill))
  if not has_something_visible(name) { fail Refusal.no_name }
  if unicode.grapheme_count(name) > longest_name { fail Refusal.name_is_long }
  if others.any(other => are_alike(other.name().plain, name)) { fail Refusal.name_is_taken }
  if not 1 <= skills.size <= most_skills { fail Refusal.skill_count }
  OwnObstacle { id, name, skills }
}

pub spec fn is_acceptable(typed: Str, ticked: [Skill], others: [Obstacle]) -> Bool {
  name = unicode.trim(typed)
  has_something_visible(name)
    and unicode.grapheme_count(name) <= 30
    and (every other in others { not are_alike(other.name().plain, name) })
    and 1 <= Skill.all.count(skill => ticked.has(skill)) <= 3
}

fn are_alike(one: Str, other: Str) -> Bool { unicode.name_key(one) == unicode.name_key(other) }
