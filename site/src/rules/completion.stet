// Whether a party that's partly filled in can still be made ready.
import ./characters { every_finished }
import ./guild { Obstacle, Obstacles, Skill, most_obstacles }
import ./party {
  Character, Party, blank_party, party_size, is_completable, is_coverable, is_ready, keeps_all,
}
import ./proofs/easing { fewer_obstacles_are_easier }
import ./search { Need, ObstacleSet, Offers, Place, can_meet, is_meetable }

part proofs/completion

pub fn can_complete(drafts: Party, obstacles: Obstacles) -> Bool {
  claim terminates
  claim never panics except ["deep recursion"]
  claim result == is_completable(drafts, obstacles)

  hardest_first: Obstacles = obstacles.sorted_by(obstacle => obstacle.count_skills())
  need = Need.two_for_each(obstacles.size)
  by_skill = Skill.all.map(skill => handled_by(skill, hardest_first))
  seats = drafts.map(draft => offers_of(draft, by_skill))
  proof two_skills_stand_for_a_character(by_skill, hardest_first)

  // Each list has all that the other has, so sorting doesn't change the answer.
  proof fewer_obstacles_are_easier(drafts, obstacles, hardest_first)
  proof fewer_obstacles_are_easier(drafts, hardest_first, obstacles)
  proof search_is_exact(drafts, hardest_first, seats, need)
  can_meet(need, seats)
}

// Whether any party at all could be made ready.
pub fn can_cover(obstacles: Obstacles) -> Bool {
  claim result == is_coverable(obstacles)

  can_complete(blank_party(), obstacles)
}

// Many ways to finish a draft are alike for tonight's obstacles, and the search needs only one.
fn offers_of(draft: Character, by_skill: [ObstacleSet]) -> Offers {
  proved require by_skill.size == Skill.all.size
  claim every offer in result {
    any way: Character { way.finishes(draft) and offer == handled_with(way, by_skill) }
  }

  claim every way: Character {
    if way.finishes(draft) { result.has(handled_with(way, by_skill)) }
  }

  ways = every_finished()  // Copying out the draft's own ways would take longer than the search.
  var offers: Offers = []
  for at, character in ways {
    invariant every i in 0..at {
      if ways[i].keeps(draft) { offers.has(handled_with(ways[i], by_skill)) }
    }

    if not character.keeps(draft) { continue }
    offer = handled_with(character, by_skill)
    if not offers.has(offer) { offers.push(offer) }
  }

  offers
}

fn handled_with(way: Character, by_skill: [ObstacleSet]) -> ObstacleSet {
  proved require way.skills.size == 2 and by_skill.size == Skill.all.size

  by_skill[Int(way.skills[0])].union(by_skill[Int(way.skills[1])])
}

fn handled_by(skill: Skill, obstacles: Obstacles) -> ObstacleSet {
  claim every place, obstacle in obstacles { result.has(place) == skill.handles(obstacle) }

  var set = ObstacleSet()
  for place, obstacle in obstacles {
    if skill.handles(obstacle) { set = set.plus(place) }
  }

  set
}
