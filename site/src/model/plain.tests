// A plain model of the page, written from the rules in README.md. It shares only the guild's tables
// with the page, and knows each option by its title.
import ../rules/guild { Calling, Clash, Obstacle, Skill, guild_obstacles }

const stock_names: List<Text> = ["Wren", "Odo", "Isolde", "Bram", "Tamsin"]

pub const titles: List<Text> =
  Calling.all.map(calling => "{calling.title}") + Skill.all.map(skill => "{skill.title}")

// The titles of one character's ticked boxes, in the order that they're printed.
pub type Ticks = List<Text>

// `tonight` is in the sheet's order, and `turns` has the same obstacles in the order ticked.
pub data Paper {
  tonight: List<Obstacle> = [:door, :river, :language],
  turns: List<Obstacle> = [:door, :river, :language],
  own: List<Obstacle> = [],
  party: List<Ticks> = [[], [], [], [], []],
}

pub fn Paper.listed(self) -> List<Obstacle> { guild_obstacles + @own }

// Each finished character.
const builds = list_builds()

fn list_builds() -> List<Ticks> {
  var found = List<Ticks>()
  for calling in Calling.all {
    for at, a in calling.skills {
      for b in calling.skills[at + 1..] {
        if Clash.all.any(clash => [a, b].has(clash.one) and [a, b].has(clash.other)) { continue }
        found.push([calling.title, a.title, b.title])
      }
    }
  }

  found
}

pub fn Paper.is_possible(self) -> Bool {
  // These are the places in tonight's list that each build handles.
  wants = @tonight.map(remedies)
  places = List.filled_by(wants.size, at => at)
  handled = builds.map(build => places.filter(at => wants[at].any(title => build.has(title))))
  seats = @party.map(
    ticks => List
      .filled_by(builds.size, at => at)
      .filter(at => ticks.all(tick => builds[at].has(tick)))
      .map(at => handled[at])
  )
  var wanted = [0; 16]
  for place in places { wanted[place] = 2 }

  var tried = Set<(Int, [Int; 16])>()
  most = handled.map(it => it.size).max() else 0
  can_supply(seats.sorted_by(ways => ways.size), wanted, most, edit tried)
}

pub fn Paper.blank(self) -> Paper { Paper { ..self, party: Paper {}.party } }

// Whether these seats can supply the hands that each obstacle still wants.
fn can_supply(
  seats: [List<List<Int>>],
  wanted: [Int; 16],
  most: Int,
  edit tried: Set<(Int, [Int; 16])>,
) -> Bool {
  // A character is one hand for each obstacle that it handles, and none handles more than `most`.
  if wanted.any(hands => hands > seats.size) or wanted.sum() > most * seats.size { return false }
  if seats.is_empty() { return true }
  if not tried.add((seats.size, wanted)) { return false }
  for handled in seats[0] {
    var rest = wanted
    for place in handled { rest[place] = max(0, rest[place] - 1) }
    if can_supply(seats[1..], rest, most, edit tried) { return true }
  }

  false
}

pub fn Paper.blanks(self) -> Int { 15 - @party.sum(ticks => ticks.size) }

pub fn is_calling(title: Str) -> Bool { Calling.all.any(calling => calling.title == title) }

pub fn Paper.with_tick(self, seat: Int, title: Str) -> Paper {
  kept = @party[seat].filter(tick => not (is_calling(tick) and is_calling(title)))
  var changed = copy self
  changed.party[seat] = titles.filter(it => it == title or kept.has(it))
  changed
}

pub fn Paper.without_tick(self, seat: Int, title: Str) -> Paper {
  var changed = copy self
  changed.party[seat].retain(tick => tick != title)
  changed
}

pub fn Paper.first_blank(self) -> Int? { @party.find([]) }

pub fn Paper.with_copy(self, from: Int, to: Int) -> Paper {
  Paper { ..self, party: List.filled_by(5, seat => @party[if seat == to { from } else { seat }]) }
}

pub fn Paper.with_obstacle(self, obstacle: Obstacle) -> Paper {
  tonight = @listed().filter(it => it == obstacle or @tonight.has(it))
  Paper { ..self, tonight, turns: @turns + [obstacle] }
}

pub fn Paper.without_obstacle(self, obstacle: Obstacle) -> Paper {
  Paper { ..@replacing(obstacle, []), own: @own }
}

// Puts an edited obstacle wherever the old one was, or nothing.
pub fn Paper.replacing(self, obstacle: Obstacle, by: List<Obstacle>) -> Paper {
  Paper {
    ..self,
    tonight: replaced(@tonight, obstacle, by),
    turns: replaced(@turns, obstacle, by),
    own: replaced(@own, obstacle, by),
  }
}

fn replaced(obstacles: [Obstacle], obstacle: Obstacle, by: List<Obstacle>) -> List<Obstacle> {
  at = obstacles.find(obstacle) else return obstacles.list()
  obstacles[..at] + by + obstacles[at + 1..]
}

pub fn Paper.open_options(self, seat: Int) -> List<Text> {
  titles.filter(title => not @party[seat].has(title) and @with_tick(seat, title).is_possible())
}

// The skills that one character could use on an obstacle.
pub fn Paper.skills_for(self, seat: Int, obstacle: Obstacle) -> List<Text> {
  remedies(obstacle).filter(title => @party[seat].has(title))
}

pub fn remedies(obstacle: Obstacle) -> List<Text> {
  own_skills: [Skill] = if obstacle is :own(own) { own.skills } else { [] }
  Skill.all
    .filter(skill => skill.obstacles.has(obstacle) or own_skills.has(skill))
    .map(skill => "{skill.title}")
}

pub fn Paper.hands_for(self, obstacle: Obstacle) -> List<Int> {
  [0, 1, 2, 3, 4].filter(seat => not @skills_for(seat, obstacle).is_empty())
}

// What the characters go by, given what's in their name boxes.
pub fn names_for(typed: [Text]) -> List<Text> {
  bare = List.filled_by(5, at => if typed[at].replace("\u{200b}", "").is_blank() {
    "{stock_names[at]}"
  } else {
    "{typed[at].trim()}"
  })

  var names = copy bare
  for at, name in bare {
    if bare.count(it => it == name) > 1 { names[at] += " ({at + 1})" }
  }

  if Set.of(names).size == 5 { names } else { List.filled_by(5, at => "{bare[at]} ({at + 1})") }
}

pub fn joined(items: [Text], conjunction: Str) -> Text {
  var text = ""
  for at, item in items {
    if at > 0 {
      text += if at == items.size - 1 { " {conjunction} " } else { ", " }
    }

    text += item
  }

  text
}

pub fn obstacle_words(obstacles: [Obstacle], conjunction: Str) -> Text {
  words = obstacles.map(it => if it is :own(own) {
    "“{own.name}”"
  } else {
    "the {it.name().plain.lower_ascii()}"
  })

  joined(words, conjunction)
}
