// A plain model of the page, written from the rules in README.md. It shares only the guild's tables
// with the page, and knows each option by its title.
import ../rules/guild { Calling, Clash, Obstacle, Skill, guild_obstacles }

const stock_names: List<Text> = ["Wren", "Odo", "Isolde", "Bram", "Tamsin"]

pub const titles: List<Text> =
  Calling.all.map(calling => "{calling.title}") + Skill.all.map(skill => "{skill.title}")

// The titles of one character's ticked boxes, in the order that they're printed.
pub type Ticks = List<Text>

pub data Paper {
  tonight: List<Obstacle> = [:door, :river, :language],
  party: List<Ticks> = [[], [], [], [], []],
}

// A finished character, and the obstacles that it handles.
data Build { ticks: Ticks, handled: List<Obstacle> }

const builds = list_builds()

fn list_builds() -> List<Build> {
  var found = List<Build>()
  for calling in Calling.all {
    for at, a in calling.skills {
      for b in calling.skills[at + 1..] {
        if Clash.all.any(clash => [a, b].has(clash.one) and [a, b].has(clash.other)) { continue }
        handled = guild_obstacles.filter(it => a.obstacles.has(it) or b.obstacles.has(it))
        found.push(Build { ticks: [calling.title, a.title, b.title], handled })
      }
    }
  }

  found
}

fn place_of(obstacle: Obstacle) -> Int { guild_obstacles.find(obstacle) else panic("unknown") }

pub fn Paper.is_possible(self) -> Bool {
  seats = @party.map(
    ticks => builds.filter(it => ticks.all(tick => it.ticks.has(tick))).map(it => it.handled)
  )
  var wanted = [0; 10]
  for obstacle in @tonight { wanted[place_of(obstacle)] = 2 }

  var tried = Set<(Int, [Int; 10])>()
  can_supply(seats.sorted_by(ways => ways.size), wanted, edit tried)
}

// Whether these seats can supply the hands that each obstacle still wants.
fn can_supply(
  seats: [List<List<Obstacle>>],
  wanted: [Int; 10],
  edit tried: Set<(Int, [Int; 10])>,
) -> Bool {
  // A character is one hand for each of at most four obstacles.
  if wanted.any(hands => hands > seats.size) or wanted.sum() > 4 * seats.size { return false }
  if seats.is_empty() { return true }
  if not tried.add((seats.size, wanted)) { return false }
  for handled in seats[0] {
    var rest = wanted
    for obstacle in handled {
      rest[place_of(obstacle)] = max(0, rest[place_of(obstacle)] - 1)
    }

    if can_supply(seats[1..], rest, edit tried) { return true }
  }

  false
}

pub fn Paper.blanks(self) -> Int { 15 - @party.sum(ticks => ticks.size) }

fn is_calling(title: Str) -> Bool { Calling.all.any(calling => calling.title == title) }

pub fn Paper.with_tick(self, seat: Int, title: Str) -> Paper {
  kept = @party[seat].filter(tick => not (is_calling(tick) and is_calling(title)))
  var changed = copy self
  changed.party[seat] = titles.filter(it => it == title or kept.has(it))
  changed
}

pub fn Paper.without_tick(self, seat: Int, title: Str) -> Paper {
  var changed = copy self
  changed.party[seat].retain(tick => tick != title)
  changed
}

pub fn Paper.with_obstacle(self, obstacle: Obstacle) -> Paper {
  Paper { ..self, tonight: guild_obstacles.filter(it => it == obstacle or @tonight.has(it)) }
}

pub fn Paper.without_obstacle(self, obstacle: Obstacle) -> Paper {
  Paper { ..self, tonight: @tonight.filter(it => it != obstacle) }
}

pub fn Paper.open_options(self, seat: Int) -> List<Text> {
  titles.filter(title => not @party[seat].has(title) and @with_tick(seat, title).is_possible())
}

// The skills that one character could use on an obstacle.
pub fn Paper.skills_for(self, seat: Int, obstacle: Obstacle) -> List<Text> {
  remedies(obstacle).filter(title => @party[seat].has(title))
}

pub fn remedies(obstacle: Obstacle) -> List<Text> {
  Skill.all.filter(skill => skill.obstacles.has(obstacle)).map(skill => "{skill.title}")
}

pub fn Paper.hands_for(self, obstacle: Obstacle) -> List<Int> {
  [0, 1, 2, 3, 4].filter(seat => not @skills_for(seat, obstacle).is_empty())
}

// What the characters go by, given what's in their name boxes.
pub fn names_for(typed: [Text]) -> List<Text> {
  bare = List.filled_by(5, at => if typed[at].is_blank() {
    "{stock_names[at]}"
  } else {
    "{typed[at].trim()}"
  })

  var names = copy bare
  for at, name in bare {
    if bare.count(it => it == name) > 1 { names[at] += " ({at + 1})" }
  }

  if Set.of(names).size == 5 { names } else { List.filled_by(5, at => "{bare[at]} ({at + 1})") }
}

pub fn joined(items: [Text], conjunction: Str) -> Text {
  var text = ""
  for at, item in items {
    if at > 0 {
      text += if at == items.size - 1 { " {conjunction} " } else { ", " }
    }

    text += item
  }

  text
}

pub fn obstacle_words(obstacles: [Obstacle], conjunction: Str) -> Text {
  joined(obstacles.map(it => "the {it.title().lower_ascii()}"), conjunction)
}
