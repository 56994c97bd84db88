// Compares the page with the plain model in model/, after every step.
import random
import test_tabs { css, open_tab }
import ./model/reading { check_page }
import ./model/reasons { check_verdict }
import ./model/session { Session }
import ./rules/guild { Obstacle, guild_obstacles }
import ./steps { keys_lost_in_a_crash, starting_obstacles, verdict }

with test_tabs

test "the page opens just the options that the model does, and keeps every choice" {
  set_time_limit(120s)
  var session = Session { tab: open_tab("/") }
  session.press_obstacle(each(Obstacle.fever, Obstacle.traps))

  var was_ever_tight = false
  for turn in 0..20 {
    seat = turn * 2 % 5
    if session.tab.count(css("#character-{seat} .for-the-party")) > 0 { was_ever_tight = true }

    // The last skills are of least use tonight, so choosing those makes the party tight.
    title = session.paper.open_options(seat).last() else continue
    check_page(session, seat)
    session.press_option(seat, title)
  }

  check_page(session, 0)
  expect was_ever_tight
}

// These often match a stock name, each other, or a name that has been given its number.
const awkward_names: List<Text> = [
  "",
  " \u{200b}",
  "Odo",
  " Odo ",
  "odo",
  "Wren",
  "Odo (1)",
  "Odo (2)",
]

// Ticks about half of the other obstacles, and then does whatever the dice say. Someone is renamed
// on every third turn.
fn play_a_night(edit session: Session, seed: Int) {
  var dice = random.new(seed), name_dice = random.new(seed)
  for obstacle in guild_obstacles[3..] {
    if dice.below(2) == 0 { session.press_obstacle(obstacle) }
  }

  check_page(session, 0)
  for turn in 1..=30 {
    session.take_a_step(edit dice)
    if turn % 3 == 0 {
      session.rename(name_dice.below(5), awkward_names[name_dice.below(awkward_names.size)])
    }

    check_page(session, turn % 5)
  }
}

test "the page agrees with the model as last week's party meets a new adventure" {
  set_time_limit(600s)
  var session = Session { tab: open_tab("/") }
  session.fill_blanks()
  play_a_night(edit session, each(0..4))
}

test "the page agrees with the model as a party is made from nothing" {
  set_time_limit(300s)
  var session = Session { tab: open_tab("/") }
  play_a_night(edit session, each(4..6))
}

// Returns how each of the clerk's notes began.
fn write_an_adventure(seed: Int) -> List<Text> {
  var session = Session { tab: open_tab("/", browser: "night {seed}") }
  var dice = random.new(seed), openings = List<Text>()
  for obstacle in reverse guild_obstacles[3..[10, 6, 10, 3][seed]] {
    session.press_obstacle(obstacle)
  }

  if seed % 2 == 0 { session.fill_blanks() }
  for turn in 0..24 {
    if turn < 3 or turn % 2 == 0 {
      session.change_own("Peril {turn}", edit dice)
    } else {
      session.take_a_step(edit dice)
    }

    check_page(session, turn % 5)
    openings.push(verdict(session.tab)[0].first_bytes(12))
  }

  openings
}

test "the page agrees with the model as the game master writes in her own obstacles" {
  set_time_limit(600s)
  var openings = List<Text>()
  for seed in 0..4 { openings.append(write_an_adventure(seed)) }
  for wanted in ["No party can", "This party i", "This party c", "Registered a"] {
    expect openings.has(wanted)
  }
}

// Returns each line that was seen on or under a copy button.
fn cast_understudies(seed: Int) -> List<Text> {
  var session = Session { tab: open_tab("/", browser: "understudies {seed}") }
  var dice = random.new(seed), lines = List<Text>()
  for obstacle in guild_obstacles[3..[3, 6, 10][seed]] { session.press_obstacle(obstacle) }
  for turn in 0..24 {
    if turn % 2 == 0 { session.take_a_step(edit dice) } else { session.press_copy(dice.below(5)) }
    check_page(session, turn % 5)
    lines.append(session.tab.texts(css(".copy > *")))
  }

  lines
}

test "the page agrees with the model as characters are copied" {
  set_time_limit(600s)
  var lines = List<Text>()
  for seed in 0..3 { lines.append(cast_understudies(seed)) }
  for wanted in ["Nothing to copy", "Copy to", "Leaves", "No blank"] {
    expect lines.any(line => line.starts_with(wanted))
  }
}

test "the clerk agrees with the model about a ready party, whoever is absent" {
  set_time_limit(120s)
  var session = Session { tab: open_tab("/") }
  for obstacle in starting_obstacles { session.press_obstacle(obstacle) }

  // The note has to follow the sheet's order, and not the order of ticking.
  for obstacle in reverse guild_obstacles[..each(0, 3, 10)] { session.press_obstacle(obstacle) }
  session.fill_blanks()
  for seats_away in 0..32 {
    for seat in 0..5 {
      if session.is_absent[seat] != (((seats_away >> seat) & 1) == 1) { session.press_absent(seat) }
    }

    check_verdict(session)
  }
}

test "random use never breaks the page, or saves anything where a crash would lose it" {
  set_time_limit(180s)
  tab = open_tab("/")
  tab.run_random_steps(80)
  expect keys_lost_in_a_crash(tab) == []
}
