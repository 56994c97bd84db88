// Checks who the page says can handle each obstacle: in the roll call, in the list of obstacles and
// in the clerk's note.
import test_tabs { css }
import ../rules/guild { Obstacle }
import ./plain { joined, obstacle_words, remedies }
import ./session { Session }

fn here_for(session: Session, obstacle: Obstacle) -> List<Int> {
  session.paper.hands_for(obstacle).filter(seat => not session.is_absent[seat])
}

fn away_for(session: Session, obstacle: Obstacle) -> List<Int> {
  session.paper.hands_for(obstacle).filter(seat => session.is_absent[seat])
}

fn name_words(session: Session, seats: [Int]) -> Text {
  joined(seats.map(seat => session.name(seat)), "and")
}

pub fn check_roll_call(session: Session) {
  (tab, tonight) = (session.tab, session.paper.tonight)
  expect tab.texts(css(".cover h3, .cover .depth, .cover p, .hand i, .hand s"))
    == tonight.flat_map(it => card_for(session, it))
  expect tab.texts(css(".hand s"))
    == tonight.flat_map(it => hand_lines(session, it, away_for(session, it)))

  away = [0, 1, 2, 3, 4].filter(seat => session.is_absent[seat])
  expect tab.texts(css(".member[aria-pressed=true] .name")) == away.map(seat => session.name(seat))
  expect tab.texts(css(".summary > *")) == summary(session, away)
}

fn card_for(session: Session, obstacle: Obstacle) -> List<Text> {
  (here, away) = (here_for(session, obstacle), away_for(session, obstacle))
  who = if here.is_empty() { "Nobody" } else { name_words(session, here) }
  does = if not away.is_empty() {
    "{if here.size >= 2 { "cover" } else { "covers" }} for {name_words(session, away)}"
  } else if here.size >= 2 {
    "can each do it"
  } else if here.size == 1 {
    "has no understudy yet"
  } else {
    "has {joined(remedies(obstacle), "or")} yet"
  }

  depth = ["Nobody", "Rests on one", "Safe"][min(here.size, 2)]
  [obstacle.name().plain, "{depth}", "{who} {does}."] + hand_lines(session, obstacle, here + away)
}

fn hand_lines(session: Session, obstacle: Obstacle, seats: [Int]) -> List<Text> {
  seats.map(
    seat => "{session.name(seat)}, with {joined(session.paper.skills_for(seat, obstacle), "or")}"
  )
}

fn summary(session: Session, away: [Int]) -> List<Text> {
  tonight = session.paper.tonight
  on_nobody = tonight.filter(it => here_for(session, it).is_empty())
  on_one = tonight.filter(it => here_for(session, it).size == 1)

  var lines = List<Text>()
  if away.is_empty() { lines.push("Everyone is here.") }
  if away.size == 1 { lines.push("{name_words(session, away)} is absent.") }
  if away.size >= 2 { lines.push("{name_words(session, away)} are absent.") }
  if not on_nobody.is_empty() {
    lines.push("Nobody here can handle {obstacle_words(on_nobody, "or")}.")
  }

  if not on_one.is_empty() {
    lines.push("Resting on one person: {obstacle_words(on_one, "and")}.")
  }

  if tonight.is_empty() {
    lines.push("No obstacles are ticked, so there’s nothing to cover.")
  } else if tonight.all(it => here_for(session, it).size >= 2) {
    lines.push("Every obstacle has someone to spare.")
  }

  lines
}

// What the clerk says of a ready party.
pub fn registered_verdict(session: Session) -> List<Text> {
  tonight = session.paper.tonight
  if tonight.is_empty() {
    return [
      "Registered and ready.",
      "But nothing stands in their way. Tick tonight’s obstacles to put them to the test.",
    ]
  }

  away = [0, 1, 2, 3, 4].filter(seat => session.is_absent[seat])
  on_nobody = tonight.filter(it => here_for(session, it).is_empty())
  why = if away.is_empty() {
    "Any one player can stay home, and the other four can still finish the night."
  } else if on_nobody.is_empty() {
    "With {name_words(session, away)} absent, someone can still handle every obstacle."
  } else {
    "With {name_words(session, away)} absent, nobody can handle {obstacle_words(on_nobody, "or")}."
  }

  how = if on_nobody.is_empty() { " and ready" } else { ", but short-handed tonight" }
  ["Registered{how}.", "{why} Call the roll."]
}

pub fn check_obstacle_notes(session: Session) {
  expect session.tab.texts(css(".obstacle small"))
    == session.paper.listed().map(it => note_for(session, it))
  expect session.tab.count(css(".pip.filled"))
    == session.paper.tonight.sum(it => min(2, here_for(session, it).size))
}

fn note_for(session: Session, obstacle: Obstacle) -> Text {
  paper = session.paper
  if not paper.tonight.has(obstacle) {
    harder = paper.with_obstacle(obstacle)
    if paper.blank().is_possible() and not harder.blank().is_possible() {
      return "Too much for any party"
    }

    if paper.is_possible() and not harder.is_possible() { return "Would make the party impossible" }
  }

  hands = paper.hands_for(obstacle)
    .map(seat => session.name(seat) + if session.is_absent[seat] { " (absent)" } else { "" })
  if hands.is_empty() or not paper.tonight.has(obstacle) { return joined(remedies(obstacle), "or") }
  if hands.size == 1 { "Only {hands[0]}" } else { joined(hands, "and") }
}
