// Checks that each reason and each piece of advice is true. Several may be, so this reads which
// one the page gave, and has the model judge that.
import test_tabs { css }
import ../rules/guild { Calling, Clash, Obstacle, Skill }
import ../steps { note, verdict }
import ./attendance { registered_verdict }
import ./plain { Paper, is_calling, joined, obstacle_words, remedies, titles }
import ./session { Session }

pub fn check_reasons(session: Session, seat: Int) {
  (tab, paper) = (session.tab, session.paper)
  lines = tab.texts(css("#character-{seat} .option small"))
  var in_red = List<Text>()
  for at, title in titles {
    if paper.party[seat].has(title) or paper.with_tick(seat, title).is_possible() {
      if at >= Calling.all.size {
        expect lines[at] == uses_line(paper, Skill.all[at - Calling.all.size])
      }

      continue
    }

    in_full = tab.attribute("{title} for {session.name(seat)}", "data-tip") else ""
    expect true_reasons(session, seat, title, obstacles_in(paper, in_full))
      .has((lines[at], in_full))
    if lines[at].starts_with("Leaves") { in_red.push(title) }
  }

  expect tab.texts(css("#character-{seat} .for-the-party .title")) == in_red
}

fn uses_line(paper: Paper, skill: Skill) -> Text {
  own = paper.own.filter(it => paper.tonight.has(it) and remedies(it).has(skill.title))
  (skill.obstacles.map(it => it.short_name().plain) + own.map(it => it.name().plain)).join(", ")
}

// Each true reason why an option is closed, in short and in full.
fn true_reasons(session: Session, seat: Int, title: Str, blamed: [Obstacle]) -> List<(Text, Text)> {
  paper = session.paper
  broken = broken_rules(session, seat, title)
  if not broken.is_empty() { return broken }
  [party_reason(paper, paper.with_tick(seat, title), "{title} for {session.name(seat)}", blamed)]
}

// Why a change that breaks none of the guild's rules is closed, in short and in full.
fn party_reason(paper: Paper, tried: Paper, change: Str, blamed: [Obstacle]) -> (Text, Text) {
  if not paper.is_possible() {
    return (
      "The party is impossible",
      "The party can’t be completed as it stands, and this wouldn’t mend it.",
    )
  }

  check_blame(tried, blamed)
  names = blamed.map(it => if it is :own(own) { "“{own.name}”" } else { it.short_name().plain })
  which = match blamed.size {
    1 if blamed[0] is :own(_) => names[0]
    1 => "the {names[0]}"
    2 => "{names[0]} or {names[1]}"
    else => "{names[0]} or {blamed.size - 1} others"
  }

  in_full = "With {change}, {obstacle_words(blamed, "or")} "
    + "would have fewer than two characters, however the rest were filled in."
  ("Leaves {which} short", in_full)
}

pub fn check_copy_button(session: Session, from: Int) {
  (tab, paper) = (session.tab, session.paper)
  button = css("#character-{from} .copy button")
  in_full = tab.attribute(button, "data-tip") else ""
  var label = "No blank character left", is_open = false, reason: (Text, Text) = ("", "")
  if paper.party[from].is_empty() {
    label = "Nothing to copy yet"
  } else if paper.first_blank() is some(to) {
    label = "Copy to {session.name(to)}"
    tried = paper.with_copy(from, to)
    is_open = tried.is_possible()
    change = "{session.name(from)} copied to {session.name(to)}"
    if not is_open {
      reason = party_reason(paper, tried, change, obstacles_in(paper, in_full))
    }
  }

  expect tab.texts(button) == [label] and tab.is_enabled(button) == is_open
  expect tab.attribute(button, "aria-label") == "{session.name(from)}: {label}"
  expect (note(tab, "{from}-copy"), in_full) == reason
}

fn broken_rules(session: Session, seat: Int, title: Str) -> List<(Text, Text)> {
  ticks = session.paper.with_tick(seat, title).party[seat]
  skills = Skill.all.filter(it => ticks.has(it.title))
  var found = List<(Text, Text)>()
  for calling in Calling.all.filter(it => ticks.has(it.title)) {
    taught = joined(calling.skills.map(it => "{it.title}"), "and")
    for skill in skills.filter(it => not calling.skills.has(it)) {
      in_full = "A {calling.title} isn’t taught {skill.title}, only {taught}."
      if calling.title == title { found.push(("Doesn’t teach {skill.title}", in_full)) }
      if skill.title == title { found.push(("Not a {calling.title}’s skill", in_full)) }
    }
  }

  added = skills.first_where(it => it.title == title) else return found
  for held in skills.filter(it => it != added) {
    for clash in Clash.all.filter(it => [held, added].has(it.one) and [held, added].has(it.other)) {
      found.push(("Clashes with {held.title}", "{title} clashes with {held.title}. {clash.why}"))
    }

    if not Calling.all.any(it => it.skills.has(held) and it.skills.has(added)) {
      found.push(
        ("Not taught with {held.title}", "No calling teaches both {held.title} and {title}.")
      )
    }
  }

  // This one is given only if there's no other.
  if skills.size == 3 and found.is_empty() {
    ending = swap_advice(session.paper, seat, title)
    found.push(("Already has two skills", "{session.name(seat)} already has two skills{ending}"))
  }

  found
}

// Unticks each skill in the model, and sees whether the option opens.
fn swap_advice(paper: Paper, seat: Int, title: Str) -> Text {
  held = Skill.all.filter(it => paper.party[seat].has(it.title))
  opens = held.map(it => paper.without_tick(seat, it.title).open_options(seat).has(title))
  match (opens[0], opens[1]) {
    (true, true) => ". Untick either one first."
    (true, false) => ". Untick {held[0].title} first."
    (false, true) => ". Untick {held[1].title} first."
    (false, false) => ", and {title} would stay closed whichever one you unticked."
  }
}

pub fn check_verdict(session: Session) {
  (tab, paper) = (session.tab, session.paper)
  lines = verdict(tab)
  expect tab.is_visible(css(".clerk.ready")) == (lines[0] == "Registered and ready.")
  expect tab.is_visible(css(".clerk.short-handed")) == lines[0].contains("short-handed")
  expect tab.is_visible(css(".clerk.impossible")) == not paper.is_possible()
  if not paper.is_possible() {
    blamed = obstacles_in(paper, lines[0])
    is_too_much = not paper.blank().is_possible()
    check_blame(if is_too_much { paper.blank() } else { paper }, blamed)
    who = if is_too_much { "No party can" } else { "This party is impossible: it can’t" }
    twice = if blamed.size == 1 { "twice" } else { "twice each" }
    expect lines[0] == "{who} cover {obstacle_words(blamed, "and")} {twice}."
    expect tab.texts(css(".blamed .title")).sorted() == blamed.map(it => it.name().plain).sorted()
    check_advice(session, lines[1], is_too_much)
    return
  }

  expect tab.count(css(".blamed, .circled")) == 0
  if paper.blanks() == 0 {
    expect lines == registered_verdict(session)
  } else {
    covered = paper.tonight.count(it => paper.hands_for(it).size >= 2)
    expect lines[0] == "This party can still be completed."
    expect lines[1].starts_with("{paper.blanks()} choice")
    expect paper.tonight.is_empty()
      or lines[1].contains("with {covered} of {paper.tonight.size} obstacle")
  }
}

// Each way out is taken in the model: whole, which has to work, and less any part, which mustn't.
fn check_advice(session: Session, advice: Str, is_too_much: Bool) {
  (tab, paper) = (session.tab, session.paper)
  to_drop = obstacles_in(paper, advice)
  easier = Paper { ..paper, tonight: paper.tonight.filter(it => not to_drop.has(it)) }
  expect easier.is_possible()
  for spared in to_drop {
    expect paper.tonight.has(spared) and not easier.with_obstacle(spared).is_possible()
  }

  if is_too_much {
    expect advice == "Your choices are untouched. You could drop {obstacle_words(to_drop, "and")}."
    expect tab.count(css(".circled")) == 0
    return
  }

  var circled = List<(Int, Text)>(), emptier = copy paper
  for seat in 0..5 {
    for title in tab.texts(css("#character-{seat} .circled .title")) {
      expect paper.party[seat].has(title)
      circled.push((seat, title))
      emptier = emptier.without_tick(seat, title)
    }
  }

  expect emptier.is_possible()
  for (seat, spared) in circled { expect not emptier.with_tick(seat, spared).is_possible() }

  // A character's two skills are in the order chosen, which the model can't see after filling in.
  circled.sort_by(((seat, title)) => {
    said_at = advice.bytes.find_bytes("{session.name(seat)}’s {title}") else 0
    (seat, not is_calling(title), said_at)
  })

  to_untick = joined(circled.map(((seat, title)) => "{session.name(seat)}’s {title}"), "and")
  expect advice
    == "Your choices are untouched. "
      + "You could drop {obstacle_words(to_drop, "and")}, or untick {to_untick}."
}

fn check_blame(paper: Paper, blamed: [Obstacle]) {
  expect not blamed.is_empty() and blamed.all(it => paper.tonight.has(it))
  only_those = Paper { ..paper, tonight: blamed }
  expect not only_those.is_possible()
  for spared in blamed { expect only_those.without_obstacle(spared).is_possible() }
}

// The obstacles that a sentence names, which have to be in the order ticked.
fn obstacles_in(paper: Paper, sentence: Str) -> List<Obstacle> {
  places =
    paper.listed().filter_map(it => (try sentence.bytes.find_bytes(obstacle_words([it], "")), it))
  named = places.sorted_by(place => place.0).map(place => place.1)
  expect named == paper.turns.filter(it => named.has(it))
  named
}
