import test_tabs { BrowserTab, css, open_tab }
import ../steps {
  add_own, chosen, listed, note, open_options, pick, pick_all_rounders, pick_three_doctors,
  pick_three_doctors_and_a_drover, pick_two_lockpickers, untick_starting_obstacles, verdict,
}

with test_tabs

const ready = "Registered and ready."
const short_handed = "Registered, but short-handed tonight."

test "a party is registered only while its last choice is made" {
  tab = open_tab("/")
  pick_all_rounders(tab)
  expect verdict(tab)[0] == "Registered and ready."
  pick(tab, "Wren", ["Latchwright"])
  expect verdict(tab)[1] == "1 choice to go, with 3 of 3 obstacles covered twice."
}

test "an obstacle that makes the party impossible says so, and leaves the sheet alone" {
  tab = open_tab("/")
  pick_three_doctors_and_a_drover(tab)
  before = chosen(tab)
  expect note(tab, "door") == "Would make the party impossible"

  tab.click("Sealed door")
  expect tab.is_checked("Sealed door") and chosen(tab) == before
  expect verdict(tab)[0] == "This party is impossible: it can’t cover the sealed door twice."
  expect tab.texts(css(".blamed .title")) == ["Sealed door"]
  expect open_options(tab, 4).is_empty()
  expect note(tab, "4-lockpicking") == "The party is impossible"

  tab.click("Sealed door")
  expect verdict(tab)[0] == "This party can still be completed." and chosen(tab) == before
}

test "an obstacle that would fit alone may not fit beside another" {
  tab = open_tab("/")
  for name in ["Wren", "Odo", "Isolde"] { pick(tab, name, ["Ropework", "Wayfinding"]) }
  expect note(tab, "fever") == "Would make the party impossible"
  expect note(tab, "traps") == "Lockpicking or Soft Tread"

  tab.click("Dead language")
  tab.click("Marsh fever")
  expect verdict(tab)[0]
    == "This party is impossible: it can’t cover the sealed door and the marsh fever twice each."
  expect tab.texts(css(".blamed .title")) == ["Sealed door", "Marsh fever"]
}

test "the clerk's advice mends an impossible party" {
  tab = open_tab("/")
  pick_all_rounders(tab)
  pick(tab, "Tamsin", ["Herb Lore", "Ropework"])
  tab.click("Marsh fever")
  expect verdict(tab)[1]
    == "Your choices are untouched. You could drop the marsh fever, or untick Tamsin’s Ropework."
  expect tab.attribute(css(".circled"), "aria-label") == "Ropework for Tamsin"
  pick(tab, "Tamsin", ["Ropework", "Herb Lore"])
  expect tab.count(css(".circled")) == 0
  expect verdict(tab)[0] == "Registered and ready."
}

test "advice with several parts names them all, and works once the last is followed" {
  tab = open_tab("/")
  pick(tab, "Wren", ["Latchwright", "Lockpicking", "Quillcraft"])
  pick(tab, "Odo", ["Well Digger", "Wallbreaking", "Grave Manners"])
  pick(tab, "Isolde", ["Roofrunner", "Lockpicking", "Soft Tread"])
  for name in ["Bram", "Tamsin"] { pick(tab, name, ["Fen Pilot", "Ropework", "Wayfinding"]) }
  for obstacle in ["Marsh fever", "Sheer cliff", "Hungry beast"] { tab.click(obstacle) }
  expect verdict(tab)[1]
    == "Your choices are untouched. "
      + "You could drop the marsh fever and the hungry beast, "
      + "or untick Bram’s Wayfinding and Tamsin’s Wayfinding."
  expect List.filled_by(5, seat => tab.texts(css("#character-{seat} .circled .title")).join(", "))
    == ["", "", "", "Wayfinding", "Wayfinding"]

  advice: [Str; 2] =
    each(["Marsh fever", "Hungry beast"], ["Wayfinding for Bram", "Wayfinding for Tamsin"])
  for part in advice {
    expect verdict(tab)[0].starts_with("This party is impossible")
    tab.click(part)
  }

  expect not verdict(tab)[0].starts_with("This party is impossible")
  expect tab.count(css(".circled")) == 0
}

test "the clerk fills in the blanks around what's been chosen" {
  tab = open_tab("/")
  pick_three_doctors(tab)
  pick(tab, "Tamsin", ["Wayfinding"])
  tab.click("Fill in the blanks")
  expect verdict(tab)[0] == "Registered and ready." and tab.is_disabled("Fill in the blanks")
  expect chosen(tab)[..3].all(line => line.starts_with("Hedge Doctor, "))
  expect tab.is_checked("Wayfinding for Tamsin")
  expect note(tab, "door") == "Bram and Tamsin"
}

test "the note warns when absences leave an obstacle to nobody, after a reload and on paper too" {
  tab = open_tab("/")
  pick_two_lockpickers(tab)
  open_before = List.filled_by(5, seat => open_options(tab, seat))
  for name in ["Odo", "Wren"] { tab.click("Mark {name} absent") }
  expect verdict(tab)
    == [short_handed, "With Wren and Odo absent, nobody can handle the sealed door. Call the roll."]

  tab.click("Mark Bram absent")
  why = "With Wren, Odo and Bram absent, nobody can handle the sealed door or the flooded river."
  expect verdict(tab) == [short_handed, "{why} Call the roll."]
  tab.reload()
  expect verdict(tab) == [short_handed, "{why} Call the roll."]
  expect tab.attribute("Call the roll.", "href") == "#roll-call"
  expect List.filled_by(5, seat => open_options(tab, seat)) == open_before
  tab.set_printing(true)
  expect verdict(tab) == [short_handed, why]
}

test "the note stays green, and names the absent, while someone is here for every obstacle" {
  tab = open_tab("/")
  pick_two_lockpickers(tab)
  for name in ["Isolde", "Bram", "Tamsin"] { tab.click("Mark {name} absent") }
  expect tab.is_visible(css(".clerk.ready"))
  expect verdict(tab) == [
    ready,
    "With Isolde, Bram and Tamsin absent, someone can still handle every obstacle. Call the roll.",
  ]

  for name in ["Isolde", "Bram", "Tamsin"] { tab.click("Mark {name} absent") }
  expect verdict(tab) == [
    ready,
    "Any one player can stay home, and the other four can still finish the night. Call the roll.",
  ]
}

test "only a ready party is short-handed, and only for a ticked obstacle" {
  tab = open_tab("/")
  pick_two_lockpickers(tab)
  for name in ["Wren", "Odo"] { tab.click("Mark {name} absent") }
  pick(tab, "Tamsin", ["Herb Lore"])
  expect verdict(tab) == [
    "This party can still be completed.",
    "1 choice to go, with 3 of 3 obstacles covered twice.",
  ]
  tab.click("Undo")
  expect verdict(tab)[0] == short_handed and tab.is_disabled("Fill in the blanks")
  tab.click("Marsh fever")
  expect verdict(tab)[0] == "This party is impossible: it can’t cover the marsh fever twice."
  tab.click("Undo")
  tab.click("Sealed door")
  expect verdict(tab)
    == [ready, "With Wren and Odo absent, someone can still handle every obstacle. Call the roll."]
}

const too_much = "No party can cover “Vault lock”, “Bricked arch” and the marsh fever twice each."

fn add_vault_and_arch(tab: BrowserTab) {
  add_own(tab, "Vault lock", ["Lockpicking"])
  add_own(tab, "Bricked arch", ["Wallbreaking"])
}

test "an obstacle that's too much for any party says so, before and after it's ticked" {
  tab = open_tab("/")
  untick_starting_obstacles(tab)
  add_vault_and_arch(tab)
  expect verdict(tab)[0] == "This party can still be completed."
  expect listed(tab).filter_map(it => it.strip_suffix(": Too much for any party"))
    == ["Marsh fever", "Hungry beast"]

  tab.click("Marsh fever")
  expect verdict(tab) == [too_much, "Your choices are untouched. You could drop the marsh fever."]
  expect tab.is_visible(css(".clerk.impossible")) and tab.is_disabled("Fill in the blanks")
  expect tab.texts(css(".blamed .title")) == ["Marsh fever", "Vault lock", "Bricked arch"]
  expect note(tab, "beast") == "Droving or Herb Lore"
  for seat in 0..5 { expect open_options(tab, seat).is_empty() }
}

test "when no party would do, the advice is to drop obstacles, and never to untick a choice" {
  tab = open_tab("/")
  pick_two_lockpickers(tab)
  before = chosen(tab)
  add_vault_and_arch(tab)
  expect verdict(tab)[0] == "This party is impossible: it can’t cover “Bricked arch” twice."
  expect note(tab, "fever") == "Too much for any party" and tab.count(css(".circled")) > 0

  tab.click("Marsh fever")
  expect verdict(tab)
    == [too_much, "Your choices are untouched. You could drop “Bricked arch” and the marsh fever."]
  expect tab.count(css(".circled, [data-tip*=Untick]")) == 0 and chosen(tab) == before
  pick(tab, "Bram", ["Wayfinding"])
  expect chosen(tab)[3] == "Fen Pilot, Ropework"
  tab.click("Undo")

  for obstacle in ["Bricked arch", "Marsh fever"] { tab.click(obstacle) }
  expect verdict(tab)[0] == ready and tab.is_visible("Bricked arch")
  expect tab.count(css("[data-tip*=Untick]")) > 0
}
