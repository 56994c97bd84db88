import test_tabs { BrowserTab, css, open_tab }
import ../steps {
  add_own, chosen, listed, note, open_options, pick, pick_two_lockpickers,
  untick_starting_obstacles, verdict,
}

with test_tabs

const ready = "Registered and ready."
const short_handed = "Registered, but short-handed tonight."

test "the note warns when absences leave an obstacle to nobody, after a reload and on paper too" {
  tab = open_tab("/")
  pick_two_lockpickers(tab)
  open_before = List.filled_by(5, seat => open_options(tab, seat))
  for name in ["Odo", "Wren"] { tab.click("Mark {name} absent") }
  expect verdict(tab)
    == [short_handed, "With Wren and Odo absent, nobody can handle the sealed door. Call the roll."]

  tab.click("Mark Bram absent")
  why = "With Wren, Odo and Bram absent, nobody can handle the sealed door or the flooded river."
  expect verdict(tab) == [short_handed, "{why} Call the roll."]
  tab.reload()
  expect verdict(tab) == [short_handed, "{why} Call the roll."]
  expect tab.attribute("Call the roll.", "href") == "#roll-call"
  expect List.filled_by(5, seat => open_options(tab, seat)) == open_before
  tab.set_printing(true)
  expect verdict(tab) == [short_handed, why]
}

test "the note stays green, and names the absent, while someone is here for every obstacle" {
  tab = open_tab("/")
  pick_two_lockpickers(tab)
  for name in ["Isolde", "Bram", "Tamsin"] { tab.click("Mark {name} absent") }
  expect tab.is_visible(css(".clerk.ready"))
  expect verdict(tab) == [
    ready,
    "With Isolde, Bram and Tamsin absent, someone can still handle every obstacle. Call the roll.",
  ]

  for name in ["Isolde", "Bram", "Tamsin"] { tab.click("Mark {name} absent") }
  expect verdict(tab) == [
    ready,
    "Any one player can stay home, and the other four can still finish the night. Call the roll.",
  ]
}

test "only a ready party is short-handed, and only for a ticked obstacle" {
  tab = open_tab("/")
  pick_two_lockpickers(tab)
  for name in ["Wren", "Odo"] { tab.click("Mark {name} absent") }
  pick(tab, "Tamsin", ["Herb Lore"])
  expect verdict(tab) == [
    "This party can still be completed.",
    "1 choice to go, with 3 of 3 obstacles covered twice.",
  ]
  tab.click("Undo")
  expect verdict(tab)[0] == short_handed and tab.is_disabled("Fill in the blanks")
  tab.click("Marsh fever")
  expect verdict(tab)[0] == "This party is impossible: it can’t cover the marsh fever twice."
  tab.click("Undo")
  tab.click("Sealed door")
  expect verdict(tab)
    == [ready, "With Wren and Odo absent, someone can still handle every obstacle. Call the roll."]
}

const too_much = "No party can cover “Vault lock”, “Bricked arch” and the marsh fever twice each."

fn add_vault_and_arch(tab: BrowserTab) {
  add_own(tab, "Vault lock", ["Lockpicking"])
  add_own(tab, "Bricked arch", ["Wallbreaking"])
}

test "an obstacle that's too much for any party says so, before and after it's ticked" {
  tab = open_tab("/")
  untick_starting_obstacles(tab)
  add_vault_and_arch(tab)
  expect verdict(tab)[0] == "This party can still be completed."
  expect listed(tab).filter_map(it => it.strip_suffix(": Too much for any party"))
    == ["Marsh fever", "Hungry beast"]

  tab.click("Marsh fever")
  expect verdict(tab) == [too_much, "Your choices are untouched. You could drop the marsh fever."]
  expect tab.is_visible(css(".clerk.impossible")) and tab.is_disabled("Fill in the blanks")
  expect tab.texts(css(".blamed .title")) == ["Marsh fever", "Vault lock", "Bricked arch"]
  expect note(tab, "beast") == "Droving or Herb Lore"
  for seat in 0..5 { expect open_options(tab, seat).is_empty() }
}

test "when no party would do, the advice is to drop obstacles, and never to untick a choice" {
  tab = open_tab("/")
  pick_two_lockpickers(tab)
  before = chosen(tab)
  add_vault_and_arch(tab)
  expect verdict(tab)[0] == "This party is impossible: it can’t cover “Bricked arch” twice."
  expect note(tab, "fever") == "Too much for any party" and tab.count(css(".circled")) > 0

  tab.click("Marsh fever")
  expect verdict(tab)
    == [too_much, "Your choices are untouched. You could drop “Bricked arch” and the marsh fever."]
  expect tab.count(css(".circled, [data-tip*=Untick]")) == 0 and chosen(tab) == before
  pick(tab, "Bram", ["Wayfinding"])
  expect chosen(tab)[3] == "Fen Pilot, Ropework"
  tab.click("Undo")

  for obstacle in ["Bricked arch", "Marsh fever"] { tab.click(obstacle) }
  expect verdict(tab)[0] == ready and tab.is_visible("Bricked arch")
  expect tab.count(css("[data-tip*=Untick]")) > 0
}
