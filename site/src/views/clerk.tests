import test_tabs { css, open_tab }
import ../steps { open_options, pick, pick_two_lockpickers, verdict }

with test_tabs

const ready = "Registered and ready."
const short_handed = "Registered, but short-handed tonight."

test "the note warns when absences leave an obstacle to nobody, after a reload and on paper too" {
  tab = open_tab("/")
  pick_two_lockpickers(tab)
  open_before = List.filled_by(5, seat => open_options(tab, seat))
  for name in ["Odo", "Wren"] { tab.click("Mark {name} absent") }
  expect verdict(tab)
    == [short_handed, "With Wren and Odo absent, nobody can handle the sealed door. Call the roll."]

  tab.click("Mark Bram absent")
  why = "With Wren, Odo and Bram absent, nobody can handle the sealed door or the flooded river."
  expect verdict(tab) == [short_handed, "{why} Call the roll."]
  tab.reload()
  expect verdict(tab) == [short_handed, "{why} Call the roll."]
  expect tab.attribute("Call the roll.", "href") == "#roll-call"
  expect List.filled_by(5, seat => open_options(tab, seat)) == open_before
  tab.set_printing(true)
  expect verdict(tab) == [short_handed, why]
}

test "the note stays green, and names the absent, while someone is here for every obstacle" {
  tab = open_tab("/")
  pick_two_lockpickers(tab)
  for name in ["Isolde", "Bram", "Tamsin"] { tab.click("Mark {name} absent") }
  expect tab.is_visible(css(".clerk.ready"))
  expect verdict(tab) == [
    ready,
    "With Isolde, Bram and Tamsin absent, someone can still handle every obstacle. Call the roll.",
  ]

  for name in ["Isolde", "Bram", "Tamsin"] { tab.click("Mark {name} absent") }
  expect verdict(tab) == [
    ready,
    "Any one player can stay home, and the other four can still finish the night. Call the roll.",
  ]
}

test "only a ready party is short-handed, and only for a ticked obstacle" {
  tab = open_tab("/")
  pick_two_lockpickers(tab)
  for name in ["Wren", "Odo"] { tab.click("Mark {name} absent") }
  pick(tab, "Tamsin", ["Herb Lore"])
  expect verdict(tab) == [
    "This party can still be completed.",
    "1 choice to go, with 3 of 3 obstacles covered twice.",
  ]
  tab.click("Undo")
  expect verdict(tab)[0] == short_handed and tab.is_disabled("Fill in the blanks")
  tab.click("Marsh fever")
  expect verdict(tab)[0] == "This party is impossible: it can’t cover the marsh fever twice."
  tab.click("Undo")
  tab.click("Sealed door")
  expect verdict(tab)
    == [ready, "With Wren and Odo absent, someone can still handle every obstacle. Call the roll."]
}
