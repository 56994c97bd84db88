import test_tabs { open_tab }
import ../steps { open_options, pick_two_lockpickers, verdict }

with test_tabs

const short_handed = "Registered, but short-handed tonight."

test "the note warns when absences leave an obstacle to nobody, after a reload and on paper too" {
  tab = open_tab("/")
  pick_two_lockpickers(tab)
  open_before = List.filled_by(5, seat => open_options(tab, seat))
  for name in ["Odo", "Wren"] { tab.click("Mark {name} absent") }
  expect verdict(tab)
    == [short_handed, "With Wren and Odo absent, nobody can handle the sealed door. Call the roll."]

  tab.click("Mark Bram absent")
  why = "With Wren, Odo and Bram absent, nobody can handle the sealed door or the flooded river."
  expect verdict(tab) == [short_handed, "{why} Call the roll."]
  tab.reload()
  expect verdict(tab) == [short_handed, "{why} Call the roll."]
  expect tab.attribute("Call the roll.", "href") == "#roll-call"
  expect List.filled_by(5, seat => open_options(tab, seat)) == open_before
  tab.set_printing(true)
  expect verdict(tab) == [short_handed, why]
}
