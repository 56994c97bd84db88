import test_tabs { css, open_tab }
import ../steps { chosen, note, open_options, pick, pick_all_rounders, untick_starting_obstacles }

with test_tabs

test "marking someone absent shows who covers for them, and what rests on one person" {
  tab = open_tab("/")
  pick_all_rounders(tab)
  expect tab.texts(css(".summary > *"))
    == ["Everyone is here.", "Every obstacle has someone to spare."]

  tab.click("Mark Wren absent")
  expect tab.texts(css(".summary > *"))
    == ["Wren is absent.", "Resting on one person: the sealed door and the dead language."]
  expect tab.texts(css(".cover p"))
    == ["Odo covers for Wren.", "Odo and Bram can each do it.", "Isolde covers for Wren."]
  expect tab.texts(css(".depth")) == ["Rests on one", "Safe", "Rests on one"]
  expect tab.texts(css("#cover-door i")) == ["Odo, with Wallbreaking"]
  expect tab.texts(css("#cover-door s")) == ["Wren, with Lockpicking"]
  expect tab.count(css("#character-0 .stamp")) == 1
  expect note(tab, "door") == "Wren (absent) and Odo" and tab.count(css("#pips-door .filled")) == 1

  tab.click("Mark Wren absent")
  expect tab.texts(css(".depth")) == ["Safe", "Safe", "Safe"] and tab.count(css(".stamp")) == 0
}

test "two absences can leave an obstacle to nobody" {
  tab = open_tab("/")
  pick_all_rounders(tab)
  tab.click("Mark Odo absent")
  tab.click("Mark Wren absent")
  expect tab.texts(css(".summary > *")) == [
    "Wren and Odo are absent.",
    "Nobody here can handle the sealed door.",
    "Resting on one person: the flooded river and the dead language.",
  ]
  expect tab.texts(css(".bare h3")) == ["Sealed door"]
  expect tab.texts(css(".thin h3")) == ["Flooded river", "Dead language"]
  expect tab.texts(css(".member small"))
    == ["Latchwright", "Latchwright", "Barrow Clerk", "Hedge Doctor", "Fen Pilot"]
  expect tab.texts(css("#cover-door p")) == ["Nobody covers for Wren and Odo."]
}

test "the roll can be called on a half-filled sheet, and changes nothing on it" {
  tab = open_tab("/")
  for name in ["Wren", "Odo", "Bram"] { pick(tab, name, ["Droving"]) }
  pick(tab, "Tamsin", ["Lockpicking"])
  before = (chosen(tab), open_options(tab, 2))
  tab.click("Mark Odo absent")
  expect tab.texts(css(".cover p")) == [
    "Tamsin has no understudy yet.",
    "Wren and Bram cover for Odo.",
    "Nobody has Grave Manners or Quillcraft yet.",
  ]
  expect tab.texts(css(".depth")) == ["Rests on one", "Safe", "Nobody"]
  expect tab.texts(css(".thin h3")) == ["Sealed door"]
  expect (chosen(tab), open_options(tab, 2)) == before
}

test "with no obstacles there's nothing to cover" {
  tab = open_tab("/")
  untick_starting_obstacles(tab)
  expect tab.is_visible("No obstacles are ticked, so there’s nothing to cover.")
  expect tab.count(css(".cover")) == 0
}
