import test_tabs { css, open_tab }
import ../steps {
  add_own, chosen, edit_own, listed, note, open_options, pick, pick_all_rounders,
  pick_two_lockpickers, tick_the_other_obstacles, untick_starting_obstacles, verdict,
}

with test_tabs

const message = css("#own-refusal")

test "obstacles are ticked and unticked" {
  tab = open_tab("/")
  ticked = css(".obstacle[aria-checked=true] .title")
  expect tab.texts(ticked) == ["Sealed door", "Flooded river", "Dead language"]
  tab.click("Flooded river")
  tab.click("Marsh fever")
  expect tab.texts(ticked) == ["Sealed door", "Dead language", "Marsh fever"]
  expect tab.texts(css("#note-river")) == ["Droving or Ropework"]
}

test "each obstacle shows who handles it, and the clerk counts what's left" {
  tab = open_tab("/")
  pick(tab, "Odo", ["Fen Pilot", "Droving", "Ropework"])
  expect note(tab, "river") == "Only Odo"
  expect tab.count(css("#pips-river .filled")) == 1
  expect verdict(tab) == [
    "This party can still be completed.",
    "12 choices to go, with 0 of 3 obstacles covered twice.",
  ]

  pick(tab, "Tamsin", ["Ropework"])
  expect note(tab, "river") == "Odo and Tamsin"
  expect tab.count(css("#pips-river .filled")) == 2 and tab.count(css("#pips-door .filled")) == 0
  expect verdict(tab)[1] == "11 choices to go, with 1 of 3 obstacles covered twice."

  untick_starting_obstacles(tab)
  expect verdict(tab)[1] == "11 choices to go, with no obstacles ticked yet."
}

test "an obstacle with three characters counts as covered" {
  tab = open_tab("/")
  for name in ["Wren", "Odo", "Bram"] { pick(tab, name, ["Droving"]) }
  expect note(tab, "river") == "Wren, Odo and Bram"
  expect verdict(tab)[1] == "12 choices to go, with 1 of 3 obstacles covered twice."
}

test "a party can be chosen for all ten obstacles at once" {
  tab = open_tab("/")
  tick_the_other_obstacles(tab)
  pick_all_rounders(tab)
  expect verdict(tab)[0] == "Registered and ready." and tab.count(css(".pip.filled")) == 20
}

test "an add, an edit and a removal are each one step to undo, and leave the party alone" {
  tab = open_tab("/")
  pick_two_lockpickers(tab)
  before = chosen(tab)
  add_own(tab, "Toll bridge", ["Quillcraft", "Wayfinding"])
  edit_own(tab, "Toll bridge", ["Quillcraft", "Wayfinding", "Herb Lore", "Salt Warding"])
  impossible = verdict(tab)
  expect impossible[0] == "This party is impossible: it can’t cover “Toll bridge” twice."
  expect impossible[1].contains("You could drop “Toll bridge”, or untick ")
  expect chosen(tab) == before and tab.is_focused("Edit Toll bridge")

  tab.click("Remove Toll bridge")
  expect verdict(tab)[0] == "Registered and ready." and tab.is_focused("Add an obstacle")
  tab.click("Undo")
  expect tab.is_checked("Toll bridge") and verdict(tab) == impossible
  tab.click("Undo")
  expect listed(tab)[10..] == ["Toll bridge: Wren and Bram"]
  tab.click("Undo")
  expect listed(tab).size == 10 and chosen(tab) == before
}

test "an edit has the same checks, and keeps the obstacle's place and its tick" {
  tab = open_tab("/")
  add_own(tab, "Moat", ["Ropework"])
  add_own(tab, "Wall", ["Wallbreaking"])
  expect tab.count(css(".own-tools")) == 2
  tab.click("Moat")
  tab.click("Edit Moat")
  expect tab.value("Name") == "Moat" and tab.is_checked("Ropework")
  tab.type("Name", "wall")
  tab.click("Save")
  expect tab.texts(message) == ["There’s already an obstacle of that name."]
  tab.type("Name", "MOAT")
  tab.click("Droving")
  tab.click("Save")
  expect listed(tab)[10..] == ["MOAT: Droving or Ropework", "Wall: Wallbreaking"]
  expect not tab.is_checked("MOAT") and tab.is_checked("Wall")

  // Saving it as it is gives Undo no step.
  tab.reload()
  edit_own(tab, "MOAT", ["Droving", "Droving"])
  expect tab.is_disabled("Undo")
}

test "an edit of one that another tab has removed changes nothing, and says so" {
  (tab, other) = (open_tab("/"), open_tab("/"))
  add_own(other, "Moat", ["Ropework"])
  tab.click("Edit Moat")
  tab.type("Name", "Ditch")
  other.click(each("Remove Moat", "Undo"))
  if each(false, true) { add_own(other, "Moat", ["Ropework"]) }
  before = listed(other)
  tab.click("Save")
  expect tab.texts(message)
    == ["This obstacle was removed in another tab, so your edit changed nothing."]
  expect tab.value("Name") == "Ditch" and listed(other) == before
  tab.click("Cancel")
  expect listed(tab) == before and tab.is_focused("Add an obstacle")
}

test "an edit finds its obstacle after another tab has renamed it and removed the one above" {
  (tab, other) = (open_tab("/"), open_tab("/"))
  for name in ["Wall", "Moat", "Pit"] { add_own(tab, name, ["Ropework"]) }
  tab.click("Edit Moat")
  other.click("Remove Wall")
  other.click("Edit Moat")
  other.type("Name", "Ditch")
  other.click("Save")
  tab.click("Droving")
  tab.click("Save")
  expect listed(other)[10..] == ["Moat: Droving or Ropework", "Pit: Ropework"]
}

test "when two tabs edit one obstacle, the later edit wins whole" {
  (tab, other) = (open_tab("/"), open_tab("/"))
  add_own(tab, "Moat", ["Ropework"])
  tab.click("Edit Moat")
  edit_own(other, "Moat", ["Ropework", "Droving"])
  expect listed(other)[10..] == ["Moat: Droving"]
  tab.type("Name", "Ditch")
  tab.click("Save")
  for it in [tab, other] { expect listed(it)[10..] == ["Ditch: Ropework"] }
}

test "nothing brings back one whose removal this tab hasn't heard of yet" {
  tab = open_tab("/")
  tab.click("Marsh fever")
  without_it = tab.stored(:unsent, "sheet") else ""
  add_own(tab, "Moat", ["Ropework"])
  tab.click("Moat")
  tab.store(:unsent, "sheet", without_it, is_heard: false)
  match each(0..3) {
    0 => tab.click("Moat")
    1 => tab.click("Remove Moat")
    else => {
      edit_own(tab, "Moat", ["Droving"])
      expect tab.has_text(message, "removed in another tab")
      tab.click("Cancel")
    }
  }

  expect listed(tab).size == 10 and tab.stored(:unsent, "sheet") == without_it
  expect tab.is_disabled("Undo")
}

test "own obstacles are kept on the page when they can't be saved" {
  tab = open_tab("/")
  tab.set_storage_full(true)
  add_own(tab, "Moat", ["Ropework"])
  edit_own(tab, "Moat", ["Droving"])
  expect listed(tab)[10..] == ["Moat: Droving or Ropework"]
}

test "sixteen obstacles can all be met, until an edit asks too much" {
  set_time_limit(120s)
  tab = open_tab("/")
  tick_the_other_obstacles(tab)
  pick(tab, "Wren", ["Droving"])
  expect open_options(tab, 1).has("Droving")
  add_own(tab, "Toll gate", ["Droving", "Quillcraft"])
  add_own(tab, "Bone well", ["Grave Manners", "Ropework"])
  add_own(tab, "Poisoned latch", ["Herb Lore", "Lockpicking"])
  add_own(tab, "Corpse lights", ["Salt Warding", "Wayfinding"])
  add_own(tab, "Watch house", ["Soft Tread", "Wallbreaking"])
  add_own(tab, "Chained hound", ["Droving", "Lockpicking", "Salt Warding"])
  expect tab.is_disabled("Six is the most. Remove one first.")
  expect not open_options(tab, 1).has("Droving")
  tab.click("Fill in the blanks")
  expect verdict(tab)[0] == "Registered and ready." and tab.count(css(".pip.filled")) == 32

  edit_own(tab, "Chained hound", ["Lockpicking", "Salt Warding"])
  expect verdict(tab)[0].starts_with("No party can cover")
  tab.click("Erase party")
  expect verdict(tab)[0].starts_with("No party can cover") and listed(tab).size == 16
}
