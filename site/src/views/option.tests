import test_tabs { BrowserTab, css, open_tab, role, wait }
import ../steps {
  add_own, chosen, make_impossible_party, note, open_options, pick, pick_three_doctors,
  pick_two_lockpickers, verdict,
}

with test_tabs

// Presses a closed option, and returns what the toast says, without its button.
fn reason_for(tab: BrowserTab, option: Str) -> Text {
  wait(1m)  // The last reason has to go first.
  tab.press_in(option, "enter")
  tab.texts(css(".toast")).join("|").replace(" ×", "")
}

test "a character's own choices close options, each with its reason" {
  tab = open_tab("/")
  expect open_options(tab, 0).size == 16
  pick(tab, "Wren", ["Lockpicking"])
  expect note(tab, "0-fen_pilot") == "Doesn’t teach Lockpicking"
  expect note(tab, "0-wallbreaking") == "Clashes with Lockpicking"
  expect note(tab, "0-droving") == "Not taught with Lockpicking"

  pick(tab, "Wren", ["Latchwright"])
  expect open_options(tab, 0) == ["Roofrunner", "Quillcraft", "Ropework"]
  expect note(tab, "0-soft_tread") == "Not a Latchwright’s skill"
  expect tab.texts(css("#character-0 .tally")) == ["1 of 1", "1 of 2"]

  pick(tab, "Wren", ["Ropework"])
  expect note(tab, "0-quillcraft") == "Already has two skills"
  expect note(tab, "0-ropework") == "river, cliff"
  expect tab.texts(css("#note-0-ropework b")) == ["river"]
}

test "options close elsewhere on the sheet, and open again when a choice is taken back" {
  tab = open_tab("/")
  pick_three_doctors(tab)
  expect open_options(tab, 4) == [
    "Latchwright", "Roofrunner", "Well Digger", "Grave Manners", "Lockpicking", "Quillcraft",
    "Ropework", "Soft Tread", "Wallbreaking", "Wayfinding",
  ]
  expect note(tab, "4-fen_pilot") == "Leaves the door short"

  pick(tab, "Odo", ["Hedge Doctor"])
  expect open_options(tab, 4).size == 16
  expect chosen(tab) == ["Hedge Doctor", "", "Hedge Doctor", "", ""]
}

test "changing or unticking a calling keeps the skills" {
  tab = open_tab("/")
  pick(tab, "Bram", ["Fen Pilot", "Ropework", "Wayfinding", "Roofrunner"])
  expect chosen(tab)[3] == "Roofrunner, Ropework, Wayfinding"
  expect tab.attribute(css("#character-3 .arms"), "data-calling") == "roofrunner"
  pick(tab, "Bram", ["Roofrunner"])
  expect chosen(tab)[3] == "Ropework, Wayfinding"
}

test "pressing a closed option explains it, and chooses nothing" {
  tab = open_tab("/")
  pick(tab, "Wren", ["Droving"])
  tab.point_at("Herb Lore for Wren", 20, 10)
  tab.pointer_down()
  tab.pointer_up()
  expect tab.has_text(css(".toast"), "Herb Lore clashes with Droving. The herd eats the herbs.")
  expect chosen(tab)[0] == "Droving"
}

test "pointing at a calling shows what it teaches" {
  tab = open_tab("/")
  tab.hover("Fen Pilot for Odo")
  wait(1s)
  expect tab.is_visible("A Fen Pilot is taught Droving, Herb Lore, Ropework and Wayfinding.")
}

test "a change of calling that mends an impossible party is open, and can be chosen" {
  tab = open_tab("/")
  make_impossible_party(tab)
  expect verdict(tab)[0].starts_with("This party is impossible")
  expect open_options(tab, 1) == ["Latchwright", "Roofrunner", "Well Digger"]

  pick(tab, "Odo", ["Well Digger"])
  expect chosen(tab) == ["Hedge Doctor", "Well Digger", "Hedge Doctor", "Droving", ""]
  expect verdict(tab)[0] == "This party can still be completed."
}

test "a third skill's reason says which skill to untick, or that neither would do" {
  tab = open_tab("/")
  pick_two_lockpickers(tab)
  before = chosen(tab)
  expect reason_for(tab, "Soft Tread for Odo")
    == "Odo already has two skills, and Soft Tread would stay closed whichever one you unticked."
  expect reason_for(tab, "Droving for Bram")
    == "Bram already has two skills. Untick either one first."
  expect reason_for(tab, "Herb Lore for Bram")
    == "Bram already has two skills. Untick Wayfinding first."
  for id in ["1-soft_tread", "3-droving", "3-herb_lore"] {
    expect note(tab, id) == "Already has two skills"
  }

  expect chosen(tab) == before
}

test "a third skill's reason holds while the party is impossible" {
  tab = open_tab("/")
  pick_two_lockpickers(tab)
  tab.click("Marsh fever")
  expect reason_for(tab, "Herb Lore for Bram")
    == "Bram already has two skills. Untick Wayfinding first."
  expect reason_for(tab, "Droving for Bram")
    == "Bram already has two skills, and Droving would stay closed whichever one you unticked."
  pick(tab, "Bram", ["Wayfinding"])
  expect open_options(tab, 3) == ["Herb Lore"]
}

test "a third skill's reason holds without a calling, whichever skill was ticked first" {
  tab = open_tab("/")
  pick_two_lockpickers(tab)
  ticked_last = each("Ropework", "Wayfinding")
  pick(tab, "Bram", ["Fen Pilot", ticked_last, ticked_last])
  expect reason_for(tab, "Lockpicking for Bram")
    == "Bram already has two skills. Untick Wayfinding first."
  pick(tab, "Bram", ["Wayfinding", "Lockpicking"])
  expect chosen(tab)[3] == "Lockpicking, Ropework"
}

test "a reason that blames three obstacles or more names the first" {
  tab = open_tab("/")
  for it in ["Flooded river", "Dead language", "Hall of traps", "Wakeful sentry", "Shifting maze"] {
    tab.click(it)
  }

  for name in ["Wren", "Odo"] { pick(tab, name, ["Hedge Doctor"]) }
  expect note(tab, "2-fen_pilot") == "Leaves door or 3 others short"
  expect reason_for(tab, "Fen Pilot for Isolde")
    == "With Fen Pilot for Isolde, the sealed door, the hall of traps, the wakeful sentry or the "
      + "shifting maze would have fewer than two characters, however the rest were filled in."
}

test "a skill lists an own obstacle after the guild's two, while that's ticked" {
  tab = open_tab("/")
  add_own(tab, "Toll bridge", ["Quillcraft", "Wayfinding"])
  add_own(tab, "Old deed", ["Quillcraft"])
  expect note(tab, "0-quillcraft") == "language, sentry, Toll bridge, Old deed"
  expect tab.texts(css("#note-0-wayfinding b")) == ["Toll bridge"]
  expect note(tab, "0-ropework") == "river, cliff"

  tab.click("Toll bridge")
  expect note(tab, "0-wayfinding") == "cliff, maze"
  expect tab.attribute("Quillcraft for Wren", "data-tip")
    == "Quillcraft handles the dead language, the wakeful sentry and “Old deed”."
}

test "the first click chooses an option that a neighbor's tooltip lies over" {
  (skill, from, to, seat) = each(("Droving", "Tamsin", "Bram", 3), ("Ropework", "Wren", "Odo", 1))
  tab = open_tab("/")
  tab.resize(1400, 950)
  (start, end) = (tab.bounding_box("{skill} for {from}"), tab.bounding_box("{skill} for {to}"))
  tab.hover("{skill} for {from}")
  wait(1s)
  expect tab.bounding_box(role(:tooltip)).overlaps(end)

  // The move is one jump, or takes 0.4 seconds.
  moves = each(1, 8)
  for move in 1..=moves {
    x = start.x + (end.x - start.x) * F64(move) / F64(moves) + end.width / 2.0
    tab.point_at(css("html"), x, end.y + end.height / 2.0)
    if moves > 1 { wait(50ms) }
  }

  tab.pointer_down()
  tab.pointer_up()
  expect chosen(tab) == List.filled_by(5, at => if at == seat { "{skill}" } else { "" })
}
