import test_tabs { css, open_tab, wait }
import ./steps {
  chosen, make_impossible_party, note, open_options, pick, pick_all_rounders, pick_three_doctors,
  pick_three_doctors_and_a_drover, tick_the_other_obstacles, untick_starting_obstacles, verdict,
}

with test_tabs

test "obstacles are ticked and unticked" {
  tab = open_tab("/")
  ticked = css(".obstacle[aria-checked=true] .title")
  expect tab.texts(ticked) == ["Sealed door", "Flooded river", "Dead language"]
  tab.click("Flooded river")
  tab.click("Marsh fever")
  expect tab.texts(ticked) == ["Sealed door", "Dead language", "Marsh fever"]
  expect tab.texts(css("#note-river")) == ["Droving or Ropework"]
}

test "a character's own choices close options, each with its reason" {
  tab = open_tab("/")
  expect open_options(tab, 0).size == 16
  pick(tab, "Wren", ["Lockpicking"])
  expect note(tab, "0-fen_pilot") == "Doesn’t teach Lockpicking"
  expect note(tab, "0-wallbreaking") == "Clashes with Lockpicking"
  expect note(tab, "0-droving") == "Not taught with Lockpicking"

  pick(tab, "Wren", ["Latchwright"])
  expect open_options(tab, 0) == ["Roofrunner", "Quillcraft", "Ropework"]
  expect note(tab, "0-soft_tread") == "Not a Latchwright’s skill"
  expect tab.texts(css("#character-0 .tally")) == ["1 of 1", "1 of 2"]

  pick(tab, "Wren", ["Ropework"])
  expect note(tab, "0-quillcraft") == "Already has two skills"
  expect note(tab, "0-ropework") == "river, cliff"
  expect tab.texts(css("#note-0-ropework b")) == ["river"]
}

test "options close elsewhere on the sheet, and open again when a choice is taken back" {
  tab = open_tab("/")
  pick_three_doctors(tab)
  expect open_options(tab, 4) == [
    "Latchwright", "Roofrunner", "Well Digger", "Grave Manners", "Lockpicking", "Quillcraft",
    "Ropework", "Soft Tread", "Wallbreaking", "Wayfinding",
  ]
  expect note(tab, "4-fen_pilot") == "Leaves the door short"

  pick(tab, "Odo", ["Hedge Doctor"])
  expect open_options(tab, 4).size == 16
  expect chosen(tab) == ["Hedge Doctor", "", "Hedge Doctor", "", ""]
}

test "changing or erasing a calling keeps the skills" {
  tab = open_tab("/")
  pick(tab, "Bram", ["Fen Pilot", "Ropework", "Wayfinding", "Roofrunner"])
  expect chosen(tab)[3] == "Roofrunner, Ropework, Wayfinding"
  expect tab.attribute(css("#character-3 .arms"), "data-calling") == "roofrunner"
  pick(tab, "Bram", ["Roofrunner"])
  expect chosen(tab)[3] == "Ropework, Wayfinding"
}

test "a character can be renamed, and a blank name goes back to the stock one" {
  tab = open_tab("/")
  tab.type("Name of character 2", " Old Meg ")
  pick(tab, "Old Meg", ["Droving"])
  tab.type("Name of character 2", each(" ", "\u{a0}", "\u{3000}"))
  expect tab.is_checked("Droving for Odo")
}

test "pressing a closed option explains it, and chooses nothing" {
  tab = open_tab("/")
  pick(tab, "Wren", ["Droving"])
  tab.point_at("Herb Lore for Wren", 20, 10)
  tab.pointer_down()
  tab.pointer_up()
  expect tab.has_text(css(".toast"), "Herb Lore clashes with Droving. The herd eats the herbs.")
  expect chosen(tab)[0] == "Droving"
}

test "pointing at a calling shows what it teaches" {
  tab = open_tab("/")
  tab.hover("Fen Pilot for Odo")
  wait(1s)
  expect tab.is_visible("A Fen Pilot is taught Droving, Herb Lore, Ropework and Wayfinding.")
}

test "each obstacle shows who handles it, and the clerk counts what's left" {
  tab = open_tab("/")
  pick(tab, "Odo", ["Fen Pilot", "Droving", "Ropework"])
  expect note(tab, "river") == "Only Odo"
  expect tab.count(css("#pips-river .filled")) == 1
  expect verdict(tab) == [
    "This party can still be completed.",
    "12 choices to go, with 0 of 3 obstacles covered twice.",
  ]

  pick(tab, "Tamsin", ["Ropework"])
  expect note(tab, "river") == "Odo and Tamsin"
  expect tab.count(css("#pips-river .filled")) == 2 and tab.count(css("#pips-door .filled")) == 0
  expect verdict(tab)[1] == "11 choices to go, with 1 of 3 obstacles covered twice."

  untick_starting_obstacles(tab)
  expect verdict(tab)[1] == "11 choices to go, with no obstacles ticked yet."
}

test "an obstacle with three characters counts as covered" {
  tab = open_tab("/")
  for name in ["Wren", "Odo", "Bram"] { pick(tab, name, ["Droving"]) }
  expect note(tab, "river") == "Wren, Odo and Bram"
  expect verdict(tab)[1] == "12 choices to go, with 1 of 3 obstacles covered twice."
}

test "a party is registered only while its last choice is made" {
  tab = open_tab("/")
  pick_all_rounders(tab)
  expect verdict(tab)[0] == "Registered and ready."
  pick(tab, "Wren", ["Latchwright"])
  expect verdict(tab)[1] == "1 choice to go, with 3 of 3 obstacles covered twice."
}

test "an obstacle that makes the party impossible says so, and leaves the sheet alone" {
  tab = open_tab("/")
  pick_three_doctors_and_a_drover(tab)
  before = chosen(tab)
  expect note(tab, "door") == "Would make the party impossible"

  tab.click("Sealed door")
  expect tab.is_checked("Sealed door") and chosen(tab) == before
  expect verdict(tab)[0] == "This party is impossible: it can’t cover the sealed door twice."
  expect tab.texts(css(".blamed .title")) == ["Sealed door"]
  expect open_options(tab, 4).is_empty()
  expect note(tab, "4-lockpicking") == "The party is impossible"

  tab.click("Sealed door")
  expect verdict(tab)[0] == "This party can still be completed." and chosen(tab) == before
}

test "an obstacle that would fit alone may not fit beside another" {
  tab = open_tab("/")
  for name in ["Wren", "Odo", "Isolde"] { pick(tab, name, ["Ropework", "Wayfinding"]) }
  expect note(tab, "fever") == "Would make the party impossible"
  expect note(tab, "traps") == "Lockpicking or Soft Tread"

  tab.click("Dead language")
  tab.click("Marsh fever")
  expect verdict(tab)[0]
    == "This party is impossible: it can’t cover the sealed door and the marsh fever twice each."
  expect tab.texts(css(".blamed .title")) == ["Sealed door", "Marsh fever"]
}

test "the clerk's advice mends an impossible party" {
  tab = open_tab("/")
  pick_all_rounders(tab)
  pick(tab, "Tamsin", ["Herb Lore", "Ropework"])
  tab.click("Marsh fever")
  expect verdict(tab)[1]
    == "Your choices are untouched. You could drop the marsh fever, or untick Tamsin’s Ropework."
  expect tab.attribute(css(".circled"), "aria-label") == "Ropework for Tamsin"
  pick(tab, "Tamsin", ["Ropework", "Herb Lore"])
  expect tab.count(css(".circled")) == 0
  expect verdict(tab)[0] == "Registered and ready."
}

test "advice with several parts names them all, and works once the last is followed" {
  tab = open_tab("/")
  pick(tab, "Wren", ["Latchwright", "Lockpicking", "Quillcraft"])
  pick(tab, "Odo", ["Well Digger", "Wallbreaking", "Grave Manners"])
  pick(tab, "Isolde", ["Roofrunner", "Lockpicking", "Soft Tread"])
  for name in ["Bram", "Tamsin"] { pick(tab, name, ["Fen Pilot", "Ropework", "Wayfinding"]) }
  for obstacle in ["Marsh fever", "Sheer cliff", "Hungry beast"] { tab.click(obstacle) }
  expect verdict(tab)[1]
    == "Your choices are untouched. "
      + "You could drop the marsh fever and the hungry beast, "
      + "or untick Bram’s Wayfinding and Tamsin’s Wayfinding."
  expect List.filled_by(5, seat => tab.texts(css("#character-{seat} .circled .title")).join(", "))
    == ["", "", "", "Wayfinding", "Wayfinding"]

  advice: [Str; 2] =
    each(["Marsh fever", "Hungry beast"], ["Wayfinding for Bram", "Wayfinding for Tamsin"])
  for part in advice {
    expect verdict(tab)[0].starts_with("This party is impossible")
    tab.click(part)
  }

  expect not verdict(tab)[0].starts_with("This party is impossible")
  expect tab.count(css(".circled")) == 0
}

test "a change of calling that mends an impossible party is open, and can be chosen" {
  tab = open_tab("/")
  make_impossible_party(tab)
  expect verdict(tab)[0].starts_with("This party is impossible")
  expect open_options(tab, 1) == ["Latchwright", "Roofrunner", "Well Digger"]

  pick(tab, "Odo", ["Well Digger"])
  expect chosen(tab) == ["Hedge Doctor", "Well Digger", "Hedge Doctor", "Droving", ""]
  expect verdict(tab)[0] == "This party can still be completed."
}

test "the clerk fills in the blanks around what's been chosen" {
  tab = open_tab("/")
  pick_three_doctors(tab)
  pick(tab, "Tamsin", ["Wayfinding"])
  tab.click("Fill in the blanks")
  expect verdict(tab)[0] == "Registered and ready." and tab.is_disabled("Fill in the blanks")
  expect chosen(tab)[..3].all(line => line.starts_with("Hedge Doctor, "))
  expect tab.is_checked("Wayfinding for Tamsin")
  expect note(tab, "door") == "Bram and Tamsin"
}

test "the sheet fits every width of window, even with a long name" {
  tab = open_tab("/")
  tab.type("Name of character 1", "W".repeat(20))
  tab.click("Fill in the blanks")
  tab.click("Mark {"W".repeat(20)} absent")
  for width in [320, 390, 768, 1024, 1280] {
    tab.resize(width, 800)
    expect not tab.overflows_horizontally(css("html"))
  }
}

test "a party can be chosen for all ten obstacles at once" {
  tab = open_tab("/")
  tick_the_other_obstacles(tab)
  pick_all_rounders(tab)
  expect verdict(tab)[0] == "Registered and ready." and tab.count(css(".pip.filled")) == 20
}

test "the printed sheet has only what was ticked, and the verdict" {
  tab = open_tab("/")
  pick(tab, "Wren", ["Fen Pilot"])
  left_off = ["Latchwright for Wren", "Shifting maze", "Erase party"]
  expect left_off.all(label => tab.is_visible(label))
  tab.set_printing(true)
  expect not left_off.any(label => tab.is_visible(label))
  expect tab.is_visible("Fen Pilot for Wren")
    and tab.is_visible("This party can still be completed.")
}

test "the printed sheet has the whole of a long name above its character" {
  tab = open_tab("/")
  tab.type("Name of character 1", "Gwendolyn Ashgrove")
  tab.resize(718, 1000)  // This is A4, less its margins.
  tab.set_printing(true)
  expect not tab.overflows_horizontally(css("#character-0 > header > *"))
}

test "no words on the printed sheet are cut off, whatever the names, and whoever is absent" {
  set_time_limit(120s)
  tab = open_tab("/")
  names: List<Text> = ["W".repeat(20), "Bartholomew the Bold", "Isolde", "Al", "Tamsin"]
  for seat in [0, 1, 3] { tab.type("Name of character {seat + 1}", names[seat]) }
  tab.click("Fill in the blanks")
  for name in names[..each(0, 5)] { tab.click("Mark {name} absent") }
  tab.set_printing(true)
  for width in [718, 1047] {
    tab.resize(width, 1000)
    expect not tab.overflows_horizontally(css("html, header, input, p, .option, .obstacle, .cover"))
    for seat, name in names { expect tab.has_text(css("#character-{seat} > header"), name) }
  }
}
