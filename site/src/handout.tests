// What the sheet looks like on paper.
import test_tabs { css, open_tab }
import ./steps { pick }

with test_tabs

test "the printed sheet has only what was ticked, and the verdict" {
  tab = open_tab("/")
  pick(tab, "Wren", ["Fen Pilot"])
  left_off = ["Latchwright for Wren", "Shifting maze", "Erase party"]
  expect left_off.all(label => tab.is_visible(label))
  tab.set_printing(true)
  expect not left_off.any(label => tab.is_visible(label))
  expect tab.is_visible("Fen Pilot for Wren")
    and tab.is_visible("This party can still be completed.")
}

test "the printed sheet has the whole of a long name above its character" {
  tab = open_tab("/")
  tab.type("Name of character 1", "Gwendolyn Ashgrove")
  tab.resize(718, 1000)  // This is A4, less its margins.
  tab.set_printing(true)
  expect not tab.overflows_horizontally(css("#character-0 > header > *"))
}

test "no words on the printed sheet are cut off, whatever the names, and whoever is absent" {
  set_time_limit(120s)
  tab = open_tab("/")
  names: List<Text> = ["W".repeat(20), "Bartholomew the Bold", "Isolde", "Al", "Tamsin"]
  for seat in [0, 1, 3] { tab.type("Name of character {seat + 1}", names[seat]) }
  tab.click("Fill in the blanks")
  for name in names[..each(0, 5)] { tab.click("Mark {name} absent") }
  tab.set_printing(true)
  for width in [718, 1047] {
    tab.resize(width, 1000)
    expect not tab.overflows_horizontally(css("html, header, input, p, .option, .obstacle, .cover"))
    for seat, name in names { expect tab.has_text(css("#character-{seat} > header"), name) }
  }
}
