// The names, the obstacles and the clerk's note stay put while the sheet scrolls. These tests check
// that they never get in the way.
import test_tabs { css, open_tab, wait }
import ./rules/guild { Obstacle }

with test_tabs

test "typing a name doesn't scroll the sheet" {
  tab = open_tab("/")
  tab.scroll_by(css("h1"), 0, 400)
  wait(1s)
  before = tab.bounding_box("Ropework for Wren")
  tab.focus("Name of character 1")
  for key in ["m", "e", "g"] { tab.press(key) }
  expect tab.bounding_box("Ropework for meg") == before
}

test "the keyboard can use whatever stays put without scrolling the sheet" {
  tab = open_tab("/")
  tab.click("Fill in the blanks")
  tab.scroll_by(css("h1"), 0, 400)
  wait(1s)
  before = tab.bounding_box(css("h1"))
  controls: List<Text> = each(
    ["Call the roll.", "Undo", "Erase party"],
    List.filled_by(5, seat => "Name of character {seat + 1}"),
    Obstacle.all.map(obstacle => "{obstacle.title}"),
  )
  for control in controls {
    tab.press_in(control, "x")
    expect tab.bounding_box(css("h1")) == before
  }
}
