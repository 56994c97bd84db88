// The names, the obstacles and the clerk's note stay put while the sheet scrolls. These tests check
// that they never get in the way.
import test_tabs { css, open_tab, wait }

with test_tabs

test "typing a name doesn't scroll the sheet" {
  tab = open_tab("/")
  tab.scroll_by(css("h1"), 0, 400)
  wait(1s)
  before = tab.bounding_box("Ropework for Wren")
  tab.focus("Name of character 1")
  for key in ["m", "e", "g"] { tab.press(key) }
  expect tab.bounding_box("Ropework for meg") == before
}
