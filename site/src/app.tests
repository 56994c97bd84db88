import test_tabs { css, open_tab }

with test_tabs

test "obstacles are ticked and unticked" {
  tab = open_tab("/")
  ticked = css(".obstacle[aria-checked=true] .title")
  expect tab.texts(ticked) == ["Sealed door", "Flooded river", "Dead language"]
  tab.click("Flooded river")
  tab.click("Marsh fever")
  expect tab.texts(ticked) == ["Sealed door", "Dead language", "Marsh fever"]
  expect tab.texts(css("#note-river")) == ["Droving or Ropework"]
}
