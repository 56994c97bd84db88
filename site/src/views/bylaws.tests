import test_tabs { css, open_tab }

test "the bylaws list what each calling teaches, and the skills that clash" with test_tabs {
  tab = open_tab("/")
  expect tab.count(css(".callings li")) == 6
  expect tab.texts(css(".callings li:nth-child(4) p > *"))
    == ["Latchwright", "Lockpicking, Quillcraft, Ropework and Wallbreaking"]
  expect tab.texts(css(".clashes b")) == [
    "Nobody has both Droving and Herb Lore.",
    "Nobody has both Grave Manners and Salt Warding.",
    "Nobody has both Lockpicking and Wallbreaking.",
    "Nobody has both Soft Tread and Wallbreaking.",
  ]
}
