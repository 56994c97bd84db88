import test_tabs { css, open_tab }

// A saved sheet that breaks these can't be read, so changing one can cost someone their party.
test "the bylaws list what each calling teaches, and the skills that clash" with test_tabs {
  tab = open_tab("/")
  expect tab.texts(css(".callings li p > *")).chunks(2).map(pair => pair.join(": ")) == [
    "Barrow Clerk: Grave Manners, Quillcraft, Salt Warding and Soft Tread",
    "Fen Pilot: Droving, Herb Lore, Ropework and Wayfinding",
    "Hedge Doctor: Droving, Grave Manners, Herb Lore and Salt Warding",
    "Latchwright: Lockpicking, Quillcraft, Ropework and Wallbreaking",
    "Roofrunner: Lockpicking, Ropework, Soft Tread and Wayfinding",
    "Well Digger: Grave Manners, Soft Tread, Wallbreaking and Wayfinding",
  ]
  expect tab.texts(css(".clashes b")) == [
    "Nobody has both Droving and Herb Lore.",
    "Nobody has both Grave Manners and Salt Warding.",
    "Nobody has both Lockpicking and Wallbreaking.",
    "Nobody has both Soft Tread and Wallbreaking.",
  ]
}
