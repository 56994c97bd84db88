import test_tabs { css, open_tab }
import ./steps { pick_two_lockpickers }

with test_tabs

test "two characters with the same name are numbered until their names differ" {
  tab = open_tab("/")
  pick_two_lockpickers(tab)
  tab.type("Name of character 1", " Odo ")
  tab.click(css(".member:first-child"))
  expect tab.texts(css("#cover-door p")) == ["Odo (2) covers for Odo (1)."]
  expect tab.texts(css("#cover-river p")) == ["Odo (2) and Bram can each do it."]

  tab.type("Name of character 1", "")
  expect tab.texts(css("#cover-door p")) == ["Odo covers for Wren."]
}
