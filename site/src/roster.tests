import test_tabs { css, open_tab, role }
import ./steps { add_own, listed, pick, pick_two_lockpickers, tick_the_other_obstacles }

with test_tabs

test "a character can be renamed, and a blank name goes back to the stock one" {
  tab = open_tab("/")
  tab.type("Name of character 2", " Old Meg ")
  pick(tab, "Old Meg", ["Droving"])
  tab.type("Name of character 2", each(" ", "\u{a0}", "\u{3000}"))
  expect tab.is_checked("Droving for Odo")
}

test "a pasted name stops at 20 characters" {
  tab = open_tab("/")
  tab.paste("Name of character 5", "Tamsin of the Long Marshes")
  expect tab.texts(css(".member .name"))[4] == "Tamsin of the Long M"
}

test "names that differ by a doubled space are different, for characters and for obstacles" {
  tab = open_tab("/")
  tab.type("Name of character 1", "Old Tom")
  tab.type("Name of character 2", "Old  Tom")
  expect tab.count(css(".number")) == 0
  expect tab.texts(css(".member .name")) == ["Old Tom", "Old Tom", "Isolde", "Bram", "Tamsin"]

  add_own(tab, "Sealed  door", ["Ropework"])
  expect listed(tab)[10..] == ["Sealed door: Ropework"]
  expect tab.is_checked(css(".obstacles li:last-child .obstacle"))
}

test "two characters with the same name are numbered until their names differ" {
  tab = open_tab("/")
  pick_two_lockpickers(tab)
  tab.type("Name of character 1", " Odo ")
  tab.click(css(".member:first-child"))
  expect tab.texts(css("#cover-door p")) == ["Odo (2) covers for Odo (1)."]
  expect tab.texts(css("#cover-river p")) == ["Odo (2) and Bram can each do it."]

  tab.type("Name of character 1", "")
  expect tab.texts(css("#cover-door p")) == ["Odo covers for Wren."]
}

test "all five are numbered if numbering the namesakes would leave two the same" {
  tab = open_tab("/")
  pick_two_lockpickers(tab)
  tab.type("Name of character 1", "Odo")
  tab.type("Name of character 3", "Odo (1)")
  expect tab.texts(css(".member .name"))
    == ["Odo (1)", "Odo (2)", "Odo (1) (3)", "Bram (4)", "Tamsin (5)"]
  expect tab.texts(css(".number")) == ["(1)", "(2)", "(3)", "(4)", "(5)"]
}

test "the number is beside the name box, and isn't typed or saved" {
  tab = open_tab("/")
  tab.focus("Name of character 4")
  for key in ["O", "d", "o"] { tab.press(key) }
  expect tab.is_focused("Name of character 4") and tab.value("Name of character 4") == "Odo"
  expect tab.texts(css(".number")) == ["(2)", "(4)"]
  expect tab.attribute("Name of character 2", "placeholder") == "Odo"
  expect tab.stored(:unsent, "roster") is some(saved)
    and saved.contains("Odo")
    and not saved.has('(')

  tab.reload()
  expect tab.value("Name of character 4") == "Odo" and tab.texts(css(".number")) == ["(2)", "(4)"]
  tab.type("Name of character 2", "Meg")
  expect tab.count(css(".number")) == 0
  expect tab.texts(css(".member .name")) == ["Wren", "Meg", "Isolde", "Odo", "Tamsin"]
}

test "a screen reader and the handout get each number once" {
  tab = open_tab("/")
  tab.type("Name of character 1", "Odo")
  expect tab.is_visible(role(:group, "Odo (1)")) and tab.is_visible(role(:group, "Odo (2)"))
  tab.set_printing(true)
  expect tab.texts(css(".printed-name, .number"))
    == ["Odo (1)", "Odo (2)", "Isolde", "Bram", "Tamsin"]
}

test "five absent namesakes with the widest name, facing every obstacle, fit the screen and paper" {
  set_time_limit(120s)
  tab = open_tab("/")
  tick_the_other_obstacles(tab)
  tab.click("Fill in the blanks")
  for seat, name in stock_names {
    tab.click("Mark {name} absent")
    tab.type("Name of character {seat + 1}", "W".repeat(20))
  }

  for width in [320, 768, 1024, 1280] {
    tab.resize(width, 800)
    expect not tab.overflows_horizontally(css("html, header, .clerk"))
    expect tab.count(css(".number")) == 5
  }

  tab.set_printing(true)
  tab.resize(718, 1000)
  expect not tab.overflows_horizontally(css("html, header, p, .obstacle, .cover"))
}

test "right-to-left names are numbered by the same rule, and labels have just what was typed" {
  tab = open_tab("/")
  for at, name in ["דנה", "דנה", "דנה (1)"] { tab.type("Name of character {at + 1}", name) }
  expect tab.texts(css(".number")) == ["(1)", "(2)", "(3)", "(4)", "(5)"]
  for label in ["Droving for דנה (1)", "דנה (1): Copy to דנה (2)", "Mark דנה (2) absent"] {
    tab.click(label)
  }

  expect tab.texts(css("#note-river"))
    == ["\u{2068}דנה\u{2069} (1) and \u{2068}דנה\u{2069} (2) (absent)"]
}

test "a character whose name has nothing visible in it goes by the stock name" {
  tab = open_tab("/")
  tab.type("Name of character 1", "\u{200b}")
  tab.click(css("[aria-describedby=note-0-lockpicking]"))
  expect tab.texts(css("#note-door")) == ["Only Wren"]
  expect tab.texts(css(".member .name")) == stock_names

  // The box shows the stock name only while it's empty.
  expect tab.value("Name of character 1") == ""
  tab.reload()
  expect tab.value("Name of character 1") == ""
}

test "a name may be typed with an invisible character first" {
  tab = open_tab("/")
  tab.type("Name of character 1", "\u{200e} Meg")
  tab.click("Sealed door")
  expect tab.value("Name of character 1") == "\u{200e} Meg"
}
