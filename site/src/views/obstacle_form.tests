import test_tabs { css, open_tab }
import ../steps {
  add_own, chosen, listed, note, open_options, pick_three_doctors, pick_two_lockpickers, verdict,
}

with test_tabs

const message = css("#own-refusal")

test "an obstacle that's added is last in the list, ticked, and counts like the guild's" {
  tab = open_tab("/")
  pick_two_lockpickers(tab)
  add_own(tab, " Toll bridge ", ["Quillcraft", "Wayfinding"])
  expect listed(tab)[10..] == ["Toll bridge: Wren and Bram"] and tab.is_checked("Toll bridge")
  expect verdict(tab)[0] == "Registered and ready."

  tab.click("Mark Wren absent")
  expect tab.texts(css(".cover:last-child :is(h3, p)")) == ["Toll bridge", "Bram covers for Wren."]
  tab.click("Mark Bram absent")
  how = "Registered, but short-handed tonight."
  why = "With Wren and Bram absent, nobody can handle “Toll bridge”."
  expect verdict(tab) == [how, "{why} Call the roll."]
  tab.reload()
  expect verdict(tab) == [how, "{why} Call the roll."]
  tab.set_printing(true)
  expect verdict(tab) == [how, why] and not tab.is_visible("Add an obstacle")
  expect listed(tab)[3..] == ["Toll bridge: Wren (absent) and Bram (absent)"]
}

test "an own obstacle closes options, and the clerk fills in for it" {
  tab = open_tab("/")
  for obstacle in ["Flooded river", "Dead language"] { tab.click(obstacle) }
  pick_three_doctors(tab)
  expect open_options(tab, 3).has("Well Digger")
  add_own(tab, "Vault lock", ["Lockpicking"])
  expect note(tab, "3-well_digger") == "Leaves “Vault lock” short"
  expect tab.attribute("Well Digger for Bram", "data-tip")
    == "With Well Digger for Bram, “Vault lock” would have fewer than two characters, "
      + "however the rest were filled in."
  tab.click("Fill in the blanks")
  expect chosen(tab)[3..].all(line => line.contains("Lockpicking"))
}

test "a bad entry says what's wrong, keeps what was typed, and changes nothing" {
  tab = open_tab("/")
  add_own(tab, "Toll bridge", ["Quillcraft", "Wayfinding"])
  tab.reload()
  before = tab.stored(:unsent, "sheet")
  tab.click("Add an obstacle")
  for (name, why) in [
    ("   ", "Give the obstacle a name."),
    ("abcdefghijklmnopqrstuvwxyzabcde", "Keep the name to 30 characters."),
    ("sealed DOOR", "There’s already an obstacle of that name."),
    ("toll bridge ", "There’s already an obstacle of that name."),
    ("Moat", "Choose one to three skills."),
  ] {
    tab.type("Name", name)
    tab.click("Add")
    expect tab.texts(message) == [why] and tab.value("Name") == name
  }

  four: List<Text> = ["Droving", "Herb Lore", "Ropework", "Wayfinding"]
  for skill in four { tab.click(skill) }
  tab.click("Add")
  expect tab.texts(message) == ["Choose one to three skills."]
  expect tab.texts(css("dialog [aria-checked=true]")) == four
  expect tab.stored(:unsent, "sheet") == before and tab.count(css("[aria-label=Undo]:enabled")) == 0

  tab.click("Herb Lore")
  tab.type("Name", "a".repeat(30))
  tab.click("Add")
  expect listed(tab)[11..] == ["{"a".repeat(30)}: Droving, Ropework or Wayfinding"]
  expect tab.count(css("[aria-label=Undo]:enabled")) == 1
}

test "Cancel and Escape leave the sheet alone, and the next form is blank" {
  tab = open_tab("/")
  tab.click("Add an obstacle")
  tab.type("Name", "Moat")
  tab.click("Ropework")
  if each(true, false) { tab.click("Cancel") } else { tab.press("escape") }
  expect listed(tab).size == 10 and tab.is_disabled("Undo") and tab.is_focused("Add an obstacle")
  tab.click("Add an obstacle")
  expect tab.value("Name") == "" and not tab.is_checked("Ropework")
}

test "a click outside the form cancels it, and doesn't reach the option that it lands on" {
  tab = open_tab("/")
  tab.resize(1400, 950)
  calling = tab.bounding_box("Fen Pilot for Tamsin")
  tab.click("Add an obstacle")
  tab.type("Name", "Moat")
  tab.click("Ropework")
  form = tab.bounding_box(css("dialog"))
  expect not form.overlaps(calling)

  // A test can't point at what's behind a dialog, so this measures from the form's corner.
  tab.point_at(css("dialog"), calling.x - form.x + 20.0, calling.y - form.y + 10.0)
  tab.pointer_down()
  tab.pointer_up()
  expect tab.count(css("dialog")) == 0 and listed(tab).size == 10
  expect chosen(tab)[4] == "" and tab.is_disabled("Undo")
}

test "an obstacle can be added by keyboard alone" {
  tab = open_tab("/")
  tab.press_in("Add an obstacle", "enter")
  for key in ["P", "i", "t", "enter"] { tab.press(key) }
  expect tab.texts(message) == ["Choose one to three skills."] and tab.is_focused("Droving")
  for key in ["tab", "space", "shift+tab", "shift+tab", "enter"] { tab.press(key) }
  expect listed(tab)[10..] == ["Pit: Grave Manners"] and tab.is_focused("Add an obstacle")
}

test "six is the most, even if the sixth came from another tab" {
  (tab, other) = (open_tab("/"), open_tab("/"))
  for n in 1..=5 { add_own(tab, "Moat {n}", ["Ropework"]) }
  other.click("Add an obstacle")
  other.type("Name", "Moat 7")
  other.click("Ropework")

  tab.click("Moat 1")
  add_own(tab, "Moat 6", ["Ropework"])
  full = "Six is the most. Remove one first."
  expect tab.is_focused(full) and tab.is_disabled(full)
  tab.press("enter")
  other.click("Add")
  expect tab.count(css("dialog")) == 0 and other.texts(message) == [full] and listed(tab).size == 16
}

test "a name with nothing visible in it counts as empty" {
  tab = open_tab("/")
  tab.click("Add an obstacle")
  tab.click("Ropework")
  tab.type("Name", each("\u{200b}", "\u{2060}", "\u{200f}", " \u{200b}\u{200d} "))
  tab.click("Add")
  expect tab.texts(message) == ["Give the obstacle a name."] and listed(tab).size == 10

  // This emoji has a joiner inside it.
  tab.type("Name", "👩\u{200d}🚀")
  tab.click("Add")
  expect listed(tab)[10..] == ["\u{2068}👩\u{200d}🚀\u{2069}: Ropework"]
}
