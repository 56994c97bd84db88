// The sheet fits every window. The names, the obstacles and the clerk's note stay put while it
// scrolls, and never get in the way.
import test_tabs { BoundingBox, BrowserTab, css, open_blank_tab, open_tab, wait }
import ./rules/guild { Obstacle, guild_obstacles }
import ./steps {
  add_own, note, pick, pick_three_doctors, pick_two_lockpickers, untick_starting_obstacles,
}

with test_tabs

test "the sheet fits every width of window, even with a long name" {
  tab = open_tab("/")
  tab.type("Name of character 1", "W".repeat(20))
  tab.click("Fill in the blanks")
  tab.click("Mark {"W".repeat(20)} absent")
  for width in [320, 390, 768, 1024, 1280] {
    tab.resize(width, 800)
    expect not tab.overflows_horizontally(css("html"))
  }
}

test "typing a name doesn't scroll the sheet" {
  tab = open_tab("/")
  tab.scroll_by(css("h1"), 0, 400)
  wait(1s)
  before = tab.bounding_box("Ropework for Wren")
  tab.focus("Name of character 1")
  for key in ["m", "e", "g"] { tab.press(key) }
  expect tab.bounding_box("Ropework for meg") == before
}

test "the keyboard can use whatever stays put without scrolling the sheet" {
  tab = open_tab("/")
  tab.click("Fill in the blanks")
  tab.scroll_by(css("h1"), 0, 400)
  wait(1s)
  before = tab.bounding_box(css("h1"))
  controls: List<Text> = each(
    ["Call the roll.", "Undo", "Erase party"],
    List.filled_by(5, seat => "Name of character {seat + 1}"),
    guild_obstacles.map(obstacle => obstacle.name().plain),
  )
  for control in controls {
    tab.press_in(control, "x")
    expect tab.bounding_box(css("h1")) == before
  }
}

const long_names: List<Text> = [
  "Bartholomew the Bold",
  "Gwendolyn Ashgrove",
  "Sir Percival Thorne",
  "Old Mother Hemlock",
  "Cornelius Underbough",
]

// Five of a kind, facing every obstacle, get about the longest advice that there is.
fn open_hopeless_sheet() -> BrowserTab {
  tab = open_tab("/")
  untick_starting_obstacles(tab)
  for seat, name in long_names {
    tab.type("Name of character {seat + 1}", name)
    pick(tab, name, ["Fen Pilot", "Ropework", "Wayfinding"])
  }

  for obstacle in guild_obstacles { tab.press_in(obstacle.name().plain, "enter") }
  tab
}

test "long advice leaves most of a phone's screen for the choices that it says to untick" {
  set_time_limit(120s)
  tab = open_hopeless_sheet()
  tab.resize(844, 390)
  expect tab.bounding_box(css(".clerk")).height < 195.0
}

test "the end of a green note can be reached, even when it has three of the widest names" {
  set_time_limit(120s)
  tab = open_tab("/")
  pick_two_lockpickers(tab)
  for at, name in ["Isolde", "Bram", "Tamsin"] {
    tab.click("Mark {name} absent")
    tab.type("Name of character {at + 3}", "W".repeat(20))
  }

  for width in [320, 640, 710, 844, 1280] {
    for height in [320, 390, 576] {
      tab.resize(width, height)
      for control in ["Call the roll.", "Erase party"] {
        tab.focus(control)
        box = tab.bounding_box(control)
        expect box.y + box.height / 2.0 < F64(height)
      }
    }
  }
}

// Whether the middle of the focused control is above the clerk's note, and under no name.
fn is_focus_in_sight(tab: BrowserTab) -> Bool {
  box = tab.bounding_box(css(":focus"))
  middle = BoundingBox { ..box, y: box.y + box.height / 2.0, height: 1.0 }
  covers = tab.bounding_boxes(css(".character > header:not(:focus-within), .clerk"))
  clerk = covers[covers.size - 1]
  0.0 <= middle.y < clerk.y and not covers.any(cover => cover.overlaps(middle))
}

test "Tab keeps the focus in sight, both ways, in every shape of window" {
  set_time_limit(600s)
  tab = open_hopeless_sheet()
  (width, height) = each((1280, 690), (768, 1024), (390, 664), (320, 256))
  tab.resize(width, height)
  tab.focus("Print")
  for key in ["tab", "shift+tab"] {
    for _ in 0..tab.count(css(".parts :is(button, input)")) {
      tab.press(key)
      expect is_focus_in_sight(tab)
    }
  }

  expect tab.is_focused("Print")
}

fn widest_name(number: Int) -> Text { "{"W".repeat(29)}{number}" }

fn add_six_of_the_widest(tab: BrowserTab, each_time: fn()) {
  for number in 0..6 {
    add_own(tab, widest_name(number), ["Lockpicking"])
    each_time()
  }
}

test "all sixteen obstacles and their buttons are within reach in a low window" {
  set_time_limit(300s)
  tab = open_tab("/")
  (width, height) = each((1280, 690), (1280, 400), (320, 480))
  tab.resize(width, height)
  add_six_of_the_widest(tab, () => { expect is_focus_in_sight(tab) })
  for _ in 0..16 + 2 * 6 {
    tab.press("shift+tab")
    expect is_focus_in_sight(tab)
  }

  expect tab.is_focused("Sealed door") and not tab.overflows_horizontally(css("html, .obstacles"))
}

test "the obstacle's form fits a small window, and its message comes into sight" {
  set_time_limit(120s)
  tab = open_tab("/")
  (width, height) = each((320, 256), (844, 390))
  tab.resize(width, height)
  tab.press_in("Add an obstacle", "enter")
  for name in ["W".repeat(31), "W".repeat(30)] {
    tab.type("Name", name)
    tab.click("Add")
    (form, message) = (tab.bounding_box(css("dialog")), tab.bounding_box(css("#own-refusal")))
    expect form.x >= 0.0 and form.x + form.width <= F64(width)
    expect 0.0 <= form.y <= message.y
    expect message.y + message.height <= form.y + form.height <= F64(height)
    expect not tab.overflows_horizontally(css("dialog"))
  }
}

test "long obstacle names keep the rows level, and are whole in a full reason and on paper" {
  set_time_limit(180s)
  tab = open_tab("/")
  add_six_of_the_widest(tab, () => {})
  pick_three_doctors(tab)
  tab.resize(1280, 800)
  expect tab.bounding_box("Wayfinding for Wren").y == tab.bounding_box("Wayfinding for Bram").y

  tab.resize(320, 640)
  tab.press_in("Well Digger for Bram", "enter")
  expect tab.has_text(css(".toast"), "“{widest_name(0)}”")
  expect not tab.overflows_horizontally(css("html, .toast, .clerk"))

  tab.click("Fill in the blanks")
  tab.resize(718, 1000)
  tab.set_printing(true)
  expect tab.has_text(css("#note-3-lockpicking"), List.filled_by(6, widest_name).join(", "))
  expect not tab.overflows_horizontally(css("html, header, p, small, .option, .obstacle, .cover"))
  expect not tab.is_visible("Edit {widest_name(0)}")
}

test "a copy button takes a tap, and has room for the widest name and reason" {
  set_time_limit(120s)
  tab = open_blank_tab()
  tab.add_touch_screen()
  tab.visit("/")
  tab.resize(320, 640)
  tab.click("Sealed door")
  add_own(tab, widest_name(0), ["Lockpicking"])
  tab.type("Name of character 4", "W".repeat(20))
  pick(tab, "Wren", ["Hedge Doctor"])
  expect tab.bounding_box("Wren: Copy to Odo").height >= 44.0
  for name in ["Odo", "Isolde"] { tab.tap("Wren: Copy to {name}") }
  expect note(tab, "0-copy") == "Leaves “{widest_name(0)}” short"
  for width in [320, 1000, 1280] {
    tab.resize(width, 640)
    expect not tab.overflows_horizontally(css("html, .character, .copy, .copy > *"))
  }
}
