// The page as a whole. Each part of it has its tests beside its own file.
import test_tabs { css, open_tab, wait }
import ./steps { note, pick, verdict }

with test_tabs

test "the example in README.md runs as shown" {
  tab = open_tab("/")
  pick(tab, "Wren", ["Latchwright", "Lockpicking", "Quillcraft"])
  expect note(tab, "0-wallbreaking") == "Clashes with Lockpicking"
  expect note(tab, "door") == "Only Wren"

  tab.click("Wren: Copy to Odo")
  expect note(tab, "door") == "Wren and Odo"

  // Filling in is random, but no Fen Pilot can take the door or the language.
  for name in ["Isolde", "Bram", "Tamsin"] { pick(tab, name, ["Fen Pilot"]) }
  tab.click("Fill in the blanks")
  expect verdict(tab)[0] == "Registered and ready."

  tab.click("Mark Wren absent")
  expect tab.texts(css("#cover-door p")) == ["Odo covers for Wren."]
  expect tab.is_visible("Resting on one person: the sealed door and the dead language.")
}

test "each link brings its heading into sight, above the clerk's note" {
  (link, title) = each(("Roll call", "III. Roll Call"), ("Bylaws", "IV. Bylaws"))
  tab = open_tab("/")
  tab.resize(1400, 950)
  heading = css("h2", text: title)
  expect tab.bounding_box(heading).y > tab.bounding_box(css(".clerk")).y
  tab.click(link)
  wait(1s)
  box = tab.bounding_box(heading)
  expect box.y >= 0.0 and box.y + box.height <= tab.bounding_box(css(".clerk")).y
}
