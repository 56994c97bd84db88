import test_tabs { BrowserTab, css, open_tab, wait }
import ../steps {
  add_own, chosen, make_impossible_party, note, pick, pick_three_doctors,
  pick_two_lockpickers_without_tamsin, untick_starting_obstacles, verdict,
}

with test_tabs

const latchwright = "Latchwright, Lockpicking, Quillcraft"

fn labels(tab: BrowserTab) -> List<Text> { tab.texts(css(".copy button")) }

fn copy_wren_to_odo(tab: BrowserTab) {
  pick(tab, "Wren", ["Latchwright", "Lockpicking", "Quillcraft"])
  tab.click("Wren: Copy to Odo")
}

test "a new sheet has nothing to copy" {
  tab = open_tab("/")
  expect labels(tab) == List<Text>.filled(5, "Nothing to copy yet")
  expect tab.count(css(".copy [aria-disabled=true]")) == 5
  tab.press_in("Wren: Nothing to copy yet", "enter")
  expect tab.is_disabled("Undo") and tab.count(css(".toast")) == 0
}

test "one press gives the only lockpicker an understudy" {
  tab = open_tab("/")
  copy_wren_to_odo(tab)
  expect chosen(tab) == [latchwright, latchwright, "", "", ""]
  expect note(tab, "door") == "Wren and Odo" and note(tab, "language") == "Wren and Odo"
  expect verdict(tab)[1] == "9 choices to go, with 2 of 3 obstacles covered twice."
  expect labels(tab)
    == List<Text>.filled(2, "Copy to Isolde") + List<Text>.filled(3, "Nothing to copy yet")
  expect tab.is_focused("Wren: Copy to Isolde")
}

test "a copy is one step to undo, is saved, and is separate from its original" {
  tab = open_tab("/")
  copy_wren_to_odo(tab)
  tab.click("Undo")
  expect chosen(tab) == [latchwright, "", "", "", ""]
  tab.click("Redo")
  expect chosen(tab) == [latchwright, latchwright, "", "", ""]
  tab.reload()
  expect chosen(tab) == [latchwright, latchwright, "", "", ""]
  pick(tab, "Odo", ["Quillcraft"])
  expect chosen(tab) == [latchwright, "Latchwright, Lockpicking", "", "", ""]
}

test "an unfinished character is copied as far as it goes, even to the left" {
  tab = open_tab("/")
  pick(tab, "Bram", ["Ropework"])
  tab.click("Bram: Copy to Wren")
  expect chosen(tab) == ["Ropework", "", "", "Ropework", ""]
  expect note(tab, "river") == "Wren and Bram"
}

test "a blank character keeps its name and its absence" {
  tab = open_tab("/")
  pick(tab, "Wren", ["Fen Pilot"])
  pick(tab, "Odo", ["Roofrunner"])
  tab.type("Name of character 3", "Meg")
  tab.click("Mark Meg absent")
  tab.click("Wren: Copy to Meg")
  expect chosen(tab) == ["Fen Pilot", "Roofrunner", "Fen Pilot", "", ""]
  expect tab.value("Name of character 3") == "Meg" and tab.is_visible("Meg is absent.")
}

test "namesakes go by their numbers, and the original's absence isn't copied" {
  tab = open_tab("/")
  pick(tab, "Wren", ["Fen Pilot"])
  tab.click("Mark Wren absent")
  tab.type("Name of character 1", "Odo")
  tab.click("Odo (1): Copy to Odo (2)")
  expect chosen(tab) == ["Fen Pilot", "Fen Pilot", "", "", ""]
  expect tab.is_visible("Odo (1) is absent.")
}

test "the last copy turns every button off, keeps the focus, and the handout has none" {
  tab = open_tab("/")
  pick_two_lockpickers_without_tamsin(tab)
  tab.press_in("Odo: Copy to Tamsin", each("enter", "space"))
  expect chosen(tab)[4] == "Roofrunner, Lockpicking, Ropework"
  expect verdict(tab)[0] == "Registered and ready."
  expect labels(tab) == List<Text>.filled(5, "No blank character left")
  expect tab.count(css(".copy [aria-disabled=true]")) == 5
  expect tab.is_focused("Odo: No blank character left")

  tab.set_printing(true)
  expect labels(tab) == []
}

test "a copy that would strand the party is closed, and says why" {
  tab = open_tab("/")
  pick_three_doctors(tab)
  expect labels(tab)[0] == "Copy to Bram" and tab.is_disabled("Wren: Copy to Bram")
  expect note(tab, "0-copy") == "Leaves the door short"
  tab.press_in("Wren: Copy to Bram", "enter")
  expect tab.has_text(
    css(".toast"),
    "With Wren copied to Bram, the sealed door would have fewer than two characters, "
      + "however the rest were filled in.",
  )
  expect chosen(tab) == ["Hedge Doctor", "Hedge Doctor", "Hedge Doctor", "", ""]

  tab.click("Sealed door")
  expect note(tab, "0-copy") == ""
  tab.click("Wren: Copy to Bram")
  expect chosen(tab)[3] == "Hedge Doctor"
}

// Al (1), Odo and Isolde are doctors, which leaves Al (4) and Tamsin to open the vault.
fn open_vault_with_two_als() -> BrowserTab {
  tab = open_tab("/")
  untick_starting_obstacles(tab)
  add_own(tab, "Vault lock", ["Lockpicking"])
  for column in [1, 4] { tab.type("Name of character {column}", "Al") }
  pick(tab, "Al (1)", ["Hedge Doctor"])
  for name in ["Odo", "Isolde"] { tab.click("Al (1): Copy to {name}") }
  tab
}

test "a copy and an option that are closed for the same obstacle give the same reason" {
  tab = open_vault_with_two_als()
  expect labels(tab)[0] == "Copy to Al (4)"
  expect tab.is_disabled("Al (1): Copy to Al (4)") and tab.is_disabled("Hedge Doctor for Al (4)")
  for id in ["0-copy", "3-hedge_doctor"] { expect note(tab, id) == "Leaves “Vault lock” short" }
}

test "pressing either explains it for eight seconds, and gives Undo no step" {
  tab = open_vault_with_two_als()
  ending = "“Vault lock” would have fewer than two characters, however the rest were filled in."
  for (control, opening) in [
    ("Al (1): Copy to Al (4)", "With Al (1) copied to Al (4),"),
    ("Hedge Doctor for Al (4)", "With Hedge Doctor for Al (4),"),
  ] {
    tab.press_in(control, "enter")
    wait(7s)
    expect tab.texts(css(".toast")) == ["{opening} {ending} ×"]
    wait(2s)
    expect tab.count(css(".toast")) == 0
  }

  tab.click("Undo")
  expect chosen(tab) == ["Hedge Doctor", "Hedge Doctor", "", "", ""]
}

test "nobody can be copied while the party is impossible" {
  tab = open_tab("/")
  make_impossible_party(tab)
  tab.press_in("Bram: Copy to Tamsin", "enter")
  expect note(tab, "3-copy") == "The party is impossible" and chosen(tab)[4] == ""
  expect tab.has_text(css(".toast"), "The party can’t be completed as it stands")
}

test "a copy is made on the sheet as another tab left it, even if this one hasn't heard" {
  tab = open_tab("/")
  pick(tab, "Wren", ["Fen Pilot"])
  doctor = `{"calling":"hedge_doctor"}`
  (party, wanted) = each(
    (doctor + `,{"skills":["ropework"]},{},{},{}`, "Hedge Doctor|Ropework|Hedge Doctor||"),
    (`{},{},{},{},` + doctor, "||||Hedge Doctor"),
    ([doctor, `{}`, `{}`, doctor, doctor].join(","), "Hedge Doctor|||Hedge Doctor|Hedge Doctor"),
  )
  tab.store(:unsent, "sheet", `{"obstacles":["door"],"party":[` + party + `]}`, is_heard: false)
  tab.click("Wren: Copy to Odo")
  expect chosen(tab).join("|") == wanted
}
