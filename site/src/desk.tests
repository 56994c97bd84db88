import test_tabs { TabStorageArea, css, open_blank_tab, open_tab, wait }
import ./steps { chosen, make_impossible_party, pick, verdict }

with test_tabs

const only_odo = `{"obstacles":["door"],"party":[{},{"skills":["ropework"]},{},{},{}]}`

test "the sheet, the names and the absences outlast a reload, even when the party is impossible" {
  tab = open_tab("/")
  make_impossible_party(tab)
  tab.type("Name of character 4", "Meg")
  tab.click("Mark Meg absent")
  tab.reload()
  expect chosen(tab) == ["Hedge Doctor", "Hedge Doctor", "Hedge Doctor", "Droving", ""]
  expect verdict(tab)[0].starts_with("This party is impossible")
  expect tab.is_visible("Meg is absent.") and tab.is_disabled("Fill in the blanks")
}

test "what an earlier version saved is still there, and later changes build on it" {
  tab = open_blank_tab()
  tab.store(:local, "sheet", only_odo)
  tab.store(:local, "roster", `{"members":[{},{"name":"Meg","is_absent":true},{},{},{}]}`)
  tab.visit("/")
  expect chosen(tab) == ["", "Ropework", "", "", ""] and tab.is_visible("Meg is absent.")

  pick(tab, "Bram", ["Droving"])
  tab.click("Mark Bram absent")
  tab.reload()
  expect chosen(tab) == ["", "Ropework", "", "Droving", ""] and not tab.is_checked("Flooded river")
  expect tab.is_visible("Meg and Bram are absent.")

  // The old sheet stays gone, even if the one that took its place is just like a new one.
  for label in ["Erase party", "Flooded river", "Dead language"] { tab.click(label) }
  tab.reload()
  expect chosen(tab) == ["", "", "", "", ""]
}

test "a sheet that was saved with a nameless obstacle opens whole, and that can be given a name" {
  nameless = `{"id":7,"name":"\u200b","skills":["ropework"]}`
  tab = open_tab("/")
  text = only_odo.replace(`["door"]`, `["door",{"own":` + nameless + `}],"own":[` + nameless + `]`)
  tab.store(:unsent, "sheet", text)
  tab.reload()
  pick(tab, "Bram", ["Ropework"])
  tab.reload()
  expect chosen(tab) == ["", "Ropework", "", "Ropework", ""] and tab.count(css(".toast")) == 0
  expect tab.texts(css("#note-own-7")) == ["Odo and Bram"]

  tab.click(css(".own-tools button", text: "Edit"))
  tab.type("Name", "Moat")
  tab.click("Save")
  expect tab.is_checked("Moat")
}

test "filling in and erasing the party are each one step to undo" {
  tab = open_tab("/")
  expect tab.is_disabled("Undo") and tab.is_disabled("Erase party")
  tab.click("Marsh fever")
  pick(tab, "Odo", ["Ropework"])
  tab.click("Fill in the blanks")
  filled = chosen(tab)
  tab.click("Erase party")
  expect chosen(tab) == ["", "", "", "", ""] and tab.is_checked("Marsh fever")

  tab.click("Undo")
  expect chosen(tab) == filled
  tab.click("Undo")
  expect chosen(tab) == ["", "Ropework", "", "", ""]
  tab.click("Redo")
  tab.reload()
  expect chosen(tab) == filled
}

test "Undo takes back an obstacle but not an absence, and a new choice leaves nothing to redo" {
  tab = open_tab("/")
  tab.click("Marsh fever")
  tab.click("Mark Odo absent")
  tab.click("Undo")
  expect not tab.is_checked("Marsh fever") and tab.is_visible("Odo is absent.")
  expect tab.is_disabled("Undo") and tab.is_enabled("Redo")
  pick(tab, "Wren", ["Droving"])
  expect tab.is_disabled("Redo")
}

test "two tabs share the sheet, and neither can undo the other's work" {
  first = open_tab("/")
  second = open_tab("/")
  pick(first, "Wren", ["Droving"])
  expect not first.is_disabled("Undo")
  pick(second, "Odo", ["Ropework"])
  expect chosen(first) == ["Droving", "Ropework", "", "", ""] and first.is_disabled("Undo")
  second.click("Undo")
  expect chosen(first) == ["Droving", "", "", "", ""]
}

test "a rename or an absence in another tab leaves Undo on, and isn't undone" {
  (first, second) = (open_tab("/"), open_tab("/"))
  pick(first, "Wren", ["Droving"])
  second.type("Name of character 2", "Meg")
  second.click("Mark Bram absent")
  first.click("Undo")
  for tab in [first, second] {
    expect chosen(tab) == ["", "", "", "", ""]
    expect tab.value("Name of character 2") == "Meg" and tab.is_visible("Bram is absent.")
  }
}

test "the page still works when what's saved is damaged" {
  tab = open_tab("/")
  area: TabStorageArea = each(:unsent, :local)
  tab.store(area, "sheet", `{"obstacles":["dragon"],"party":[]}`)
  tab.store(area, "roster", `{"members":[]}`)
  tab.reload()
  pick(tab, "Tamsin", ["Droving"])
  expect chosen(tab) == ["", "", "", "", "Droving"]
}

test "the page says so when the saved sheet can't be read" {
  tab = open_tab("/")
  tab.store(:unsent, "sheet", only_odo.replace("door", "dragon"))
  tab.reload()
  expect tab.count(css(".toast"), showing: "The saved sheet couldn’t be read") == 1
}

type Stored = nothing | sound | damaged

test "there's a lasting warning exactly when what was saved last can't be read" {
  set_time_limit(120s)
  (key, text, warning) = each(
    ("sheet", only_odo, "The saved sheet couldn’t be read"),
    ("roster", `{"members":[{},{},{},{},{}]}`, "The saved names and absences couldn’t be read"),
  )
  earlier = each(Stored.all)
  later = each(Stored.all)
  tab = open_tab("/")
  for (area, stored) in [(TabStorageArea.unsent, later), (TabStorageArea.local, earlier)] {
    if stored is :sound { tab.store(area, key, text) }
    if stored is :damaged { tab.store(area, key, text.first_bytes(20)) }
  }

  // It may come from another tab, or be there when the page opens.
  if each(false, true) { tab.reload() }
  wait(1h)
  latest = if later is :nothing { earlier } else { later }
  warnings = if latest is :damaged { 1 } else { 0 }
  expect tab.count(css(".toast"), showing: warning) == warnings
  expect tab.count(css(".toast")) == warnings
}

test "choices are kept on the page when they can't be saved" {
  tab = open_tab("/")
  pick(tab, "Wren", ["Fen Pilot"])
  tab.set_storage_full(true)
  pick(tab, "Wren", ["Droving", "Ropework"])
  expect chosen(tab)[0] == "Fen Pilot, Droving, Ropework"
  tab.click("Undo")
  expect chosen(tab)[0] == "Fen Pilot, Droving"
  tab.click("Redo")
  expect chosen(tab)[0] == "Fen Pilot, Droving, Ropework"
}

// A tab that's asleep, or kept for the Back button, hears of another tab's change late or never.
test "Undo and Redo don't erase a change that this tab hasn't heard of yet" {
  tab = open_tab("/")
  pick(tab, "Wren", ["Fen Pilot", "Droving"])
  tab.click("Undo")
  tab.store(:unsent, "sheet", only_odo, is_heard: false)
  tab.click(each("Undo", "Redo"))
  expect chosen(tab) == ["", "Ropework", "", "", ""]
  expect tab.is_disabled("Undo") and tab.is_disabled("Redo")
  tab.reload()
  expect chosen(tab) == ["", "Ropework", "", "", ""]
}

test "a choice joins a change that this tab hasn't heard of yet, and only it can be undone" {
  tab = open_tab("/")
  pick(tab, "Wren", ["Fen Pilot"])
  tab.store(:unsent, "sheet", only_odo, is_heard: false)
  pick(tab, "Bram", ["Droving"])
  expect chosen(tab) == ["", "Ropework", "", "Droving", ""]
  tab.click("Undo")
  expect chosen(tab) == ["", "Ropework", "", "", ""] and tab.is_disabled("Undo")
}
