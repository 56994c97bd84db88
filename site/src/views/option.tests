import test_tabs { BrowserTab, css, open_tab, wait }
import ../steps { chosen, note, pick_two_lockpickers }

with test_tabs

// Presses a closed option, and returns what the toast says, without its button.
fn reason_for(tab: BrowserTab, option: Str) -> Text {
  wait(1m)  // The last reason has to go first.
  tab.press_in(option, "enter")
  tab.texts(css(".toast")).join("|").replace(" ×", "")
}

test "a third skill's reason says which skill to untick, or that neither would do" {
  tab = open_tab("/")
  pick_two_lockpickers(tab)
  before = chosen(tab)
  expect reason_for(tab, "Soft Tread for Odo")
    == "Odo already has two skills, and Soft Tread would stay closed whichever one you unticked."
  expect reason_for(tab, "Droving for Bram")
    == "Bram already has two skills. Untick either one first."
  expect reason_for(tab, "Herb Lore for Bram")
    == "Bram already has two skills. Untick Wayfinding first."
  for id in ["1-soft_tread", "3-droving", "3-herb_lore"] {
    expect note(tab, id) == "Already has two skills"
  }

  expect chosen(tab) == before
}
