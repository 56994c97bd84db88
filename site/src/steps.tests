// Steps that several page tests take.
import test_tabs { BrowserTab, TabStorageArea, css }
import ./rules/guild { Obstacle, guild_obstacles }

// These are ticked on a new sheet.
pub const starting_obstacles: List<Obstacle> = [:door, :river, :language]

pub fn untick_starting_obstacles(tab: BrowserTab) {
  for obstacle in starting_obstacles { tab.click(obstacle.name().plain) }
}

// With the starting obstacles, that makes all ten of the guild's.
pub fn tick_the_other_obstacles(tab: BrowserTab) {
  for obstacle in guild_obstacles[starting_obstacles.size..] { tab.click(obstacle.name().plain) }
}

pub fn pick(tab: BrowserTab, name: Str, options: [Str]) {
  for option in options { tab.click("{option} for {name}") }
}

// These three can't open the sealed door, so the other two have to.
pub fn pick_three_doctors(tab: BrowserTab) {
  for name in ["Wren", "Odo", "Isolde"] { pick(tab, name, ["Hedge Doctor"]) }
}

// Only Tamsin is left to open the sealed door, so that has to be unticked first.
pub fn pick_three_doctors_and_a_drover(tab: BrowserTab) {
  tab.click("Sealed door")
  pick_three_doctors(tab)
  pick(tab, "Bram", ["Droving"])
}

pub fn make_impossible_party(tab: BrowserTab) {
  pick_three_doctors_and_a_drover(tab)
  tab.click("Sealed door")
}

// Wren and Odo have the door, Odo and Bram the river, and Wren and Isolde the language.
pub fn pick_all_rounders(tab: BrowserTab) {
  pick(tab, "Wren", ["Latchwright", "Lockpicking", "Quillcraft"])
  pick(tab, "Odo", ["Latchwright", "Wallbreaking", "Ropework"])
  pick(tab, "Isolde", ["Barrow Clerk", "Soft Tread", "Grave Manners"])
  pick(tab, "Bram", ["Hedge Doctor", "Salt Warding", "Droving"])
  pick(tab, "Tamsin", ["Fen Pilot", "Herb Lore", "Wayfinding"])
}

// The same people have those three obstacles, but only Tamsin could treat the marsh fever.
pub fn pick_two_lockpickers(tab: BrowserTab) {
  pick_two_lockpickers_without_tamsin(tab)
  pick(tab, "Tamsin", ["Hedge Doctor", "Herb Lore", "Salt Warding"])
}

pub fn pick_two_lockpickers_without_tamsin(tab: BrowserTab) {
  pick(tab, "Wren", ["Latchwright", "Lockpicking", "Quillcraft"])
  pick(tab, "Odo", ["Roofrunner", "Lockpicking", "Ropework"])
  pick(tab, "Isolde", ["Barrow Clerk", "Grave Manners", "Soft Tread"])
  pick(tab, "Bram", ["Fen Pilot", "Ropework", "Wayfinding"])
}

pub fn add_own(tab: BrowserTab, name: Str, skills: [Str]) {
  tab.click("Add an obstacle")
  tab.type("Name", name)
  for skill in skills { tab.click(skill) }
  tab.click("Add")
}

// Opens the form, presses these skills and saves.
pub fn edit_own(tab: BrowserTab, name: Str, skills: [Str]) {
  tab.click("Edit {name}")
  for skill in skills { tab.click(skill) }
  tab.click("Save")
}

// Each obstacle in the list, with the line that's under it.
pub fn listed(tab: BrowserTab) -> List<Text> {
  tab.texts(css(".obstacle :is(.title, small)")).chunks(2).map(pair => pair.join(": "))
}

pub fn verdict(tab: BrowserTab) -> List<Text> { tab.texts(css(".verdict > *")) }

pub fn chosen(tab: BrowserTab) -> List<Text> {
  List.filled_by(
    5,
    seat => tab.texts(css("#character-{seat} [aria-checked=true] .title")).join(", "),
  )
}

pub fn open_options(tab: BrowserTab, seat: Int) -> List<Text> {
  tab.texts(css("#character-{seat} [aria-checked=false]:not([aria-disabled=true]) .title"))
}

pub fn note(tab: BrowserTab, id: Str) -> Text { tab.texts(css("#note-{id}")).join("|") }

// Of the browser's areas, only :unsent outlasts a crash.
pub fn keys_lost_in_a_crash(tab: BrowserTab) -> List<Text> {
  TabStorageArea.all.filter(area => area != :unsent).flat_map(area => tab.stored_keys(area))
}
