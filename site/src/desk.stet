// The sheet that's being filled in. It's saved in the browser, and each change can be undone.
import clock
import storage
import extra/undo
import ./roster
import ./rules/guild { Obstacle, Skill }
import ./rules/party { Choice, Seat }
import ./rules/sheet { Sheet, read_sheet, write_sheet }
import ./rules/standing { standing_of }
import ./rules/ways_out { Entry, entries_to_untick }

var history = undo.History<Sheet>.new()

// Earlier versions of the page saved in :local, where a crash can lose a minute's work. A sheet
// that's there is used until it's first changed.
live saved_before = storage.slot("sheet", Sheet(), from_text: read_sheet)

// The history goes when another tab changes the sheet, or Undo would erase that tab's work. The
// news may come late, so whatever uses the history reads the sheet again first.
live saved = storage.slot(
  "sheet",
  @saved_before.value,
  from_text: read_sheet,
  to_text: write_sheet,
  area: :unsent,
  on.outside_change: @history.clear(),
)

pub live is_unreadable =
  @saved.is_unreadable or (@saved.found is none and @saved_before.is_unreadable)

pub live sheet = @saved.value
pub live standing = standing_of(@sheet, roster.absent)

pub live in_the_way: List<Entry> = if @standing is :impossible(_) {
  entries_to_untick(@sheet.party, @sheet.ticked_for_search())
} else {
  []
}

pub live can_undo = @history.can_undo()
pub live can_redo = @history.can_redo()

// The desk refuses nothing itself. Each of these passes its request to the sheet, which decides.
pub fn set_obstacle(obstacle: Obstacle, is_ticked: Bool) {
  claim Sheet.set_obstacle(_, obstacle, is_ticked) called

  change(it => it.set_obstacle(obstacle, is_ticked))
}

pub fn add_own(name: Str, skills: [Skill]) {
  claim Sheet.add_own(_, _, name, skills) called

  // A counter would go back with Undo, and another tab's edit could then land on the wrong one.
  id = clock.random_id(1_000_000_000_000)
  change(it => it.add_own(id, name, skills))
}

pub fn edit_own(id: Int, name: Str, skills: [Skill]) {
  claim Sheet.edit_own(_, id, name, skills) called

  change(it => it.edit_own(id, name, skills))
}

pub fn remove_own(id: Int) {
  claim Sheet.remove_own(_, id) called

  change(it => it.remove_own(id))
}

pub fn choose(seat: Seat, choice: Choice) {
  claim Sheet.choose(_, seat, choice) called
  claim never uses Sheet.untick

  change(it => it.choose(seat, choice))
}

pub fn untick(seat: Seat, choice: Choice) {
  claim Sheet.untick(_, seat, choice) called
  claim never uses Sheet.choose

  change(it => it.untick(seat, choice))
}

pub fn copy_character(from: Seat) {
  claim Sheet.copy_character(_, from) called

  change(it => it.copy_character(from))
}

pub fn erase_party() {
  claim Sheet.erase_party called

  change(it => it.erase_party())
}

pub fn fill_blanks() {
  claim Sheet.fill_blanks called

  seed = u32(Random.below(1_000_000))
  change(it => it.fill_blanks(seed))
}

pub fn step_back() {
  @saved.read_again()
  var earlier = copy @sheet
  if @history.undo(edit earlier) { @saved.set(earlier) }
}

pub fn step_forward() {
  @saved.read_again()
  var later = copy @sheet
  if @history.redo(edit later) { @saved.set(later) }
}

fn change<E>(make_change: pure fn(edit Sheet) fails E) {
  @saved.read_again()
  before = copy @sheet
  @saved.change(make_change)
  if @sheet != before { @history.record(before) }
}
