// The clerk's verdict on the sheet as a whole.
import ./attendance { is_anyone_here_for, left_to_nobody }
import ./blame { are_to_blame, obstacles_to_blame }
import ./completion { can_complete, can_cover }
import ./guild { Obstacle, Obstacles }
import ./party { Seat, blank_party, is_completable, is_coverable, is_ready }
import ./proofs/lawful { lawful_is_completable }
import ./sheet { Sheet }

pub type Standing =
  | unfinished
  | ready
  | short_handed(on_nobody: List<Obstacle>)
  | impossible(blamed: List<Obstacle>)
  | too_much(blamed: List<Obstacle>)  // No other party would do either.

pub fn Standing.is_stuck(self) -> Bool { self is :impossible(_) | :too_much(_) }

pub fn standing_of(sheet: Sheet, absent: [Seat]) -> Standing {
  claim terminates
  claim never panics except ["deep recursion"]
  claim (result is :ready | :short_handed(_)) == is_ready(sheet.party, sheet.ticked_in_turn)
  claim (result is :impossible(_) | :too_much(_))
    == not is_completable(sheet.party, sheet.ticked_in_turn)
  claim (result is :too_much(_)) == not is_coverable(sheet.ticked_in_turn)
  claim if result is :impossible(blamed) {
    not blamed.is_empty() and are_to_blame(blamed, sheet.party, sheet.ticked_in_turn)
  }

  claim if result is :too_much(blamed) {
    not blamed.is_empty() and are_to_blame(blamed, blank_party(), sheet.ticked_in_turn)
  }

  // The clerk never says that all is well when the night can't be finished.
  claim if result is :ready {
    every obstacle in sheet.ticked_in_turn { is_anyone_here_for(sheet.party, obstacle, absent) }
  }

  claim if result is :short_handed(on_nobody) {
    not on_nobody.is_empty()
      and on_nobody == left_to_nobody(sheet.party, sheet.ticked_as_listed(), absent)
  }

  party = sheet.party
  obstacles = sheet.ticked_for_search()
  proof lawful_is_completable(party)
  if not can_cover(obstacles) {
    return :too_much(obstacles_to_blame(blank_party(), obstacles))
  }

  if not can_complete(party, obstacles) { return :impossible(obstacles_to_blame(party, obstacles)) }
  if not is_ready(party, obstacles) { return :unfinished }
  as_listed = sheet.ticked_as_listed()
  prove every it in sheet.ticked_in_turn { as_listed.has(it) }
  on_nobody = left_to_nobody(party, as_listed, absent)
  if on_nobody.is_empty() { :ready } else { :short_handed(on_nobody) }
}

// What's worth knowing before an obstacle is ticked.
pub type Warning = makes_party_impossible | too_much_for_any_party

pub fn warning_for(sheet: Sheet, obstacle: Obstacle) -> Warning? {
  require sheet.listed().has(obstacle)
  claim terminates
  claim never panics except ["deep recursion"]
  spec more = sheet.ticked_in_turn + [obstacle]
  claim (result == :too_much_for_any_party)
    == (is_coverable(sheet.ticked_in_turn) and not is_coverable(more))
  claim (result == :makes_party_impossible)
    == (is_completable(sheet.party, sheet.ticked_in_turn)
      and is_coverable(more)
      and not is_completable(sheet.party, more))

  ticked = sheet.ticked_for_search()
  if ticked.has(obstacle) or not can_cover(ticked) { return none }
  proof pigeonhole(ticked + [obstacle], it => it, sheet.listed())
  with_it: Obstacles = ticked + [obstacle]
  if not can_cover(with_it) { return :too_much_for_any_party }
  if can_complete(sheet.party, with_it) or not can_complete(sheet.party, ticked) { return none }
  :makes_party_impossible
}
