// The clerk's verdict on the sheet as a whole.
import ./attendance { is_anyone_here_for, left_to_nobody }
import ./completion { can_complete }
import ./guild { Obstacle }
import ./options { are_to_blame, obstacles_to_blame }
import ./party { Seat, is_completable, is_ready }
import ./proofs/lawful { lawful_is_completable }
import ./sheet { Sheet }

pub type Standing =
  | unfinished
  | ready
  | short_handed(on_nobody: List<Obstacle>)
  | impossible(blamed: List<Obstacle>)

pub fn standing_of(sheet: Sheet, absent: [Seat]) -> Standing {
  claim terminates
  claim never panics except ["deep recursion"]
  claim (result is :ready | :short_handed(_)) == is_ready(sheet.party, sheet.obstacles)
  claim (result is :impossible(_)) == not is_completable(sheet.party, sheet.obstacles)
  claim if result is :impossible(blamed) {
    not blamed.is_empty() and are_to_blame(blamed, sheet.party, sheet.obstacles)
  }

  // The clerk never says that all is well when the night can't be finished.
  claim if result is :ready {
    every obstacle in sheet.obstacles { is_anyone_here_for(sheet.party, obstacle, absent) }
  }

  claim if result is :short_handed(on_nobody) {
    not on_nobody.is_empty() and on_nobody == left_to_nobody(sheet.party, sheet.tonight(), absent)
  }

  party = sheet.party
  obstacles = sheet.ticked()
  proof lawful_is_completable(party)
  if not can_complete(party, obstacles) { return :impossible(obstacles_to_blame(party, obstacles)) }
  if not is_ready(party, obstacles) { return :unfinished }
  on_nobody = left_to_nobody(party, sheet.tonight(), absent)
  if on_nobody.is_empty() { :ready } else { :short_handed(on_nobody) }
}
