// The clerk's verdict on the sheet as a whole.
import ./attendance { is_anyone_here_for, left_to_nobody }
import ./completion { can_complete }
import ./guild { Obstacle, Obstacles }
import ./options { are_to_blame, obstacles_to_blame }
import ./party { Party, Seat, are_lawful, is_completable, is_ready }
import ./proofs/lawful { lawful_is_completable }

pub type Standing =
  | unfinished
  | ready
  | short_handed(on_nobody: List<Obstacle>)
  | impossible(blamed: List<Obstacle>)

pub fn standing_of(party: Party, obstacles: Obstacles, absent: [Seat]) -> Standing {
  claim terminates
  claim never panics except ["deep recursion"]
  claim (result is :ready | :short_handed(_)) == is_ready(party, obstacles)
  claim (result is :impossible(_)) == not is_completable(party, obstacles)
  claim if result is :impossible(blamed) {
    not is_completable(party, blamed) and every obstacle in blamed { obstacles.has(obstacle) }
  }

  // The clerk never says that all is well when the night can't be finished.
  claim if result is :ready {
    every obstacle in obstacles { is_anyone_here_for(party, obstacle, absent) }
  }

  claim if result is :short_handed(on_nobody) {
    not on_nobody.is_empty() and on_nobody == left_to_nobody(party, obstacles, absent)
  }

  // A sheet's party is always lawful.
  claim if result is :impossible(blamed) and are_lawful(party) {
    not blamed.is_empty() and are_to_blame(blamed, party, obstacles)
  }

  proof lawful_is_completable(party)
  if not can_complete(party, obstacles) { return :impossible(obstacles_to_blame(party, obstacles)) }
  if not is_ready(party, obstacles) { return :unfinished }
  on_nobody = left_to_nobody(party, obstacles, absent)
  if on_nobody.is_empty() { :ready } else { :short_handed(on_nobody) }
}
