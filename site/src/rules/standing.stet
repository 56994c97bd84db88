// The clerk's verdict on the sheet as a whole.
import ./completion { can_complete }
import ./guild { Obstacle }
import ./options { are_to_blame, obstacles_to_blame }
import ./party { Party, Seat, are_lawful, is_completable, is_ready }
import ./proofs/lawful { lawful_is_completable }

pub type Standing = unfinished | ready | impossible(blamed: List<Obstacle>)

pub fn standing_of(party: Party, obstacles: [Obstacle], absent: [Seat]) -> Standing {
  claim terminates
  claim never panics except ["deep recursion"]
  claim (result is :ready) == is_ready(party, obstacles)
  claim (result is :impossible(_)) == not is_completable(party, obstacles)
  claim if result is :impossible(blamed) {
    not is_completable(party, blamed) and every obstacle in blamed { obstacles.has(obstacle) }
  }

  // The clerk never says that all is well when the night can't be finished.
  claim if result is :ready {
    every obstacle in obstacles {
      any seat: Seat { party[seat].handles(obstacle) and not absent.has(seat) }
    }
  }

  // A sheet's party is always lawful.
  claim if result is :impossible(blamed) and are_lawful(party) {
    not blamed.is_empty() and are_to_blame(blamed, party, obstacles)
  }

  proof lawful_is_completable(party)
  if not can_complete(party, obstacles) { return :impossible(obstacles_to_blame(party, obstacles)) }
  if is_ready(party, obstacles) { :ready } else { :unfinished }
}
