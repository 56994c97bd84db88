// Who can handle what, with everyone there or with some away.
import ./guild { Obstacle }
import ./party { Party, Seat, count_hands, is_ready, party_size }

pub fn who_handles(party: Party, obstacle: Obstacle, absent: [Seat] = []) -> List<Seat> {
  claim every seat: Seat {
    result.has(seat) == (party[seat].handles(obstacle) and not absent.has(seat))
  }

  claim every at in 1..result.size { result[at - 1] < result[at] }

  var seats = List<Seat>()
  for seat in 0..party_size {
    if party[seat].handles(obstacle) and not absent.has(seat) { seats.push(seat) }
  }

  seats
}

// Those who handle an obstacle, split by whether they came.
pub data Cover { key obstacle: Obstacle, present: List<Seat>, missing: List<Seat> }

pub fn cover_of(party: Party, obstacle: Obstacle, absent: [Seat]) -> Cover {
  claim every seat: Seat {
    result.present.has(seat) == (party[seat].handles(obstacle) and not absent.has(seat))
  }

  claim every seat: Seat {
    result.missing.has(seat) == (party[seat].handles(obstacle) and absent.has(seat))
  }

  missing = who_handles(party, obstacle).filter(seat => absent.has(seat))
  Cover { obstacle, present: who_handles(party, obstacle, absent), missing }
}

// This is the harm that the page is there to prevent.
pub proof fn no_one_absence_strands_a_ready_party(
  party: Party,
  obstacles: [Obstacle],
  missing: Seat,
) {
  require is_ready(party, obstacles)
  claim every obstacle in obstacles {
    any seat in 0..party_size { seat != missing and party[seat].handles(obstacle) }
  }
}
