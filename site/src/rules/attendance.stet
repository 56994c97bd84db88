// Who can handle what, with everyone there or with some away.
import ./guild { Obstacle }
import ./party { Party, Seat, count_hands, is_ready, party_size }
import ./sheet { Sheet }

// Nobody is listed twice, so the size of such a list is a number of people.
spec fn are_in_order(seats: [Seat]) -> Bool {
  every later in 0..seats.size {
    every earlier in 0..later { seats[earlier] < seats[later] }
  }
}

pub fn who_handles(party: Party, obstacle: Obstacle, absent: [Seat] = []) -> List<Seat> {
  claim every seat: Seat {
    result.has(seat) == (party[seat].handles(obstacle) and not absent.has(seat))
  }

  claim are_in_order(result)

  var seats = List<Seat>()
  for seat in 0..party_size {
    if party[seat].handles(obstacle) and not absent.has(seat) { seats.push(seat) }
  }

  seats
}

pub spec fn is_anyone_here_for(party: Party, obstacle: Obstacle, absent: [Seat]) -> Bool {
  any seat: Seat { party[seat].handles(obstacle) and not absent.has(seat) }
}

// Those of these obstacles that nobody present handles, in the same order.
pub fn left_to_nobody(party: Party, obstacles: [Obstacle], absent: [Seat]) -> List<Obstacle> {
  claim result == obstacles.filter(it => not is_anyone_here_for(party, it, absent))
  claim every it in obstacles { result.has(it) or is_anyone_here_for(party, it, absent) }

  prove every it: Obstacle {
    who_handles(party, it, absent).is_empty() == not is_anyone_here_for(party, it, absent)
  }

  obstacles.filter(it => who_handles(party, it, absent).is_empty())
}

// Those who handle an obstacle, split by whether they came.
pub data Cover { obstacle: Obstacle, present: List<Seat>, missing: List<Seat> }

spec fn Cover.is_true_of(self, party: Party, absent: [Seat]) -> Bool {
  are_in_order(@present) and are_in_order(@missing) and every seat: Seat {
    can_do_it = party[seat].handles(@obstacle)
    @present.has(seat) == (can_do_it and not absent.has(seat))
      and @missing.has(seat) == (can_do_it and absent.has(seat))
  }
}

// The roll call has each of tonight's obstacles once, in the sheet's order.
pub fn covers_of(sheet: Sheet, absent: [Seat]) -> List<Cover> {
  claim terminates
  claim never panics
  claim result.map(cover => cover.obstacle) == sheet.ticked_as_listed()
  claim every cover in result { cover.is_true_of(sheet.party, absent) }
  claim if is_ready(sheet.party, sheet.ticked_in_turn) and absent.size <= 1 {
    every cover in result { not cover.present.is_empty() }
  }

  sheet.ticked_as_listed().map(obstacle => cover_of(sheet.party, obstacle, absent))
}

fn cover_of(party: Party, obstacle: Obstacle, absent: [Seat]) -> Cover {
  claim result.obstacle == obstacle and result.is_true_of(party, absent)

  missing = who_handles(party, obstacle).filter(seat => absent.has(seat))
  Cover { obstacle, present: who_handles(party, obstacle, absent), missing }
}

// This is the harm that the page is there to prevent.
pub proof fn no_one_absence_strands_a_ready_party(
  party: Party,
  obstacles: [Obstacle],
  missing: Seat,
) {
  require is_ready(party, obstacles)
  claim every obstacle in obstacles {
    any seat in 0..party_size { seat != missing and party[seat].handles(obstacle) }
  }
}
