// Why the search's shortcuts lose nothing.
part of cover

// A need can't be met by seats whose best offers add up to less than it.
proof fn counting_is_safe(need: Need, seats: [Offers], wanted: ObstacleSet) {
  require (need.first.bits & ~wanted.bits) == 0
  claim if is_meetable(need, seats) {
    need.total() <= seats.sum(offers => most_help(offers, wanted))
  }

  if seats.is_empty() { return }
  prove every offer in seats[0] {
    if is_meetable(need.after(offer), seats[1..]) {
      need.total() <= seats.sum(offers => most_help(offers, wanted))
    }
  } by {
    one_seat_helps_so_much(need, offer, wanted)
    counting_is_safe(need.after(offer), seats[1..], wanted)
  }
}

proof fn one_seat_helps_so_much(need: Need, offer: ObstacleSet, wanted: ObstacleSet) {
  require (need.first.bits & ~wanted.bits) == 0
  claim (need.after(offer).first.bits & ~wanted.bits) == 0
  claim need.total() <= need.after(offer).total() + offer.count_shared(wanted)
}

proof fn order_is_ignored(need: Need, seats: [Offers], shuffled: [Offers]) {
  require is_permutation(seats, shuffled)
  claim is_meetable(need, seats) == is_meetable(need, shuffled)
}

proof fn next_seat_will_do(need: Need, seats: [Offers], urgent: ObstacleSet) {}
