// Why the search's shortcuts lose nothing.
part of search

// A need can't be met by seats whose best offers add up to less than it.
proof fn counting_is_safe(need: Need, seats: [Offers], wanted: ObstacleSet) {
  require (need.first.bits & ~wanted.bits) == 0
  claim if is_meetable(need, seats) {
    need.total() <= seats.sum(offers => most_help(offers, wanted))
  }

  if seats.is_empty() { return }
  prove every offer in seats[0] {
    if is_meetable(need.after(offer), seats[1..]) {
      need.total() <= seats.sum(offers => most_help(offers, wanted))
    }
  } by {
    one_seat_helps_so_much(need, offer, wanted)
    counting_is_safe(need.after(offer), seats[1..], wanted)
  }
}

proof fn one_seat_helps_so_much(need: Need, offer: ObstacleSet, wanted: ObstacleSet) {
  require (need.first.bits & ~wanted.bits) == 0
  claim (need.after(offer).first.bits & ~wanted.bits) == 0
  claim need.total() <= need.after(offer).total() + offer.count_shared(wanted)
}

proof fn seats_that_are_alike_help_alike(need: Need, seats: [Offers], wanted: ObstacleSet) {
  require not seats.is_empty() and are_alike(seats) and wanted.has_all(need.first)
  claim every offer in seats[0] {
    if is_meetable(need.after(offer), seats[1..]) {
      need.total() <= offer.count_shared(wanted) + (seats.size - 1) * most_help(seats[0], wanted)
    }
  } by {
    one_seat_helps_so_much(need, offer, wanted)
    counting_is_safe(need.after(offer), seats[1..], wanted)
    sum_of_alike(seats[1..], seats[0], wanted)
  }
}

proof fn sum_of_alike(seats: [Offers], offered: Offers, wanted: ObstacleSet) {
  require every offers in seats { offers == offered }
  claim seats.sum(offers => most_help(offers, wanted)) == seats.size * most_help(offered, wanted)

  if not seats.is_empty() { sum_of_alike(seats[1..], offered, wanted) }
}

proof fn two_may_swap(need: Need, one: ObstacleSet, other: ObstacleSet) {
  claim identical(need.after(one).after(other), need.after(other).after(one))
}

proof fn any_seat_may_go_first(need: Need, seats: [Offers], at: Int) {
  require 0 <= at < seats.size
  claim is_meetable(need, seats)
    == any offer in seats[at] { is_meetable(need.after(offer), seats.without(at)) }

  if at == 0 { return }

  rest = seats[1..].without(at - 1)
  prove every first in seats[0] {
    is_meetable(need.after(first), seats[1..])
      == any offer in seats[at] { is_meetable(need.after(first).after(offer), rest) }
  } by {
    any_seat_may_go_first(need.after(first), seats[1..], at - 1)
  }

  prove every offer in seats[at] {
    is_meetable(need.after(offer), seats.without(at))
      == any first in seats[0] { is_meetable(need.after(offer).after(first), rest) }
  }

  prove every first in seats[0] {
    every offer in seats[at] {
      is_meetable(need.after(first).after(offer), rest)
        == is_meetable(need.after(offer).after(first), rest)
    }
  } by {
    two_may_swap(need, first, offer)
  }
}

proof fn order_is_ignored(need: Need, seats: [Offers], shuffled: [Offers]) {
  require is_permutation(seats, shuffled)
  claim is_meetable(need, seats) == is_meetable(need, shuffled)

  if seats.is_empty() { return }
  at = shuffled.find(seats[0]) else return
  any_seat_may_go_first(need, shuffled, at)
  prove every offer in seats[0] {
    is_meetable(need.after(offer), seats[1..])
      == is_meetable(need.after(offer), shuffled.without(at))
  } by {
    order_is_ignored(need.after(offer), seats[1..], shuffled.without(at))
  }
}

// Among seats that are alike, whoever handles an obstacle can change places with the first.
proof fn next_seat_will_do(need: Need, seats: [Offers], urgent: ObstacleSet) {
  require not seats.is_empty() and are_alike(seats)
  require need.first.has_all(urgent) and urgent.lowest() == urgent
  claim if is_meetable(need, seats) {
    any offer in seats[0] {
      offer.has_all(urgent) and is_meetable(need.after(offer), seats[1..])
    }
  }

  first = seats[0].first_where(it => is_meetable(need.after(it), seats[1..])) else return
  if first.has_all(urgent) { return }
  rest = need.after(first)

  // The obstacle is still wanted, so a later seat handles it.
  prove rest.first.has_all(urgent) and rest.first.bits != 0
  next_seat_will_do(rest, seats[1..], urgent)
  later = seats[1].first_where(
    it => it.has_all(urgent) and is_meetable(rest.after(it), seats[1..][1..])
  ) else return
  two_may_swap(need, first, later)
}
