// The search at the heart of the page. It knows nothing of callings or skills: each seat offers a
// few sets of obstacles, and it looks for one set from each seat that together meet a need.
import ./guild { most_obstacles }

part proofs/search

// The search knows an obstacle only by its place in a list.
pub type Place = Int where 0 <= it < most_obstacles

// One bit for each obstacle, since a click may cost a million steps of the search.
pub type ObstacleSet { bits: u16 = 0 }

pub fn ObstacleSet.has(self, place: Place) -> Bool { ((@bits >> place) & 1) == 1 }

pub fn ObstacleSet.plus(self, added: Place) -> ObstacleSet {
  claim every place: Place { result.has(place) == (@has(place) or place == added) }

  ObstacleSet { bits: @bits | (u16(1) << added) }
}

pub fn ObstacleSet.new() -> ObstacleSet {
  claim every place: Place { not result.has(place) }

  ObstacleSet {}
}

pub fn ObstacleSet.union(self, other: ObstacleSet) -> ObstacleSet {
  claim every place: Place { result.has(place) == (@has(place) or other.has(place)) }

  ObstacleSet { bits: @bits | other.bits }
}

fn ObstacleSet.has_all(self, other: ObstacleSet) -> Bool { (other.bits & ~@bits) == 0 }

// Just the obstacle with the first place, if there is one.
fn ObstacleSet.lowest(self) -> ObstacleSet { ObstacleSet { bits: @bits & (0 -% @bits) } }

fn ObstacleSet.count_shared(self, other: ObstacleSet) -> Int { (@bits & other.bits).count_ones() }

// The hands that are still wanted. An obstacle wants one for each of the two sets that it's in.
pub type Need { first: ObstacleSet, second: ObstacleSet }
  claim (@second.bits & ~@first.bits) == 0

pub spec fn Need.hands_for(self, place: Place) -> Int {
  if @second.has(place) { 2 } else if @first.has(place) { 1 } else { 0 }
}

pub fn Need.two_for_each(count: Int) -> Need {
  require 0 <= count <= most_obstacles
  claim every place: Place {
    result.hands_for(place) == if place < count { 2 } else { 0 }
  }

  var set = ObstacleSet()
  for place in 0..count { set = set.plus(place) }
  Need { first: set, second: set }
}

pub fn Need.is_met(self) -> Bool {
  claim result == every place: Place { @hands_for(place) == 0 }

  @first.bits == 0
}

fn Need.total(self) -> Int { @first.bits.count_ones() + @second.bits.count_ones() }

// What's still wanted once someone has joined who handles these obstacles.
pub fn Need.after(self, handled: ObstacleSet) -> Need {
  claim every place: Place {
    result.hands_for(place) == max(0, @hands_for(place) - if handled.has(place) { 1 } else { 0 })
  }

  Need {
    first: ObstacleSet { bits: (@first.bits & ~handled.bits) | @second.bits },
    second: ObstacleSet { bits: @second.bits & ~handled.bits },
  }
}

// The sets of obstacles that one seat could be made to handle.
pub type Offers = List<ObstacleSet>

// The plain search, which tries everything.
pub spec fn is_meetable(need: Need, seats: [Offers]) -> Bool {
  if seats.is_empty() { return need.is_met() }
  any offer in seats[0] { is_meetable(need.after(offer), seats[1..]) }
}

// This is quickest if the obstacles that are hardest to handle have the first places.
pub fn can_meet(need: Need, seats: [Offers]) -> Bool {
  claim result == is_meetable(need, seats)

  // Blank seats offer the most, and all the same, so this leaves them together at the end.
  fewest_first = seats.sorted_by(offers => offers.size)
  proof order_is_ignored(need, fewest_first, seats)
  can_meet_in_order(need, fewest_first)
}

fn can_meet_in_order(need: Need, seats: [Offers]) -> Bool {
  claim result == is_meetable(need, seats)

  if are_alike(seats) { return can_meet_alike(need, seats) }

  // Counting rules out most dead ends long before the last seat.
  if seats.sum(offers => most_help(offers, need.first)) < need.total() {
    proof counting_is_safe(need, seats, need.first)
    return false
  }

  for offer in seats[0] {
    if can_meet_in_order(need.after(offer), seats[1..]) { return true }
  }

  false
}

fn are_alike(seats: [Offers]) -> Bool {
  every at in 1..seats.size { seats[at] == seats[0] }
}

fn can_meet_alike(need: Need, seats: [Offers]) -> Bool {
  proved require are_alike(seats)
  claim result == is_meetable(need, seats)

  offers = seats.first() else return need.is_met()
  if seats.size == 1 {
    return need.second.bits == 0 and offers.any(offer => offer.has_all(need.first))
  }

  // Someone has to handle the first obstacle that's wanted, and it may as well be the next seat.
  urgent = need.first.lowest()
  least_help = need.total() - (seats.size - 1) * most_help(offers, need.first)
  proof next_seat_will_do(need, seats, urgent)
  proof seats_that_are_alike_help_alike(need, seats, need.first)
  for at, offer in offers {
    invariant every i in 0..at {
      not (offers[i].has_all(urgent) and is_meetable(need.after(offers[i]), seats[1..]))
    }

    if not offer.has_all(urgent) or offer.count_shared(need.first) < least_help { continue }
    if can_meet_alike(need.after(offer), seats[1..]) { return true }
  }

  false
}

// The largest number of these obstacles that one seat could handle.
fn most_help(offers: Offers, wanted: ObstacleSet) -> Int {
  claim 0 <= result <= 16
  claim every offer in offers { offer.count_shared(wanted) <= result }

  var most = 0
  for offer in offers { most = max(most, offer.count_shared(wanted)) }
  most
}
