// The search at the heart of the page. It knows nothing of callings or skills: each seat offers a
// few sets of obstacles, and it looks for one set from each seat that together meet a need.
import ./guild { most_obstacles }

// The search knows an obstacle only by its place in a list.
pub type Place = Int where 0 <= it < most_obstacles

// One bit for each obstacle, since a click may cost a million steps of the search.
pub type ObstacleSet { bits: u16 = 0 }

pub fn ObstacleSet.has(self, place: Place) -> Bool { ((@bits >> place) & 1) == 1 }

pub fn ObstacleSet.plus(self, added: Place) -> ObstacleSet {
  claim every place: Place { result.has(place) == (@has(place) or place == added) }

  ObstacleSet { bits: @bits | (u16(1) << added) }
}

pub fn ObstacleSet.new() -> ObstacleSet {
  claim every place: Place { not result.has(place) }

  ObstacleSet {}
}

fn ObstacleSet.count_shared(self, other: ObstacleSet) -> Int { (@bits & other.bits).count_ones() }

// The hands that are still wanted. An obstacle wants one for each of the two sets that it's in.
pub type Need { first: ObstacleSet, second: ObstacleSet }
  claim (@second.bits & ~@first.bits) == 0

pub spec fn Need.hands_for(self, place: Place) -> Int {
  if @second.has(place) { 2 } else if @first.has(place) { 1 } else { 0 }
}

pub fn Need.two_for_each(count: Int) -> Need {
  require 0 <= count <= most_obstacles
  claim every place: Place {
    result.hands_for(place) == if place < count { 2 } else { 0 }
  }

  var set = ObstacleSet()
  for place in 0..count { set = set.plus(place) }
  Need { first: set, second: set }
}

pub fn Need.is_met(self) -> Bool {
  claim result == every place: Place { @hands_for(place) == 0 }

  @first.bits == 0
}

fn Need.total(self) -> Int { @first.bits.count_ones() + @second.bits.count_ones() }

// What's still wanted once someone has joined who handles these obstacles.
pub fn Need.after(self, handled: ObstacleSet) -> Need {
  claim every place: Place {
    result.hands_for(place) == max(0, @hands_for(place) - if handled.has(place) { 1 } else { 0 })
  }

  Need {
    first: ObstacleSet { bits: (@first.bits & ~handled.bits) | @second.bits },
    second: ObstacleSet { bits: @second.bits & ~handled.bits },
  }
}

// The sets of obstacles that one seat could be made to handle.
pub type Offers = List<ObstacleSet>

// The plain search, which tries everything.
pub spec fn is_meetable(need: Need, seats: [Offers]) -> Bool {
  if seats.is_empty() { return need.is_met() }
  any offer in seats[0] { is_meetable(need.after(offer), seats[1..]) }
}

pub fn can_meet(need: Need, seats: [Offers]) -> Bool {
  claim result == is_meetable(need, seats)

  if seats.is_empty() { return need.is_met() }

  // Counting rules out most dead ends long before the last seat.
  if seats.sum(offers => most_help(offers, need.first)) < need.total() {
    proof counting_is_safe(need, seats, need.first)
    return false
  }

  for offer in seats[0] {
    if can_meet(need.after(offer), seats[1..]) { return true }
  }

  false
}

// The largest number of these obstacles that one seat could handle.
fn most_help(offers: Offers, wanted: ObstacleSet) -> Int {
  claim 0 <= result <= 16
  claim every offer in offers { offer.count_shared(wanted) <= result }

  var most = 0
  for offer in offers { most = max(most, offer.count_shared(wanted)) }
  most
}

// A need can't be met by seats whose best offers add up to less than it.
proof fn counting_is_safe(need: Need, seats: [Offers], wanted: ObstacleSet) {
  require (need.first.bits & ~wanted.bits) == 0
  claim if is_meetable(need, seats) {
    need.total() <= seats.sum(offers => most_help(offers, wanted))
  }

  if seats.is_empty() { return }
  prove every offer in seats[0] {
    if is_meetable(need.after(offer), seats[1..]) {
      need.total() <= seats.sum(offers => most_help(offers, wanted))
    }
  } by {
    one_seat_helps_so_much(need, offer, wanted)
    counting_is_safe(need.after(offer), seats[1..], wanted)
  }
}

proof fn one_seat_helps_so_much(need: Need, offer: ObstacleSet, wanted: ObstacleSet) {
  require (need.first.bits & ~wanted.bits) == 0
  claim (need.after(offer).first.bits & ~wanted.bits) == 0
  claim need.total() <= need.after(offer).total() + offer.count_shared(wanted)
}
