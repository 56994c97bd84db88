// Why a search over sets of obstacles answers a question about parties.
part of completion

spec fn stands_for(offer: ObstacleSet, character: Character, obstacles: Obstacles) -> Bool {
  every place, obstacle in obstacles { offer.has(place) == character.handles(obstacle) }
}

proof fn two_skills_stand_for_a_character(by_skill: [ObstacleSet], obstacles: Obstacles) {
  require by_skill.size == Skill.all.size
  require every skill: Skill {
    every place, it in obstacles { by_skill[Int(skill)].has(place) == skill.handles(it) }
  }

  claim every way: Character {
    if way.is_finished() { stands_for(handled_with(way, by_skill), way, obstacles) }
  }
}

// Each offer stands for a way to finish the draft, and each such way has an offer.
spec fn are_offers_of(offers: [ObstacleSet], draft: Character, obstacles: Obstacles) -> Bool {
  are_all_real = every offer in offers {
    any way: Character { way.finishes(draft) and stands_for(offer, way, obstacles) }
  }

  is_none_missing = every way: Character {
    if way.finishes(draft) {
      any offer in offers { stands_for(offer, way, obstacles) }
    }
  }

  are_all_real and is_none_missing
}

spec fn are_seats_of(seats: [Offers], drafts: [Character], obstacles: Obstacles) -> Bool {
  seats.size == drafts.size
    and every i in 0..seats.size { are_offers_of(seats[i], drafts[i], obstacles) }
}

spec fn is_only_for(need: Need, obstacles: Obstacles) -> Bool {
  every place: Place { place < obstacles.size or need.hands_for(place) == 0 }
}

spec fn is_answer(
  party: [Character],
  drafts: [Character],
  obstacles: Obstacles,
  need: Need,
) -> Bool {
  party.size == drafts.size
    and (every i in 0..party.size { party[i].finishes(drafts[i]) })
    and every place, obstacle in obstacles {
      party.count(character => character.handles(obstacle)) >= need.hands_for(place)
    }
}

// If there's a party, the search succeeds.
proof fn misses_nothing(
  party: [Character],
  drafts: [Character],
  obstacles: Obstacles,
  seats: [Offers],
  need: Need,
) {
  require are_seats_of(seats, drafts, obstacles) and is_only_for(need, obstacles)
  require is_answer(party, drafts, obstacles, need)
  claim is_meetable(need, seats)

  if seats.is_empty() { return }
  if seats[0].first_where(offer => stands_for(offer, party[0], obstacles)) is some(offer) {
    misses_nothing(party[1..], drafts[1..], obstacles, seats[1..], need.after(offer))
  }
}

// If the search succeeds, there's a party.
proof fn invents_nothing(drafts: [Character], obstacles: Obstacles, seats: [Offers], need: Need) {
  require are_seats_of(seats, drafts, obstacles) and is_only_for(need, obstacles)
  require is_meetable(need, seats) and drafts.size <= party_size
  claim any party: List<Character> { is_answer(party, drafts, obstacles, need) }

  if seats.is_empty() { return }

  offer = seats[0].first_where(offer => is_meetable(need.after(offer), seats[1..])) else return
  invents_nothing(drafts[1..], obstacles, seats[1..], need.after(offer))
  prove every first: Character {
    every rest: List<Character> {
      if first.finishes(drafts[0])
          and stands_for(offer, first, obstacles)
          and is_answer(rest, drafts[1..], obstacles, need.after(offer)) {
        any party: List<Character> { is_answer(party, drafts, obstacles, need) }
      }
    }
  } by {
    has_answer([first] + rest, drafts, obstacles, need)
  }
}

// This points the prover at the party that satisfies an `any`.
proof fn has_answer(found: [Character], drafts: [Character], obstacles: Obstacles, need: Need) {
  require is_answer(found, drafts, obstacles, need) and drafts.size <= party_size
  claim any party: List<Character> { is_answer(party, drafts, obstacles, need) }
}

proof fn search_is_exact(drafts: [Character], obstacles: Obstacles, seats: [Offers], need: Need) {
  require are_seats_of(seats, drafts, obstacles) and drafts.size <= party_size
  require every place: Place {
    need.hands_for(place) == if place < obstacles.size { 2 } else { 0 }
  }

  claim is_meetable(need, seats) == is_completable(drafts, obstacles)

  prove every party: List<Character> {
    is_answer(party, drafts, obstacles, need)
      == (keeps_all(party, drafts) and is_ready(party, obstacles))
  }

  if is_meetable(need, seats) { invents_nothing(drafts, obstacles, seats, need) }
  prove every party: List<Character> {
    if is_answer(party, drafts, obstacles, need) { is_meetable(need, seats) }
  } by {
    misses_nothing(party, drafts, obstacles, seats, need)
  }
}
