// Whether a party that's partly filled in can still be made ready.
import ./characters { ways_to_finish }
import ./cover { Need, ObstacleSet, Offers, Place, can_meet, is_meetable }
import ./guild { Obstacle, Obstacles, Skill, most_obstacles }
import ./party {
  Character, Party, blank_party, party_size, is_completable, is_coverable, is_ready, keeps_all,
}
import ./proofs/easing { any_party_completes_a_blank_one }

part proofs/completion

pub fn can_complete(drafts: Party, obstacles: Obstacles) -> Bool {
  claim terminates
  claim never panics except ["deep recursion"]
  claim result == is_completable(drafts, obstacles)

  need = Need.two_for_each(obstacles.size)
  seats = drafts.map(draft => offers_of(draft, obstacles))
  proof search_is_exact(drafts, obstacles, seats, need)
  can_meet(need, seats)
}

// Whether any party at all could be made ready.
pub fn can_cover(obstacles: Obstacles) -> Bool {
  claim result == is_coverable(obstacles)

  proof any_party_completes_a_blank_one(obstacles)
  can_complete(blank_party(), obstacles)
}

// Many ways to finish a draft are alike for tonight's obstacles, and the search needs only one.
fn offers_of(draft: Character, obstacles: Obstacles) -> Offers {
  claim are_offers_of(result, draft, obstacles)

  ways = ways_to_finish(draft)
  var offers: Offers = []
  for at, character in ways {
    invariant every i in 0..at {
      any offer in offers { stands_for(offer, ways[i], obstacles) }
    }

    offer = handled_by(character, obstacles)
    if not offers.has(offer) { offers.push(offer) }
  }

  offers
}

fn handled_by(character: Character, obstacles: Obstacles) -> ObstacleSet {
  claim stands_for(result, character, obstacles)

  var set = ObstacleSet()
  for place, obstacle in obstacles {
    if character.handles(obstacle) { set = set.plus(place) }
  }

  set
}
