// Fills in whatever has been left blank.
import random
import ./characters { ways_to_finish }
import ./completion { can_complete }
import ./guild { Obstacle, Obstacles, Skill }
import ./party {
  Character, Party, Seat, count_hands, is_completable, is_ready, keeps_all, party_size,
  with_character,
}

pub fn filled_in(drafts: Party, obstacles: Obstacles, seed: u32) -> Party? {
  claim (result is none) == not is_completable(drafts, obstacles)
  claim if result is some(party) { keeps_all(party, drafts) and is_ready(party, obstacles) }

  if not can_complete(drafts, obstacles) { return none }
  var party: Party = drafts, dice = random.new(seed)
  for seat in 0..party_size {
    // Each character leaves the party completable, so this never has to go back.
    invariant is_completable(party, obstacles)

    ways = workable_ways(party, obstacles, seat)
    at = least_dull(ways, party, obstacles, dice.below(ways.size))
    party = with_character(party, seat, ways[at])
  }

  proof finished_party_is_ready(party, obstacles)
  party
}

// The ways to finish one character that leave the others a way to finish too.
fn workable_ways(party: Party, obstacles: Obstacles, seat: Seat) -> List<Character> {
  claim every way in result {
    way.finishes(party[seat]) and is_completable(with_character(party, seat, way), obstacles)
  }

  claim if is_completable(party, obstacles) { not result.is_empty() }

  ways = ways_to_finish(party[seat])
  prove every full: List<Character> {
    if keeps_all(full, party) and is_ready(full, obstacles) {
      any way in ways { is_completable(with_character(party, seat, way), obstacles) }
    }
  }

  ways.filter(way => can_complete(with_character(party, seat, way), obstacles))
}

// The position of the least dull way. A tie goes to the first one from `start` on, going round.
fn least_dull(ways: [Character], party: Party, obstacles: Obstacles, start: Int) -> Int {
  positions = List.filled_by(ways.size, step => (start + step) % ways.size)
  positions.min_by(at => dullness(ways[at], party, obstacles)) else panic("there's no way")
}

// It's worst to have nothing to do tonight, and next worst to repeat a calling. Meeting needs
// early leaves the last characters free to be different.
fn dullness(way: Character, party: Party, obstacles: Obstacles) -> (Bool, Int, Int, Int) {
  is_idle = not obstacles.any(obstacle => way.handles(obstacle))
  same_callings = party.count(other => other.calling == way.calling)
  needs_met =
    obstacles.count(obstacle => way.handles(obstacle) and count_hands(party, obstacle) < 2)
  same_skills = party.sum(other => other.skills.count(skill => way.skills.has(skill)))
  (is_idle, same_callings, -needs_met, same_skills)
}

proof fn finished_party_is_ready(party: Party, obstacles: Obstacles) {
  require is_completable(party, obstacles) and every character in party { character.is_finished() }
  claim is_ready(party, obstacles)

  prove every full: List<Character> {
    if keeps_all(full, party) and is_ready(full, obstacles) { is_ready(party, obstacles) }
  } by {
    prove every seat in 0..party_size {
      every obstacle: Obstacle {
        full[seat].handles(obstacle) == party[seat].handles(obstacle)
      }
    } by {
      finished_stays_the_same(full[seat], party[seat])
    }
  }
}

proof fn finished_stays_the_same(way: Character, draft: Character) {
  require draft.is_finished() and way.finishes(draft)
  claim every obstacle: Obstacle { way.handles(obstacle) == draft.handles(obstacle) }

  // Both have two skills, so there's no room for another.
  prove every skill: Skill { way.skills.has(skill) == draft.skills.has(skill) }
}
