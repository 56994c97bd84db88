// Why a change that keeps the guild's rules may still be closed, for the sake of the whole party.
// An option and a copy are both judged here.
import ./blame { are_to_blame, obstacles_to_blame }
import ./completion { can_complete }
import ./guild { Obstacle, Obstacles }
import ./party { Party, are_lawful, is_completable }
import ./proofs/lawful { completable_is_lawful, lawful_is_completable }

pub type Objection = leaves_short(blamed: List<Obstacle>) | party_is_impossible

// What each objection asserts.
pub spec fn Objection.is_true_of(self, changed: Party, party: Party, obstacles: Obstacles) -> Bool {
  match self {
    :leaves_short(blamed) => is_completable(party, obstacles)
      and not blamed.is_empty()
      and are_to_blame(blamed, changed, obstacles)
    :party_is_impossible => not is_completable(party, obstacles)
  }
}

pub fn objection_to(changed: Party, party: Party, obstacles: Obstacles) -> Objection? {
  proved require if are_lawful(party) { are_lawful(changed) }
  claim (result is none) == is_completable(changed, obstacles)
  claim if result is some(objection) { objection.is_true_of(changed, party, obstacles) }

  if can_complete(changed, obstacles) { return none }
  if not can_complete(party, obstacles) { return :party_is_impossible }

  // No rule is broken, so some obstacle is at fault.
  proof completable_is_lawful(party, obstacles)
  proof lawful_is_completable(changed)
  :leaves_short(obstacles_to_blame(changed, obstacles))
}
