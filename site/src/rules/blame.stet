// Which obstacles to blame when a party can't be completed.
import ./completion { can_complete }
import ./guild { Obstacle, Obstacles }
import ./party { Party, is_completable }
import ./proofs/easing { fewer_obstacles_are_easier }

// These obstacles are ticked and can't be covered together, though without any one the rest can.
pub spec fn are_to_blame(blamed: [Obstacle], party: Party, obstacles: Obstacles) -> Bool {
  not is_completable(party, blamed) and every obstacle in blamed {
    obstacles.has(obstacle) and is_completable(party, blamed.filter(other => other != obstacle))
  }
}

// Some obstacles that this party can't cover together, pared down until none can be left out.
pub fn obstacles_to_blame(party: Party, obstacles: Obstacles) -> List<Obstacle> {
  claim every obstacle in result { obstacles.has(obstacle) }
  claim if not is_completable(party, obstacles) { not is_completable(party, result) }
  claim if is_completable(party, []) and not is_completable(party, obstacles) {
    not result.is_empty() and are_to_blame(result, party, obstacles)
  }

  // One obstacle makes the clearest reason, and paring alone might pass it over.
  if obstacles.first_where(obstacle => not can_complete(party, [obstacle])) is some(alone) {
    return [alone]
  }

  var blamed = obstacles.list()
  for at, obstacle in obstacles {
    invariant every tried in obstacles[..at] {
      if blamed.has(tried) {
        is_completable(party, blamed.filter(other => other != tried))
      }
    }

    fewer = blamed.filter(other => other != obstacle)
    prove every tried: Obstacle {
      if is_completable(party, blamed.filter(other => other != tried)) {
        is_completable(party, fewer.filter(other => other != tried))
      }
    } by {
      fewer_obstacles_are_easier(
        party,
        fewer.filter(other => other != tried),
        blamed.filter(other => other != tried),
      )
    }

    if not can_complete(party, fewer) { blamed = fewer }
  }

  blamed
}
