import ./party { Character }
import ./samples { all_obstacles_but, finished, party_after }

fn after_unticking(party: Party, entries: [Entry]) -> Party {
  var left = party
  for entry in entries { left[entry.seat] = left[entry.seat].without(entry.choice) }

  left
}

test "of two obstacles that don't fit together, the later one is the one to untick" {
  var party = blank_party()
  for seat in 0..3 { party[seat] = finished(:fen_pilot, :ropework, :wayfinding) }
  expect obstacles_to_untick(party, [:door, :fever, :river]) == [:fever]
  expect obstacles_to_untick(party, [:fever, :door, :river]) == [:door]
}

test "the entries to untick are enough, and each is needed" (
  presses: [(Seat, Choice); 16],
  left_out: [Obstacle; 3],
) {
  set_time_limit(120s)
  party = party_after(presses)
  obstacles = all_obstacles_but(left_out)
  entries = entries_to_untick(party, obstacles)
  expect can_complete(after_unticking(party, entries), obstacles)
  for spared in entries {
    expect not can_complete(
      after_unticking(party, entries.filter(entry => entry != spared)),
      obstacles,
    )
  }
}

test "the obstacles to untick are enough, and each is needed" (
  presses: [(Seat, Choice); 16],
  left_out: [Obstacle; 3],
) {
  party = party_after(presses)
  obstacles = all_obstacles_but(left_out)
  unticked = obstacles_to_untick(party, obstacles)
  rest = obstacles.filter(obstacle => not unticked.has(obstacle))
  expect can_complete(party, rest)
  for spared in unticked { expect not can_complete(party, rest + [spared]) }
}
