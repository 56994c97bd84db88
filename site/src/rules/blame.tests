import ./party { Choice, Seat }
import ./samples { all_obstacles_but, party_after }

test "no blamed obstacle is a bystander" (presses: [(Seat, Choice); 16], left_out: [Obstacle; 3]) {
  party = party_after(presses)
  blamed = obstacles_to_blame(party, all_obstacles_but(left_out))
  for spared in blamed {
    expect can_complete(party, blamed.filter(obstacle => obstacle != spared))
  }
}
