import ./party { blank_party }
import ./samples { all_rounders, finished }

test "a copy goes to the first blank character, on either side of the original" {
  var party = blank_party()
  expect copy_status_of(party, [], 3) == :nothing_to_copy
  party[3] = Character { skills: [:ropework] }
  expect copy_status_of(party, [], 3) == :open(0)
  party[0] = Character { calling: :fen_pilot }
  party[1] = Character { skills: [:droving] }
  expect copy_status_of(party, [], 0) == :open(2)
}

expect copy_status_of(all_rounders(), [], each(0..5)) == :nobody_is_blank

test "the last two who could open the door aren't given to a copy that can't" {
  var party = blank_party()
  for seat in 0..3 { party[seat] = Character { calling: :hedge_doctor } }
  expect copy_status_of(party, [:river, :door], 1) == :closed(3, :leaves_short([:door]))
  expect copy_status_of(party, [:river], 1) == :open(3)
}

test "a copy is closed when its choices would each fit alone, but not together" {
  var party = blank_party()
  for seat in 0..3 { party[seat] = finished(:roofrunner, :ropework, :wayfinding) }
  expect copy_status_of(party, [:door], 0) == :closed(3, :leaves_short([:door]))
}

test "no copy is open in an impossible party" {
  var party = blank_party()
  for seat in 0..4 { party[seat] = Character { calling: :fen_pilot } }
  expect copy_status_of(party, [:door], 0) == :closed(4, :party_is_impossible)
  expect copy_status_of(party, [:door], 4) == :nothing_to_copy
}
