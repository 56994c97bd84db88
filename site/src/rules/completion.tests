import ./characters { ways_to_finish }
import ./guild { guild_obstacles }
import ./party { blank_party }
import ./samples { all_rounders, finished, own }

// Six callings have six pairs of skills each, six of those pairs clash, and a pair has two orders.
expect ways_to_finish(Character {}).size == 60

test "a blank party can be completed for the hardest night, and for an empty one" {
  expect can_complete(blank_party(), guild_obstacles)
  expect can_complete(blank_party(), [])
}

test "a finished party can be completed only if it's ready as it stands" {
  var party = all_rounders()
  expect can_complete(party, guild_obstacles)
  party[0] = finished(:latchwright, :ropework, :quillcraft)
  expect not can_complete(party, [:door])
  expect can_complete(party, [:river, :language])
}

test "one blank character can't be both of the hands that an obstacle needs" {
  var party = blank_party()
  for seat in 0..3 { party[seat] = Character { calling: :fen_pilot } }
  expect can_complete(party, [:door])
  party[3] = Character { calling: :fen_pilot }
  expect not can_complete(party, [:door])
}

test "obstacles that could each be covered may be too many together" {
  var party = blank_party()
  for seat in 0..3 { party[seat] = finished(:fen_pilot, :ropework, :wayfinding) }
  expect can_complete(party, [:door, :language])
  expect can_complete(party, [:language, :fever])

  // No calling teaches both a skill for the door and one for the fever.
  expect not can_complete(party, [:door, :fever])
}

test "a character that breaks the guild's rules can't be completed, even with no obstacles" {
  var party = blank_party()
  party[4] = Character { skills: [:lockpicking, :wallbreaking] }
  expect not can_complete(party, [])
}

test "any one of an own obstacle's skills handles it, and one character is still one hand" {
  expect can_complete(all_rounders(), [own("Toll bridge", [:quillcraft, :wayfinding])])
  expect not can_complete(all_rounders(), [own("Toll bridge", [:quillcraft])])
  expect not can_complete(all_rounders(), [own("Toll bridge", [:quillcraft, :lockpicking])])
}

test "the sixteenth obstacle counts as the first does" {
  // A party that covers the guild's ten and has two drovers has neither of these skills.
  wells = List.filled_by(5, at => own("Well {at}", [:grave_manners, :ropework]))
  expect can_complete(blank_party(), guild_obstacles + wells + [own("Last", [:droving, :ropework])])
  expect not can_complete(blank_party(), guild_obstacles + wells + [own("Last", [:droving])])
}
