import ./guild { guild_obstacles }
import ./samples { all_rounders, finished }

test "a finished character has a calling and two skills that go with it and with each other" {
  expect finished(:latchwright, :lockpicking, :ropework).is_finished()
  expect not finished(:latchwright, :lockpicking, :droving).is_finished()
  expect not finished(:latchwright, :droving, :lockpicking).is_finished()
  expect not finished(:latchwright, :lockpicking, :wallbreaking).is_finished()
  expect not Character { calling: :latchwright, skills: [:lockpicking] }.is_finished()
  expect not Character { skills: [:lockpicking, :ropework] }.is_finished()
}

test "a character keeps a draft whose choices it has, in any order" {
  character = finished(:latchwright, :lockpicking, :ropework)
  expect character.keeps(Character {})
  expect character.keeps(finished(:latchwright, :ropework, :lockpicking))
  expect not character.keeps(Character { calling: :roofrunner })
  expect not character.keeps(Character { skills: [:ropework, :quillcraft] })
}

test "two skills for an obstacle in one pair of hands count once" {
  var party = all_rounders()
  expect is_ready(party, guild_obstacles)
  party[1] = finished(:latchwright, :wallbreaking, :quillcraft)
  party[4] = finished(:fen_pilot, :ropework, :wayfinding)
  expect count_hands(party, :cliff) == 1
  expect not is_ready(party, [:door, :cliff])
  expect is_ready(party, [:door])
}

expect not is_ready(blank_party(), [])
expect not are_different([:lockpicking, :lockpicking])
