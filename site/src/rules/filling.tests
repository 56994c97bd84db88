import ./guild { guild_obstacles }
import ./party { blank_party }

test "on an easy night, everyone gets a different calling and something to do" {
  tonight: List<Obstacle> = [:door, :river, :language]
  party = filled_in(blank_party(), tonight, u32(each(0..20))) else panic("not filled")
  expect Set.of(party.map(character => character.calling)).size == 5
  expect party.all(character => tonight.any(obstacle => character.handles(obstacle)))
}

test "different seeds give different parties" {
  parties = List.filled_by(10, seed => filled_in(blank_party(), guild_obstacles, u32(seed)))
  expect Set.of(parties).size >= 8
}
