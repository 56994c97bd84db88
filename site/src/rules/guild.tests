test "every obstacle yields to exactly two skills" {
  obstacle = each(guild_obstacles)
  expect Skill.all.count(skill => skill.handles(obstacle)) == 2
}

test "every skill is taught by at least two callings" {
  skill = each(Skill.all)
  expect Calling.all.count(calling => calling.teaches(skill)) >= 2
}

test "every clash works both ways, and rules out a pair that some calling teaches" {
  clash = each(Clash.all)
  expect clash_between(clash.one, clash.other) == clash
  expect clash_between(clash.other, clash.one) == clash
  expect Calling.all.any(calling => calling.teaches(clash.one) and calling.teaches(clash.other))
}

expect clash_between(:lockpicking, :soft_tread) is none

// The page makes its ids from these.
expect Set.of(guild_obstacles.map(obstacle => obstacle.short_name().plain)).size == 10
