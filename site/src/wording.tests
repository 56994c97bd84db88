expect series([], "or") == ""
expect series(["a"], "or") == "a"
expect series(["a", "b"], "or") == "a or b"
expect series(["a", "b", "c"], "and") == "a, b and c"

test "a reason with several obstacles stays short, and its explanation names them all" {
  rope = Choice.skill(:ropework)
  expect short_reason(:leaves_short([:door, :fever]), rope) == "Leaves door or fever short"
  three = Reason.leaves_short([:door, :fever, :ghost])
  expect short_reason(three, rope) == "Leaves 1 of 3 obstacles short"
  expect full_reason(three, rope, "Odo").starts_with(
    "With Ropework for Odo, the sealed door, the marsh fever or the restless ghost would have"
  )
}
