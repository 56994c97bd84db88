import ../model/plain { names_for }

expect told_apart(["Odo", "odo", "Odo (1)", "Al", "Meg"]) == ["Odo", "odo", "Odo (1)", "Al", "Meg"]

expect told_apart(["Al", "Odo", "Al", "Meg", "Odo"])
  == ["Al (1)", "Odo (2)", "Al (3)", "Meg", "Odo (5)"]

test "names are numbered as the model says, for every mix of these" {
  names = List.filled_by(5, _ => "{each("Al", "Al (1)", "Al (5)", "Al (1) (3)", "Meg")}")
  expect told_apart(names) == names_for(names)
}
