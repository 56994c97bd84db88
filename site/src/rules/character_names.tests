import ../model/plain { names_for }

fn go_by(names: Texts) -> List<Text> { told_apart(names).map(name => name.plain) }

expect go_by(["Odo", "odo", "Odo (1)", "Al", "Meg"]) == ["Odo", "odo", "Odo (1)", "Al", "Meg"]

expect go_by(["Al", "Odo", "Al", "Meg", "Odo"]) == ["Al (1)", "Odo (2)", "Al (3)", "Meg", "Odo (5)"]

test "names are numbered as the model says, for every mix of these" {
  names = List.filled_by(5, _ => "{each("Al", "Al (1)", "Al (5)", "Al (1) (3)", "Meg")}")
  expect go_by(names) == names_for(names)
}
