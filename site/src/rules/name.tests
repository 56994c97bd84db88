expect isolated("Zoë (2)") == "Zoë (2)"
expect isolated("דנה") == "\u{2068}דנה\u{2069}"

test "nothing in a name ends its isolate early, outlasts it, or hides its first letter" {
  expect isolated("7{each("\u{2066}", "\u{2067}", "\u{2068}", "\u{2069}")}ב")
    == "\u{2068}7ב\u{2069}"
  expect isolated("א{each("\n", "\u{1c}", "\u{85}", "\u{2029}")}ב") == "\u{2068}א ב\u{2069}"
}

test "a number follows its name, outside the isolate, and only the drawn form has one" {
  dana = Name.numbered("דנה", 2)
  expect dana.drawn() == "\u{2068}דנה\u{2069} (2)"
  expect dana.plain == "דנה (2)" and dana.suffix == "(2)"
}
