expect isolated("Zoë (2)") == "Zoë (2)"
expect isolated("דנה") == "\u{2068}דנה\u{2069}"

test "nothing in a name ends its isolate early, outlasts it, or hides its first letter" {
  expect isolated("7{each("\u{2066}", "\u{2067}", "\u{2068}", "\u{2069}")}ב")
    == "\u{2068}7ב\u{2069}"
  expect isolated("א{each("\n", "\u{1c}", "\u{85}", "\u{2029}")}ב") == "\u{2068}א ב\u{2069}"
}
