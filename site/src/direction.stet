// Keeps a typed name from changing the order of the line that it's drawn in. This uses Unicode's
// isolates and not <bdi>, since a tooltip or a toast takes only text.

// Nothing before Hebrew is written from right to left, or changes the direction.
const start_of_hebrew: Char = '\u{590}'

// The name as it's drawn: it reads in its own direction, and moves nothing around it.
pub fn isolated(name: Str) -> Text {
  if name.chars.all(c => c < start_of_hebrew) { return name }

  // A pasted name may have isolates of its own, or a paragraph's end, which would upset ours.
  var inside = ""
  for c in name.chars {
    match c {
      '\u{2066}'..='\u{2069}' => continue
      '\n' | '\r' | '\u{1c}'..='\u{1e}' | '\u{85}' | '\u{2029}' => inside.push(' ')
      else => inside.push_char(c)
    }
  }

  "\u{2068}{inside}\u{2069}"
}
