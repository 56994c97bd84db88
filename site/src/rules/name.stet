// A name that may have been typed, in any alphabet. A Name can't go in a string or in markup as it
// is, so each use has to say which form it wants: `drawn` for whatever is seen, or else `plain`.

pub type Name {
  // For a screen reader's label, or to compare. If this is drawn, it can turn a line back to front.
  pub readonly plain: Text,

  // A namesake's name is in two parts, such as "Odo" and "(2)".
  stem: Text,
  pub readonly suffix: Text? = none,
}

pub fn Name.new(text: Str) -> Name {
  claim result.plain == text

  Name { plain: text, stem: text }
}

pub fn Name.numbered(stem: Str, number: Int) -> Name {
  suffix = "({number})"
  Name { plain: "{stem} {suffix}", stem, suffix }
}

// For the page, a tooltip or a toast. It reads in its own direction, and moves nothing around it.
pub fn Name.drawn(self) -> Text {
  if @suffix is some(suffix) { "{isolated(@stem)} {suffix}" } else { isolated(@stem) }
}

// Nothing before Hebrew is written from right to left, or changes the direction.
const start_of_hebrew: Char = '\u{590}'

// This uses Unicode's isolates and not <bdi>, since a tooltip or a toast takes only text.
fn isolated(name: Str) -> Text {
  if name.chars.all(c => c < start_of_hebrew) { return name }

  // A pasted name may have isolates of its own, or a paragraph's end, which would upset ours.
  var inside = ""
  for c in name.chars {
    match c {
      '\u{2066}'..='\u{2069}' => continue
      '\n' | '\r' | '\u{1c}'..='\u{1e}' | '\u{85}' | '\u{2029}' => inside.push(' ')
      else => inside.push_char(c)
    }
  }

  "\u{2068}{inside}\u{2069}"
}
