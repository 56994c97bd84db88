// A name that may have been typed, in any alphabet. A Name can't go in a string or in markup as it
// is, so each use has to say which form it wants: `drawn` for whatever is seen, or else `plain`.

// `number` tells a character from a namesake.
pub type Name { text: Text, number: Int? = none }

pub fn Name.new(text: Str) -> Name {
  claim result.plain() == text and result.suffix() is none

  Name { text }
}

pub fn Name.numbered(text: Str, number: Int) -> Name { Name { text, number } }

// For the page, a tooltip or a toast. It reads in its own direction, and moves nothing around it.
pub fn Name.drawn(self) -> Text { @with_suffix(isolated(@text)) }

// For a screen reader's label, or to compare. If this is drawn, it can turn a line back to front.
pub fn Name.plain(self) -> Text { @with_suffix(@text) }

// The "(2)" of "Odo (2)".
pub fn Name.suffix(self) -> Text? { "({try @number})" }

fn Name.with_suffix(self, text: Str) -> Text {
  if @suffix() is some(suffix) { "{text} {suffix}" } else { text }
}

// Nothing before Hebrew is written from right to left, or changes the direction.
const start_of_hebrew: Char = '\u{590}'

// This uses Unicode's isolates and not <bdi>, since a tooltip or a toast takes only text.
fn isolated(name: Str) -> Text {
  if name.chars.all(c => c < start_of_hebrew) { return name }

  // A pasted name may have isolates of its own, or a paragraph's end, which would upset ours.
  var inside = ""
  for c in name.chars {
    match c {
      '\u{2066}'..='\u{2069}' => continue
      '\n' | '\r' | '\u{1c}'..='\u{1e}' | '\u{85}' | '\u{2029}' => inside.push(' ')
      else => inside.push_char(c)
    }
  }

  "\u{2068}{inside}\u{2069}"
}
