// What it takes for some text to count as a name.
import unicode

pub fn has_something_visible(text: Str) -> Bool { text.chars.any(c => not is_invisible(c)) }

fn is_invisible(c: Char) -> Bool {
  is_control = c is '\u{0}'..='\u{1f}' | '\u{7f}'..='\u{9f}'
  is_control or c.is_space() or unicode.is_default_ignorable(c)
}
