// Every character that Unicode gives this property.
fn characters_with(property: Str) -> Text {
  ranges = unicode.property_ranges(property) else panic("no such property")
  var text = ""
  for range in ranges.chunks(2) {
    for code in range[0]..=range[1] { text.push_char(Char(u32(code))) }
  }

  text
}

test "no spaces, controls or ignorable characters are visible, and they hide nothing that is" {
  unseen = characters_with(each("White_Space", "Cc", "Default_Ignorable_Code_Point"))
  expect not has_something_visible(unseen)
  expect has_something_visible("{unseen}{each("a", ".", "ד", "語", "👩", "\u{301}")}{unseen}")
}

expect not has_something_visible("")

// This is the rule's limit, which README.md gives.
expect has_something_visible("\u{2800}")
