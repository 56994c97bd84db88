// The names that the characters go by.
import unicode
import ./name { Name }
import ./party { Seat, party_size }
import ./visible { has_something_visible }

pub type Names = List<Name> where it.size == party_size
pub type Texts = List<Text> where it.size == party_size

// What a character is called, given what's in its name box.
pub fn name_or_stock(typed: Str, stock: Str) -> Text {
  // Nobody is left nameless, and no name that can be seen is thrown away.
  claim if has_something_visible(stock) { has_something_visible(result) }
  claim if has_something_visible(unicode.trim(typed)) { result == unicode.trim(typed) }
  claim result == unicode.trim(typed) or result == stock

  name = unicode.trim(typed)
  if has_something_visible(name) { name } else { stock }
}

fn is_shared(names: Texts, seat: Seat) -> Bool {
  claim result == any other: Seat { other != seat and names[other] == names[seat] }

  names.count(name => name == names[seat]) > 1
}

// Namesakes get their columns' numbers. If that gives one of them someone else's name, everyone
// gets a number.
pub fn told_apart(names: Texts) -> Names {
  // No two characters ever go by the same name.
  claim every one: Seat {
    every other: Seat { one == other or result[one].plain != result[other].plain }
  }

  // A name only ever gains its own number, and names that all differ are left alone.
  claim every seat: Seat {
    result[seat].plain == "{names[seat]} ({seat + 1})"
      or (result[seat].plain == names[seat] and not is_shared(names, seat))
  }

  claim result.map(name => name.plain) == names or any seat: Seat { is_shared(names, seat) }

  tried: Names = List.filled_by(party_size, seat => if is_shared(names, seat) {
    numbered(names, seat)
  } else {
    Name(names[seat])
  })

  in_full: Texts = tried.map(name => name.plain)
  if every seat in 0..party_size { not is_shared(in_full, seat) } { return tried }
  List.filled_by(party_size, seat => numbered(names, seat))
}

fn numbered(names: Texts, seat: Seat) -> Name { Name.numbered(names[seat], seat + 1) }
