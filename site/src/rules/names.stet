// The names that the characters go by.
import unicode
import ./party { Seat, party_size }
import ./visible { has_something_visible }

pub type Names = List<Text> where it.size == party_size

// What a character is called, given what's in its name box.
pub fn name_or_stock(typed: Str, stock: Str) -> Text {
  // Nobody is left nameless, and no name that can be seen is thrown away.
  claim if has_something_visible(stock) { has_something_visible(result) }
  claim if has_something_visible(unicode.trim(typed)) { result == unicode.trim(typed) }
  claim result == unicode.trim(typed) or result == stock

  name = unicode.trim(typed)
  if has_something_visible(name) { name } else { stock }
}

pub fn number_of(seat: Seat) -> Text { "({seat + 1})" }

fn numbered(names: Names, seat: Seat) -> Text { "{names[seat]} {number_of(seat)}" }

fn is_shared(names: Names, seat: Seat) -> Bool {
  claim result == any other: Seat { other != seat and names[other] == names[seat] }

  names.count(name => name == names[seat]) > 1
}

// Namesakes get their columns' numbers. If that gives one of them someone else's name, everyone
// gets a number.
pub fn told_apart(names: Names) -> Names {
  // No two characters ever go by the same name.
  claim every one: Seat {
    every other: Seat { one == other or result[one] != result[other] }
  }

  // A name only ever gains its own number, and names that all differ are left alone.
  claim every seat: Seat {
    result[seat] == "{names[seat]} ({seat + 1})"
      or (result[seat] == names[seat] and not is_shared(names, seat))
  }

  claim result == names or any seat: Seat { is_shared(names, seat) }

  tried: Names = List.filled_by(party_size, seat => if is_shared(names, seat) {
    numbered(names, seat)
  } else {
    names[seat]
  })

  if every seat in 0..party_size { not is_shared(tried, seat) } { return tried }
  List.filled_by(party_size, seat => numbered(names, seat))
}
