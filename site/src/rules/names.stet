// The names that the characters go by.
import ./party { Seat, party_size }

pub type Names = List<Text> where it.size == party_size

pub fn told_apart(names: Names) -> Names {
  // No two characters ever go by the same name.
  claim every one: Seat {
    every other: Seat { one == other or result[one] != result[other] }
  }

  names
}
