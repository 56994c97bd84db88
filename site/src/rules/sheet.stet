// The registration sheet. Only the methods here can change it, and each says what it leaves alone.
import json { Json }
import ./completion { can_complete }
import ./filling { filled_in }
import ./guild { Obstacle }
import ./party {
  Character, Choice, Party, Seat, are_lawful, blank_party, is_completable, is_ready, keeps_all,
  party_size, with_choice, without_choice,
}
import ./proofs/lawful { completable_is_lawful }

// The obstacles are in the order that they were ticked.
pub type Sheet { pub readonly obstacles: List<Obstacle>, pub readonly party: Party }
  // allow(slow-guard): There are ten obstacles, so a longer list fails by its eleventh entry.
  claim every later in 0..@obstacles.size {
    every earlier in 0..later { @obstacles[earlier] != @obstacles[later] }
  }
  // An obstacle may have made the party impossible, but no character breaks the guild's rules.
  claim are_lawful(@party)
  // No other method loses a choice, not even one that's added later.
  claim every method except [choose, erase, erase_party] { keeps_all(@party, old @party) }
  // Nor does any other make a choice, or change an obstacle.
  claim every method except [choose, erase, erase_party, fill_blanks] {
    identical(@party, old @party)
  }
  claim every method except [set_obstacle] { identical(@obstacles, old @obstacles) }

pub Sheet is Json

pub fn Sheet.new() -> Sheet {
  Sheet { obstacles: [:door, :river, :language], party: blank_party() }
}

// An obstacle is always accepted, even one that makes the party impossible.
pub fn Sheet.set_obstacle(edit self, obstacle: Obstacle, is_ticked: Bool) {
  claim terminates
  claim never panics
  claim identical(@party, old @party)
  claim @obstacles.has(obstacle) == is_ticked
  claim every other: Obstacle {
    other == obstacle or @obstacles.has(other) == (old @obstacles).has(other)
  }

  if not is_ticked {
    @obstacles.retain(other => other != obstacle)
  } else if not @obstacles.has(obstacle) {
    @obstacles.push(obstacle)
  }
}

// A choice is made exactly when the party can be completed around it.
pub fn Sheet.choose(edit self, seat: Seat, choice: Choice) {
  claim terminates
  claim never panics except ["deep recursion"]
  spec tried = with_choice(old @party, seat, choice)
  claim identical(@party, if is_completable(tried, @obstacles) { tried } else { old @party })
  claim identical(@obstacles, old @obstacles)

  changed = with_choice(@party, seat, choice)
  proof completable_is_lawful(changed, @obstacles)
  if can_complete(changed, copy @obstacles) { @party = changed }
}

// A choice can always be taken back, and nothing else goes with it.
pub fn Sheet.erase(edit self, seat: Seat, choice: Choice) {
  claim terminates
  claim never panics
  claim identical(@obstacles, old @obstacles)
  claim every other in 0..party_size {
    other == seat or identical(@party[other], (old @party)[other])
  }

  claim every other: Choice {
    @party[seat].has(other) == ((old @party)[seat].has(other) and other != choice)
  }

  @party = without_choice(@party, seat, choice)
}

// The clerk only ever writes in the blanks.
pub fn Sheet.fill_blanks(edit self, seed: u32) {
  claim terminates
  claim never panics except ["deep recursion"]
  claim identical(@obstacles, old @obstacles) and keeps_all(@party, old @party)
  claim if is_completable(old @party, @obstacles) {
    is_ready(@party, @obstacles)
  } else {
    identical(@party, old @party)
  }

  if filled_in(@party, copy @obstacles, seed) is some(party) { @party = party }
}

pub fn Sheet.erase_party(edit self) {
  claim identical(@obstacles, old @obstacles) and identical(@party, blank_party())

  @party = blank_party()
}

// Saved text may have been edited by hand, so decoding tests the type's claims.
pub fn read_sheet(text: Str) -> Sheet? { json.try_decode<Sheet>(text) }

// Every sheet is read back as it was saved, even one whose party is impossible.
pub fn write_sheet(sheet: Sheet) -> Text {
  claim read_sheet(result) == sheet

  json.encode(sheet)
}
