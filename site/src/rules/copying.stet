// Where a copy of a character would go, and whether it can be made.
import ./blame { are_to_blame, obstacles_to_blame }
import ./completion { can_complete }
import ./guild { Obstacle, Obstacles }
import ./party { Character, Choice, Party, Seat, is_completable, party_size, with_character }
import ./proofs/lawful { completable_is_lawful, lawful_is_completable }

pub type CopyStatus =
  | nothing_to_copy
  | nobody_is_blank
  | open(to: Seat)
  | leaves_short(to: Seat, blamed: List<Obstacle>)
  | party_is_impossible(to: Seat)

pub fn is_blank(character: Character) -> Bool {
  claim result == every choice: Choice { not character.has(choice) }

  // These name the boxes that could be ticked.
  prove if character.calling is some(calling) { character.has(:calling(calling)) }
  prove character.skills.is_empty() or character.has(:skill(character.skills[0]))
  character.calling is none and character.skills.is_empty()
}

pub fn first_blank(party: Party) -> Seat? {
  claim (result is none) == every character in party { not is_blank(character) }
  claim if result is some(seat) {
    is_blank(party[seat]) and every earlier in 0..seat { not is_blank(party[earlier]) }
  }

  Seat(try party.find_where(is_blank))
}

pub fn with_copy(party: Party, from: Seat, to: Seat) -> Party {
  claim identical(result[to], party[from])
  claim every other in 0..party_size { other == to or identical(result[other], party[other]) }

  with_character(party, to, party[from])
}

// A copy makes choices, so like an option it's open exactly when the party can be completed with
// it.
pub fn copy_status_of(party: Party, obstacles: Obstacles, from: Seat) -> CopyStatus {
  claim terminates
  claim never panics except ["deep recursion"]
  claim (result is :nothing_to_copy) == is_blank(party[from])
  claim (result is :nobody_is_blank) == (first_blank(party) is none)
  claim if result is :open(to) | :leaves_short(to, _) | :party_is_impossible(to) {
    to == first_blank(party)
      and (result is :open(_)) == is_completable(with_copy(party, from, to), obstacles)
      and (result is :party_is_impossible(_)) == not is_completable(party, obstacles)
  }

  claim if result is :leaves_short(to, blamed) {
    not blamed.is_empty() and are_to_blame(blamed, with_copy(party, from, to), obstacles)
  }

  if is_blank(party[from]) { return :nothing_to_copy }
  to = first_blank(party) else return :nobody_is_blank
  changed = with_copy(party, from, to)
  if can_complete(changed, obstacles) { return :open(to) }
  if not can_complete(party, obstacles) { return :party_is_impossible(to) }

  // The copy is as lawful as its original, so some obstacle is at fault.
  proof completable_is_lawful(party, obstacles)
  proof lawful_is_completable(changed)
  :leaves_short(to, obstacles_to_blame(changed, obstacles))
}
