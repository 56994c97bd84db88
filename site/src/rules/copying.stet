// Where a copy of a character would go, and whether it can be made.
import ./guild { Obstacles }
import ./objections { Objection, objection_to }
import ./party { Character, Choice, Party, Seat, is_completable, party_size, with_character }

pub type CopyStatus =
  | nothing_to_copy
  | nobody_is_blank
  | open(to: Seat)
  | closed(to: Seat, Objection)

pub fn is_blank(character: Character) -> Bool {
  claim result == every choice: Choice { not character.has(choice) }

  // These name the boxes that could be ticked.
  prove if character.calling is some(calling) { character.has(:calling(calling)) }
  prove character.skills.is_empty() or character.has(:skill(character.skills[0]))
  character.calling is none and character.skills.is_empty()
}

pub fn first_blank(party: Party) -> Seat? {
  claim (result is none) == every character in party { not is_blank(character) }
  claim if result is some(seat) {
    is_blank(party[seat]) and every earlier in 0..seat { not is_blank(party[earlier]) }
  }

  Seat(try party.find_where(is_blank))
}

pub fn with_copy(party: Party, from: Seat, to: Seat) -> Party {
  claim identical(result[to], party[from])
  claim every other in 0..party_size { other == to or identical(result[other], party[other]) }

  with_character(party, to, party[from])
}

// A copy makes choices, so like an option it's open exactly when the party can be completed with
// it.
pub fn copy_status_of(party: Party, obstacles: Obstacles, from: Seat) -> CopyStatus {
  claim terminates
  claim never panics except ["deep recursion"]
  claim (result is :nothing_to_copy) == is_blank(party[from])
  claim (result is :nobody_is_blank) == (first_blank(party) is none)
  claim if result is :open(to) | :closed(to, _) {
    to == first_blank(party)
      and (result is :open(_)) == is_completable(with_copy(party, from, to), obstacles)
      and (result is :closed(_, :party_is_impossible)) == not is_completable(party, obstacles)
  }

  claim if result is :closed(to, objection) {
    objection.is_true_of(with_copy(party, from, to), party, obstacles)
  }

  if is_blank(party[from]) { return :nothing_to_copy }
  to = first_blank(party) else return :nobody_is_blank
  objection = objection_to(with_copy(party, from, to), party, obstacles) else return :open(to)
  :closed(to, objection)
}
