// Who sits in each seat, and who is away. This is kept apart from the sheet, since neither opens
// or closes an option.
import json { Json }
import storage
import ./rules/character_names { Names, name_or_stock, told_apart }
import ./rules/party { Seat, party_size }
import ./wording

pub const stock_names: List<Text> = ["Wren", "Odo", "Isolde", "Bram", "Tamsin"]

data Member { name: Text = "", is_absent: Bool = false }
data Roster { members: List<Member> } where members.size == party_size
Roster is Json

// As with the sheet, what earlier versions saved in :local is used until it's first changed.
live saved_before = storage.slot("roster", Roster { members: List.filled(party_size, Member {}) })
live saved = storage.slot("roster", @saved_before.value, area: :unsent)

pub live is_unreadable =
  @saved.is_unreadable or (@saved.found is none and @saved_before.is_unreadable)

// What's in a character's name box. Everywhere else, the character goes by `names`.
pub fn name_box_text(seat: Seat) -> Text { @saved.value.members[seat].name }

pub live names: Names = told_apart(
  List.filled_by(party_size, seat => name_or_stock(name_box_text(seat), stock_names[seat]))
)

pub live absent = List
  .filled_by(party_size, seat => Seat(seat))
  .filter(seat => @saved.value.members[seat].is_absent)

pub fn rename(seat: Seat, name: Text) { @saved.change(it => it.members[seat].name = copy name) }

pub fn set_absent(seat: Seat, is_absent: Bool) {
  @saved.change(it => it.members[seat].is_absent = is_absent)
}

pub fn name_series(seats: [Seat]) -> Text {
  wording.series(seats.map(seat => @names[seat].drawn()), "and")
}
