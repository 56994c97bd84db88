// Who sits in each seat, and who is away. This is kept apart from the sheet, since neither opens
// or closes an option.
import json { Json }
import storage
import ./direction { isolated }
import ./rules/names { Names, name_or_stock, number_of, told_apart }
import ./rules/party { Seat, party_size }
import ./wording

pub const stock_names: List<Text> = ["Wren", "Odo", "Isolde", "Bram", "Tamsin"]

data Member { name: Text = "", is_absent: Bool = false }
data Roster { members: List<Member> } where members.size == party_size
Roster is Json

// As with the sheet, what earlier versions saved in :local is used until it's first changed.
live saved_before = storage.slot("roster", Roster { members: List.filled(party_size, Member {}) })
live saved = storage.slot("roster", @saved_before.value, area: :unsent)

pub live is_unreadable =
  @saved.is_unreadable or (@saved.found is none and @saved_before.is_unreadable)

pub live typed_names: List<Text> = @saved.value.members.map(member => member.name)

live plain_names =
  List.filled_by(party_size, seat => name_or_stock(@typed_names[seat], stock_names[seat]))

// These are for a screen reader's labels.
pub live spoken_names = told_apart(@plain_names)

// These are the same names, for drawing. A number follows its name whichever way that reads.
pub live names: Names = List.filled_by(party_size, seat => {
  name = isolated(@plain_names[seat])
  if is_numbered(seat) { "{name} {number_of(seat)}" } else { name }
})

pub live absent = List
  .filled_by(party_size, seat => Seat(seat))
  .filter(seat => @saved.value.members[seat].is_absent)

pub fn rename(seat: Seat, name: Text) { @saved.change(it => it.members[seat].name = copy name) }

pub fn set_absent(seat: Seat, is_absent: Bool) {
  @saved.change(it => it.members[seat].is_absent = is_absent)
}

pub fn is_numbered(seat: Seat) -> Bool { @spoken_names[seat] != @plain_names[seat] }

pub fn name_series(seats: [Seat]) -> Text { wording.series(seats.map(seat => @names[seat]), "and") }
