// Who sits in each seat. This is kept apart from the sheet, since no rule depends on it.
import ./rules/party { Seat, party_size }
import ./wording

pub const stock_names: List<Text> = ["Wren", "Odo", "Isolde", "Bram", "Tamsin"]

pub var typed_names: List<Text> = List.filled(party_size, "")

pub live names = List.filled_by(party_size, seat => {
  typed = @typed_names[seat].trim()
  if typed.is_empty() { "{stock_names[seat]}" } else { "{typed}" }
})

pub fn rename(seat: Seat, name: Text) { @typed_names[seat] = name }

pub fn name_series(seats: [Seat]) -> Text { wording.series(seats.map(seat => @names[seat]), "and") }
