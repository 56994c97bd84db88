// Who sits in each seat, and who is away. This is kept apart from the sheet, since neither opens
// or closes an option.
import ./rules/party { Seat, party_size }
import ./wording

pub const stock_names: List<Text> = ["Wren", "Odo", "Isolde", "Bram", "Tamsin"]

pub var typed_names: List<Text> = List.filled(party_size, "")
pub var absent: List<Seat> = []

pub live names = List.filled_by(party_size, seat => {
  typed = @typed_names[seat].trim()
  if typed.is_empty() { "{stock_names[seat]}" } else { "{typed}" }
})

pub fn rename(seat: Seat, name: Text) { @typed_names[seat] = name }

pub fn set_absent(seat: Seat, is_absent: Bool) {
  @absent.retain(other => other != seat)
  if is_absent { @absent.push(seat) }
}

pub fn name_series(seats: [Seat]) -> Text { wording.series(seats.map(seat => @names[seat]), "and") }
