// Advice for an impossible party. It's only advice: nothing here changes the sheet.
import ./completion { can_complete }
import ./guild { Obstacle }
import ./party { Choice, Party, Seat, blank_party, is_completable, party_size, with_choice }

pub data Entry { seat: Seat, choice: Choice }

// Obstacles that the party could manage together. Those that were ticked first are kept first.
fn obstacles_to_keep(party: Party, obstacles: [Obstacle]) -> List<Obstacle> {
  claim result.is_empty() or is_completable(party, result)

  var kept = List<Obstacle>()
  for obstacle in obstacles {
    more = kept + [obstacle]
    if can_complete(party, more) { kept = more }
  }

  kept
}

pub fn obstacles_to_untick(party: Party, obstacles: [Obstacle]) -> List<Obstacle> {
  kept = obstacles_to_keep(party, obstacles)
  obstacles.filter(obstacle => not kept.has(obstacle))
}

// Erasing all of these is enough, and erasing only some of them isn't. Which entries don't fit
// depends on where the copying starts, so this tries every start and takes the shortest list.
pub fn entries_to_erase(party: Party, obstacles: [Obstacle]) -> List<Entry> {
  var entries = List<Entry>()
  for seat in 0..party_size {
    for choice in party[seat].choices() { entries.push(Entry { seat, choice }) }
  }

  tries =
    List.filled_by(entries.size, start => misfits(entries[start..] + entries[..start], obstacles))
  shortest = tries.min_by(erased => erased.size) else return []
  entries.filter(entry => shortest.has(entry))
}

// Copies the entries to a blank sheet in order, and returns those that were closed by their turn.
fn misfits(entries: [Entry], obstacles: [Obstacle]) -> List<Entry> {
  var party: Party = blank_party(), left_out = List<Entry>()
  for entry in entries {
    fuller = with_choice(party, entry.seat, entry.choice)
    if can_complete(fuller, obstacles) { party = fuller } else { left_out.push(entry) }
  }

  left_out
}
