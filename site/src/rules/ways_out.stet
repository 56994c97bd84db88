// Advice for an impossible party. It's only advice: nothing here changes the sheet.
import ./completion { can_complete, can_cover }
import ./guild { Obstacle, Obstacles }
import ./party {
  Character, Choice, Party, Seat, are_lawful, blank_party, count_hands, is_completable,
  is_coverable, is_ready, keeps_all, party_size, with_choice,
}
import ./proofs/easing { any_party_completes_a_blank_one, fewer_obstacles_are_easier }
import ./proofs/lawful { lawful_is_completable }

part proofs/ways_out

pub data Entry { seat: Seat, choice: Choice }

pub spec fn Entry.is_on(self, party: Party) -> Bool { party[@seat].has(@choice) }

// Obstacles that the party could manage together. Those that were ticked first are kept first.
fn obstacles_to_keep(party: Party, obstacles: Obstacles) -> List<Obstacle> {
  claim result.is_empty() or is_completable(party, result)
  claim every obstacle in result { obstacles.has(obstacle) }

  // No party that covers these covers any of the others too.
  claim every full: List<Character> {
    if keeps_all(full, party) and is_ready(full, result) {
      every obstacle in obstacles { result.has(obstacle) or count_hands(full, obstacle) < 2 }
    }
  }

  var kept = List<Obstacle>()
  for obstacle in obstacles {
    more = kept + [obstacle]
    if can_complete(party, more) { kept = more }
  }

  kept
}

// Unticking all of these is enough, and unticking only some of them isn't.
pub fn obstacles_to_untick(party: Party, obstacles: Obstacles) -> List<Obstacle> {
  claim terminates
  claim never panics except ["deep recursion"]
  claim every obstacle in result { obstacles.has(obstacle) }
  claim every left: List<Obstacle> {
    if are_lawful(party)
        and every it: Obstacle { result.has(it) or left.has(it) == obstacles.has(it) } {
      is_completable(party, left) == every it in result { not left.has(it) }
    }
  }

  proof lawful_is_completable(party)
  kept = obstacles_to_keep(party, obstacles)
  prove every left: List<Obstacle> {
    if are_lawful(party) and every it in left { kept.has(it) } { is_completable(party, left) }
  } by {
    fewer_obstacles_are_easier(party, left, kept)  // This is why dropping them all is enough.
  }

  prove every left: List<Obstacle> {
    if is_completable(party, left) and every it in kept { left.has(it) } {
      every it in obstacles { kept.has(it) or not left.has(it) }
    }
  }

  obstacles.filter(obstacle => not kept.has(obstacle))
}

// Unticking all of these is enough, and unticking only some of them isn't. Which entries don't fit
// depends on which is ticked first, so this tries every start and takes the shortest list.
pub fn entries_to_untick(party: Party, obstacles: Obstacles) -> List<Entry> {
  claim terminates
  claim never panics except ["deep recursion"]
  claim every entry in result { entry.is_on(party) }
  claim every left: Party {
    if is_coverable(obstacles)
        and every entry: Entry { result.has(entry) or entry.is_on(left) == entry.is_on(party) } {
      is_completable(left, obstacles) == every entry in result { not entry.is_on(left) }
    }
  }

  // Nobody is sent to untick choices for nothing.
  claim is_coverable(obstacles) or result.is_empty()

  if not can_cover(obstacles) { return [] }
  entries = entries_of(party)
  proof any_party_completes_a_blank_one(obstacles)
  proof keeping_is_having(blank_party(), party)
  tries =
    List.filled_by(entries.size, start => misfits(entries[start..] + entries[..start], obstacles))
  shortest = tries.min_by(unticked => unticked.size) else return []
  prove every start in 0..entries.size {
    every entry: Entry {
      (entries[start..] + entries[..start]).has(entry) == entries.has(entry)
    }
  }

  entries.filter(entry => shortest.has(entry))
}

fn entries_of(party: Party) -> List<Entry> {
  claim every entry: Entry { result.has(entry) == entry.is_on(party) }

  var entries = List<Entry>()
  for seat in 0..party_size {
    invariant every entry: Entry {
      entries.has(entry) == (entry.seat < seat and entry.is_on(party))
    }

    entries.append(party[seat].choices().map(choice => Entry { seat, choice }))
  }

  entries
}

// Ticks the entries in order on a blank party, and returns those that were closed by their turn.
fn misfits(entries: [Entry], obstacles: Obstacles) -> List<Entry> {
  proved require is_completable(blank_party(), obstacles)
  proved require any whole: Party {
    every entry in entries { entry.is_on(whole) }
  }

  claim every entry in result { entries.has(entry) }
  claim every left: Party {
    if every entry: Entry { result.has(entry) or entry.is_on(left) == entries.has(entry) } {
      is_completable(left, obstacles) == every entry in result { not entry.is_on(left) }
    }
  }

  var party: Party = blank_party(), left_out = List<Entry>()
  for at, entry in entries {
    // This party only gains choices, so an entry that was closed by its turn stays closed.
    invariant is_completable(party, obstacles) and shuts_out(party, left_out, obstacles)
    invariant every it: Entry {
      entries[..at].has(it) == (it.is_on(party) or left_out.has(it))
    }

    fuller = with_choice(party, entry.seat, entry.choice)

    // The entries are from one party, so no calling is replaced.
    prove every it: Entry { it.is_on(fuller) == (it == entry or it.is_on(party)) }
    proof one_more_entry(party, fuller, entry)
    if can_complete(fuller, obstacles) { party = fuller } else { left_out.push(entry) }
  }

  prove every left: Party {
    if every it: Entry { left_out.has(it) or it.is_on(left) == entries.has(it) } {
      is_completable(left, obstacles) == every it in left_out { not it.is_on(left) }
    }
  } by {
    all_have_to_go(party, left_out, left, obstacles)
  }

  left_out
}
