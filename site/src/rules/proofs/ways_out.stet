// Why the entries that didn't fit, when ticked again on a blank party, are the ones to untick.
part of ways_out

// No way to complete this party has any of these entries.
spec fn shuts_out(party: Party, entries: [Entry], obstacles: [Obstacle]) -> Bool {
  every full: List<Character> {
    if keeps_all(full, party) and is_ready(full, obstacles) {
      every entry in entries { not full[entry.seat].has(entry.choice) }
    }
  }
}

proof fn keeping_is_having(more: Party, fewer: Party) {
  claim keeps_all(more, fewer) == every entry: Entry { entry.is_on(more) or not entry.is_on(fewer) }

  prove every seat: Seat {
    every choice: Choice {
      Entry { seat, choice }.is_on(fewer) == fewer[seat].has(choice)
    }
  }
}

proof fn one_more_entry(party: Party, fuller: Party, entry: Entry) {
  require every it: Entry { it.is_on(fuller) == (it == entry or it.is_on(party)) }
  claim every full: List<Character> {
    if full.size == party_size {
      keeps_all(full, fuller) == (keeps_all(full, party) and full[entry.seat].has(entry.choice))
    }
  } by {
    keeping_is_having(full, party)
  }
}

proof fn all_have_to_go(party: Party, unticked: [Entry], left: Party, obstacles: [Obstacle]) {
  require is_completable(party, obstacles) and shuts_out(party, unticked, obstacles)
  require every entry: Entry {
    unticked.has(entry) or entry.is_on(left) == entry.is_on(party)
  }

  claim is_completable(left, obstacles) == every entry in unticked { not entry.is_on(left) }

  keeping_is_having(left, party)
  keeping_is_having(party, left)
}
