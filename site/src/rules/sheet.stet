// The registration sheet. Only the methods here can change it, and each says what it leaves alone.
import json { Json }
import ./completion { can_complete }
import ./copying { copy_status_of, first_blank, is_blank, with_copy }
import ./filling { filled_in }
import ./guild { Obstacle, Obstacles, OwnObstacle, Skill, guild_obstacles, most_own }
import ./party {
  Character, Choice, Party, Seat, are_lawful, blank_party, is_completable, is_ready, keeps_all,
  party_size, with_choice, without_choice,
}
import ./proofs/lawful { completable_is_lawful }
import ./writing_in { Refusal, is_acceptable, written_in }

// `ticked_in_turn` has the ticked obstacles in the order that they were ticked, which reasons and
// advice follow. `own` has the game master's, ticked or not, in the order that they were added.
pub type Sheet {
  pub readonly ticked_in_turn: List<Obstacle>,
  pub readonly party: Party,
  pub readonly own: List<OwnObstacle> = [],
}
  claim @own.size <= most_own
  // allow(slow-guard): There are at most six.
  claim every later in 0..@own.size {
    every earlier in 0..later { @own[earlier].id != @own[later].id }
  }
  // What's ticked is never one that has been removed, or one as it was before an edit.
  // allow(slow-guard): Each is looked for among at most six.
  claim every obstacle in @ticked_in_turn {
    if obstacle is :own(own) { @own.has(own) }
  }
  // allow(slow-guard): There are sixteen obstacles, so a longer list fails by its next entry.
  claim every later in 0..@ticked_in_turn.size {
    every earlier in 0..later { @ticked_in_turn[earlier] != @ticked_in_turn[later] }
  }
  // An obstacle may have made the party impossible, but no character breaks the guild's rules.
  claim are_lawful(@party)
  // No other method loses a choice, not even one that's added later.
  claim every method except [choose, untick, erase_party] { keeps_all(@party, old @party) }
  // Nor does any other make a choice, or change an obstacle.
  claim every method except [choose, untick, erase_party, fill_blanks, copy_character] {
    identical(@party, old @party)
  }
  claim every method except [set_obstacle, add_own, edit_own, remove_own] {
    identical(@ticked_in_turn, old @ticked_in_turn)
  }
  claim every method except [add_own, edit_own, remove_own] { identical(@own, old @own) }

// Sheets have always been saved with this key.
pub Sheet is Json { ticked_in_turn as "obstacles" }

pub fn Sheet.new() -> Sheet {
  Sheet { ticked_in_turn: [:door, :river, :language], party: blank_party() }
}

// Every obstacle, ticked or not, in the sheet's order.
pub fn Sheet.listed(self) -> List<Obstacle> {
  claim result == guild_obstacles + @own.map(own => Obstacle.own(own))
  claim result.size == 10 + @own.size and result.all_distinct(obstacle => obstacle)
  claim every obstacle: Obstacle {
    result.has(obstacle) == if obstacle is :own(own) { @own.has(own) } else { true }
  }

  guild_obstacles + @own.map(own => Obstacle.own(own))
}

// The same list as `ticked_in_turn`, in a type that says it's never too long for the search. The
// field can't have that type, since a saved one mustn't be narrowed.
pub fn Sheet.ticked_for_search(self) -> Obstacles {
  claim result == @ticked_in_turn

  proof pigeonhole(@ticked_in_turn, it => it, @listed())
  copy @ticked_in_turn
}

// The ticked obstacles in the sheet's order, which the roll call follows.
pub fn Sheet.ticked_as_listed(self) -> List<Obstacle> {
  claim every obstacle: Obstacle { result.has(obstacle) == @ticked_in_turn.has(obstacle) }
  claim result == @listed().filter(it => @ticked_in_turn.has(it)) and result.all_distinct(it => it)

  @listed().filter(obstacle => @ticked_in_turn.has(obstacle))
}

// What a skill is good for: the guild's two, and then whichever of the game master's are ticked.
pub fn Sheet.uses_of(self, skill: Skill) -> List<Obstacle> {
  ticked_own = @own.map(own => Obstacle.own(own)).filter(it => @ticked_in_turn.has(it))
  skill.obstacles.list() + ticked_own.filter(it => skill.handles(it))
}

// An obstacle as it is now, since another tab may have edited or removed the one that was drawn.
fn Sheet.latest(self, drawn: Obstacle) -> Obstacle? {
  claim if @listed().has(drawn) { result == drawn }
  claim if drawn is :own(own) { result == @listed().first_where(it => it.has_id(own.id)) }

  :own(own) = drawn else return drawn
  :own(try @own.first_where(it => it.id == own.id))
}

// An obstacle is always accepted, even one that makes the party impossible.
pub fn Sheet.set_obstacle(edit self, drawn: Obstacle, is_ticked: Bool) {
  claim terminates
  claim never panics
  claim identical(@party, old @party)
  spec latest = old @latest(drawn)
  claim every it: Obstacle {
    @ticked_in_turn.has(it) == if it == latest { is_ticked } else { (old @ticked_in_turn).has(it) }
  }

  obstacle = @latest(drawn) else return
  if not is_ticked {
    @ticked_in_turn.retain(other => other != obstacle)
  } else if not @ticked_in_turn.has(obstacle) {
    @ticked_in_turn.push(obstacle)
  }
}

// The next three don't look at the party, so they too accept what makes it impossible.
pub fn Sheet.add_own(edit self, id: Int, name: Str, skills: [Skill]) {
  require every own in @own { own.id != id }
  claim succeeds == (old @own.size < 6 and is_acceptable(name, skills, old @listed()))
  claim if fails { identical(self, old self) }
  claim leaves_the_rest_alone(old self, self, id)
  claim if succeeds {
    added = written_in(id, name, skills, old @listed())
    @own == old @own + [added] and @ticked_in_turn == old @ticked_in_turn + [:own(added)]
  }

  if @own.size == most_own { fail Refusal.list_is_full }
  added = written_in(id, name, skills, @listed())
  @own.push(added)
  @ticked_in_turn.push(:own(added))
}

pub fn Sheet.edit_own(edit self, id: Int, name: Str, skills: [Skill]) {
  spec others = (old @listed()).filter(it => not it.has_id(id))
  claim succeeds == ((old @own).any(it => it.id == id) and is_acceptable(name, skills, others))
  claim if fails { identical(self, old self) }
  claim leaves_the_rest_alone(old self, self, id)
  claim if succeeds {
    edited = written_in(id, name, skills, others)
    @own == (old @own).map(it => if it.id == id { edited } else { it })
      and @ticked_in_turn
        == (old @ticked_in_turn).map(it => if it.has_id(id) { :own(edited) } else { it })
  }

  at = @own.find_where(it => it.id == id) else fail Refusal.is_gone
  edited = written_in(id, name, skills, @listed().filter(it => not it.has_id(id)))
  if @ticked_in_turn.find_where(it => it.has_id(id)) is some(turn) {
    @ticked_in_turn[turn] = :own(edited)
  }

  @own[at] = edited
}

pub fn Sheet.remove_own(edit self, id: Int) {
  claim @own == (old @own).filter(it => it.id != id)
  claim @ticked_in_turn == (old @ticked_in_turn).filter(it => not it.has_id(id))
  claim leaves_the_rest_alone(old self, self, id)

  @own.retain(it => it.id != id)
  @ticked_in_turn.retain(it => not it.has_id(id))
}

// No character has changed, and nor has any obstacle but this one, or its tick.
spec fn leaves_the_rest_alone(before: Sheet, after: Sheet, id: Int) -> Bool {
  identical(after.party, before.party)
    and (every it: OwnObstacle { it.id == id or after.own.has(it) == before.own.has(it) })
    and every it: Obstacle {
      it.has_id(id) or after.ticked_in_turn.has(it) == before.ticked_in_turn.has(it)
    }
}

// A choice is made exactly when the party can be completed around it.
pub fn Sheet.choose(edit self, seat: Seat, choice: Choice) {
  claim terminates
  claim never panics except ["deep recursion"]
  spec tried = with_choice(old @party, seat, choice)
  claim identical(@party, if is_completable(tried, @ticked_in_turn) { tried } else { old @party })
  claim identical(@ticked_in_turn, old @ticked_in_turn)

  changed = with_choice(@party, seat, choice)
  proof completable_is_lawful(changed, @ticked_in_turn)
  if can_complete(changed, @ticked_for_search()) { @party = changed }
}

// A choice can always be taken back, and nothing else goes with it.
pub fn Sheet.untick(edit self, seat: Seat, choice: Choice) {
  claim terminates
  claim never panics
  claim identical(@ticked_in_turn, old @ticked_in_turn)
  claim every other in 0..party_size {
    other == seat or identical(@party[other], (old @party)[other])
  }

  claim every other: Choice {
    @party[seat].has(other) == ((old @party)[seat].has(other) and other != choice)
  }

  @party = without_choice(@party, seat, choice)
}

// The first blank character becomes just like this one, if the party can be completed around that.
pub fn Sheet.copy_character(edit self, from: Seat) {
  claim terminates
  claim never panics except ["deep recursion"]
  spec before = old @party
  claim if first_blank(before) is some(to)
      and not is_blank(before[from])
      and is_completable(with_copy(before, from, to), @ticked_in_turn) {
    identical(@party, with_copy(before, from, to))
  } else {
    identical(@party, before)
  }

  // Nobody's work is written over, and a copy never spoils a party that could have been completed.
  claim every seat: Seat {
    is_blank(before[seat]) or identical(@party[seat], before[seat])
  }

  claim if is_completable(before, @ticked_in_turn) { is_completable(@party, @ticked_in_turn) }

  if copy_status_of(@party, @ticked_for_search(), from) is :open(to) {
    @party = with_copy(@party, from, to)
  }
}

// The clerk only ever writes in the blanks.
pub fn Sheet.fill_blanks(edit self, seed: u32) {
  claim terminates
  claim never panics except ["deep recursion"]
  claim identical(@ticked_in_turn, old @ticked_in_turn) and keeps_all(@party, old @party)
  claim if is_completable(old @party, @ticked_in_turn) {
    is_ready(@party, @ticked_in_turn)
  } else {
    identical(@party, old @party)
  }

  if filled_in(@party, @ticked_for_search(), seed) is some(party) { @party = party }
}

pub fn Sheet.erase_party(edit self) {
  claim identical(@ticked_in_turn, old @ticked_in_turn) and identical(@party, blank_party())

  @party = blank_party()
}

// Saved text may have been edited by hand, so decoding tests the type's claims.
pub fn read_sheet(text: Str) -> Sheet? { json.try_decode<Sheet>(text) }

// Every sheet is read back as it was saved, even one whose party is impossible.
pub fn write_sheet(sheet: Sheet) -> Text {
  claim read_sheet(result) == sheet

  json.encode(sheet)
}
