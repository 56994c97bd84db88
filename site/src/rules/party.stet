// Characters and parties, and what it means for a party to be ready. Every claim about the sheet
// rests on the definitions here, so their own claims say each again in terms of ticked boxes.
import ./guild { Calling, Clash, Obstacle, Skill, clash_between }

pub const party_size = 5

pub type Seat = Int where 0 <= it < party_size

// One box that can be ticked for a character.
pub type Choice = calling(Calling) | skill(Skill)

// A character as far as it has been filled in.
pub data Character { calling: Calling? = none, skills: List<Skill> = [] }
  where are_different(skills)

fn are_different(skills: [Skill]) -> Bool {
  every later in 0..skills.size {
    every earlier in 0..later { skills[earlier] != skills[later] }
  }
}

pub type Party = List<Character> where it.size == party_size

pub fn blank_party() -> Party {
  claim every seat: Seat {
    every choice: Choice { not result[seat].has(choice) }
  }

  List.filled(party_size, Character {})
}

pub fn Character.has(self, choice: Choice) -> Bool {
  match choice {
    :calling(calling) => @calling == calling
    :skill(skill) => @skills.has(skill)
  }
}

pub fn Character.choices(self) -> List<Choice> {
  claim every choice: Choice { result.has(choice) == @has(choice) }

  skills = @skills.map(skill => Choice.skill(skill))
  if @calling is some(calling) { [Choice.calling(calling)] + skills } else { skills }
}

// A calling takes the place of any other, and a skill joins those that are there.
pub fn Character.with_choice(self, choice: Choice) -> Character {
  claim every other: Choice {
    is_replaced = choice is :calling(_) and other is :calling(_)
    result.has(other) == (other == choice or (@has(other) and not is_replaced))
  }

  if @has(choice) { return self }
  match choice {
    :calling(calling) => Character { ..self, calling }
    :skill(skill) => Character { ..self, skills: @skills + [skill] }
  }
}

pub fn Character.without(self, choice: Choice) -> Character {
  claim every other: Choice { result.has(other) == (@has(other) and other != choice) }

  if not @has(choice) { return self }
  match choice {
    :calling(_) => Character { ..self, calling: none }
    :skill(skill) => Character { ..self, skills: @skills.filter(other => other != skill) }
  }
}

pub fn with_character(party: Party, seat: Seat, take character: Character) -> Party {
  claim identical(result[seat], character)
  claim every other in 0..party_size { other == seat or identical(result[other], party[other]) }

  var changed = copy party
  changed[seat] = character
  changed
}

pub fn with_choice(party: Party, seat: Seat, choice: Choice) -> Party {
  claim identical(result[seat], party[seat].with_choice(choice))
  claim every other in 0..party_size { other == seat or identical(result[other], party[other]) }

  with_character(party, seat, party[seat].with_choice(choice))
}

pub fn without_choice(party: Party, seat: Seat, choice: Choice) -> Party {
  claim identical(result[seat], party[seat].without(choice))
  claim every other in 0..party_size { other == seat or identical(result[other], party[other]) }

  with_character(party, seat, party[seat].without(choice))
}

pub fn Character.handles(self, obstacle: Obstacle) -> Bool {
  claim result == any skill: Skill {
    is_one_of_its_skills = obstacle is :own(own) and own.skills.has(skill)
    @has(:skill(skill)) and (skill.obstacles.has(obstacle) or is_one_of_its_skills)
  }

  @skills.any(skill => skill.handles(obstacle))
}

// A finished character has a calling, and two different skills that it teaches and that don't
// clash.
pub fn Character.is_finished(self) -> Bool {
  spec is_taught = @calling is some(its) and every skill in @skills { its.skills.has(skill) }
  spec has_clash = any clash: Clash { @has(:skill(clash.one)) and @has(:skill(clash.other)) }
  claim result == (@skills.size == 2 and is_taught and not has_clash)

  calling = @calling else return false
  [a, b] = @skills else return false
  a != b and calling.teaches(a) and calling.teaches(b) and clash_between(a, b) is none
}

// Whether this character has every choice that the draft has.
pub fn Character.keeps(self, draft: Character) -> Bool {
  claim result == every choice: Choice { @has(choice) or not draft.has(choice) }

  // These name the boxes that could have been lost.
  prove if draft.calling is some(calling) { draft.has(:calling(calling)) }
  prove every skill in draft.skills { draft.has(:skill(skill)) }
  (draft.calling is none or @calling == draft.calling)
    and draft.skills.all(skill => @skills.has(skill))
}

pub spec fn Character.finishes(self, draft: Character) -> Bool { @is_finished() and @keeps(draft) }

// Whether this character, finished or not, breaks none of the guild's rules.
pub fn Character.is_lawful(self) -> Bool {
  has_teacher = Calling.all.any(
    calling => (@calling is none or @calling == calling) and @skills.all(it => calling.teaches(it))
  )
  has_clash = Clash.all.any(clash => @skills.has(clash.one) and @skills.has(clash.other))
  @skills.size <= 2 and has_teacher and not has_clash
}

pub fn are_lawful(party: [Character]) -> Bool { party.all(character => character.is_lawful()) }

pub fn count_hands(party: [Character], obstacle: Obstacle) -> Int {
  // Two hands are two different characters.
  claim (result >= 2) == any later in 0..party.size {
    party[later].handles(obstacle) and any earlier in 0..later { party[earlier].handles(obstacle) }
  }

  party.count(character => character.handles(obstacle))
}

// A party is ready when everyone is finished, and two different characters handle each obstacle.
pub fn is_ready(party: [Character], obstacles: [Obstacle]) -> Bool {
  spec is_anyone_unfinished = any character in party { not character.is_finished() }
  spec is_anything_short = any obstacle in obstacles { count_hands(party, obstacle) < 2 }
  claim result == not (is_anyone_unfinished or is_anything_short)

  party.all(character => character.is_finished())
    and obstacles.all(obstacle => count_hands(party, obstacle) >= 2)
}

pub spec fn keeps_all(party: [Character], drafts: [Character]) -> Bool {
  party.size == drafts.size and every seat in 0..drafts.size { party[seat].keeps(drafts[seat]) }
}

// Some ready party has every choice that has been made so far.
pub spec fn is_completable(drafts: [Character], obstacles: [Obstacle]) -> Bool {
  any party: List<Character> { keeps_all(party, drafts) and is_ready(party, obstacles) }
}

// Some five characters, whoever they are, are ready for these obstacles.
pub spec fn is_coverable(obstacles: [Obstacle]) -> Bool {
  any party: List<Character> { party.size == party_size and is_ready(party, obstacles) }
}
