// Which options are open, and why the others are closed.
import ./completion { can_complete }
import ./guild { Calling, Clash, Obstacles, Skill, clash_between }
import ./objections { Objection, objection_to }
import ./party {
  Character, Choice, Party, Seat, is_completable, is_coverable, with_choice, without_choice,
}

pub type Status = chosen | open | closed(Reason)

pub type Reason =
  | has_two_skills(to_untick: List<Skill>)
  | not_taught(Calling, Skill)
  | clashes_with(Skill, Clash)
  | never_taught_with(Skill)
  | objection(Objection)

pub fn status_of(party: Party, obstacles: Obstacles, seat: Seat, choice: Choice) -> Status {
  claim terminates
  claim never panics except ["deep recursion"]
  spec tried = with_choice(party, seat, choice)
  claim (result is :chosen) == party[seat].has(choice)
  claim (result is :open) == (not party[seat].has(choice) and is_completable(tried, obstacles))
  claim if result is :closed(reason) { is_true(reason, party, obstacles, seat, choice) }

  // Nobody is sent to untick a skill for nothing.
  claim if result is :closed(:has_two_skills(to_untick)) {
    is_coverable(obstacles) or to_untick.is_empty()
  }

  if party[seat].has(choice) { return :chosen }
  changed = with_choice(party, seat, choice)
  if broken_rule(party[seat], choice) is some(rule) {
    proof broken_rules_stay_broken(rule, party, obstacles, seat, choice)
    return :closed(rule)
  }

  if is_third_skill(party[seat], choice) {
    return :closed(:has_two_skills(skills_to_untick(party, obstacles, seat, choice)))
  }

  objection = objection_to(changed, party, obstacles) else return :open
  :closed(:objection(objection))
}

// What each reason asserts.
spec fn is_true(
  reason: Reason,
  party: Party,
  obstacles: Obstacles,
  seat: Seat,
  choice: Choice,
) -> Bool {
  match reason {
    :objection(objection) =>
      objection.is_true_of(with_choice(party, seat, choice), party, obstacles)
    :has_two_skills(to_untick) => choice is :skill(_)
      and party[seat].skills.size >= 2
      and to_untick
        == party[seat].skills.filter(held => would_open(party, obstacles, seat, choice, held))
    else => is_broken(reason, party[seat], choice)
  }
}

// The option would be open if this one skill were unticked.
spec fn would_open(
  party: Party,
  obstacles: Obstacles,
  seat: Seat,
  choice: Choice,
  unticked: Skill,
) -> Bool {
  is_completable(
    with_choice(without_choice(party, seat, :skill(unticked)), seat, choice),
    obstacles,
  )
}

spec fn is_broken(rule: Reason, character: Character, choice: Choice) -> Bool {
  match (rule, choice) {
    (:not_taught(calling, held), :calling(tried)) =>
      calling == tried and character.skills.has(held) and not calling.teaches(held)
    (:not_taught(calling, skill), :skill(tried)) =>
      skill == tried and character.calling == calling and not calling.teaches(skill)
    (:clashes_with(held, clash), :skill(skill)) =>
      character.skills.has(held) and clash_between(held, skill) == clash
    (:never_taught_with(held), :skill(skill)) => character.skills.has(held)
      and every calling: Calling { not (calling.teaches(held) and calling.teaches(skill)) }
    else => false
  }
}

// A rule on teaching or clashes that this choice would break, whatever the rest of the party is.
fn broken_rule(character: Character, choice: Choice) -> Reason? {
  claim if result is some(rule) { is_broken(rule, character, choice) }
  claim if result is none and character.is_lawful() and not is_third_skill(character, choice) {
    character.with_choice(choice).is_lawful()
  }

  match choice {
    :calling(calling) =>
      :not_taught(calling, try character.skills.first_where(held => not calling.teaches(held)))
    :skill(skill) => rule_against(character, skill)
  }
}

fn rule_against(character: Character, skill: Skill) -> Reason? {
  claim if result is some(rule) { is_broken(rule, character, :skill(skill)) }

  if character.calling is some(calling) and not calling.teaches(skill) {
    return :not_taught(calling, skill)
  }

  for held in character.skills {
    if clash_between(held, skill) is some(clash) { return :clashes_with(held, clash) }
    if not Calling.all.any(calling => calling.teaches(held) and calling.teaches(skill)) {
      return :never_taught_with(held)
    }
  }

  none
}

fn is_third_skill(character: Character, choice: Choice) -> Bool {
  choice is :skill(_) and character.skills.size >= 2
}

fn skills_to_untick(party: Party, obstacles: Obstacles, seat: Seat, choice: Choice) -> List<Skill> {
  party[seat].skills.filter(held => {
    unticked = without_choice(party, seat, :skill(held))
    can_complete(with_choice(unticked, seat, choice), obstacles)
  })
}

proof fn broken_rules_stay_broken(
  rule: Reason,
  party: Party,
  obstacles: Obstacles,
  seat: Seat,
  choice: Choice,
) {
  require is_broken(rule, party[seat], choice) and not party[seat].has(choice)
  claim not is_completable(with_choice(party, seat, choice), obstacles)

  prove every way: Character { not way.finishes(party[seat].with_choice(choice)) }
}
