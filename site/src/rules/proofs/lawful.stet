// The guild's rules never strand a character by themselves. Only an obstacle can.
import ../guild { Calling, Obstacle, Skill, clash_between }
import ../party { Character, are_lawful, is_completable, is_ready, keeps_all, party_size }

pub proof fn completable_is_lawful(drafts: [Character], obstacles: [Obstacle]) {
  claim if is_completable(drafts, obstacles) { are_lawful(drafts) }
}

pub proof fn lawful_is_completable(drafts: [Character]) {
  require drafts.size <= party_size
  claim if are_lawful(drafts) { is_completable(drafts, []) }

  if not are_lawful(drafts) { return }
  if drafts.is_empty() { return }

  can_be_finished(drafts[0])
  lawful_is_completable(drafts[1..])
  prove every first: Character {
    every rest: List<Character> {
      if first.finishes(drafts[0]) and keeps_all(rest, drafts[1..]) and is_ready(rest, []) {
        is_completable(drafts, [])
      }
    }
  } by {
    is_completed_by([first] + rest, drafts)
  }
}

// This points the prover at the party that completes the drafts.
proof fn is_completed_by(party: [Character], drafts: [Character]) {
  require keeps_all(party, drafts) and drafts.size <= party_size
  require every character in party { character.is_finished() }
  claim is_completable(drafts, [])
}

// This rests on the guild's tables: no skill clashes with all three others that a calling teaches.
proof fn can_be_finished(draft: Character) {
  require draft.is_lawful()
  claim any way: Character { way.finishes(draft) }

  calling = Calling.all.first_where(
    it => (draft.calling is none or draft.calling == it)
      and draft.skills.all(skill => it.teaches(skill))
  ) else return
  first = draft.skills.get(0) else calling.skills[0]
  partner =
    calling.skills.first_where(it => it != first and clash_between(first, it) is none) else return
  second = draft.skills.get(1) else partner
  prove Character { calling, skills: [first, second] }.finishes(draft)
}
