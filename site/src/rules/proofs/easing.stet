// Why unticking is a way out: fewer obstacles are never harder, and a blank party can face whatever
// any party can.
import ../guild { Obstacle }
import ../party {
  Character, blank_party, count_hands, keeps_all, is_ready, is_completable, is_coverable,
}

pub proof fn fewer_obstacles_are_easier(drafts: [Character], fewer: [Obstacle], more: [Obstacle]) {
  require every obstacle in fewer { more.has(obstacle) }
  claim if is_completable(drafts, more) { is_completable(drafts, fewer) }
}

pub proof fn any_party_completes_a_blank_one(obstacles: [Obstacle]) {
  claim is_completable(blank_party(), obstacles) == is_coverable(obstacles)
}

// This is a fact about the guild's tables: five characters can cover all ten obstacles twice.
pub proof fn guild_never_asks_too_much(obstacles: [Obstacle]) {
  require every obstacle in obstacles { obstacle is not :own(_) }
  claim is_completable(blank_party(), obstacles)

  all_rounders: List<Character> = [
    Character { calling: :latchwright, skills: [:lockpicking, :quillcraft] },
    Character { calling: :latchwright, skills: [:wallbreaking, :ropework] },
    Character { calling: :barrow_clerk, skills: [:soft_tread, :grave_manners] },
    Character { calling: :hedge_doctor, skills: [:salt_warding, :droving] },
    Character { calling: :fen_pilot, skills: [:herb_lore, :wayfinding] },
  ]
  prove keeps_all(all_rounders, blank_party()) and is_ready(all_rounders, obstacles)
}
