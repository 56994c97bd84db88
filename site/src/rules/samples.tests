// Parties that several tests use.
import ./completion { can_complete }
import ./guild { Calling, Obstacle, OwnObstacle, Skill, guild_obstacles }
import ./party { Character, Choice, Party, Seat, blank_party, with_choice }

pub fn finished(calling: Calling, a: Skill, b: Skill) -> Character {
  Character { calling, skills: [a, b] }
}

pub fn own(name: Str, skills: [Skill]) -> Obstacle { :own(OwnObstacle { id: 0, name, skills }) }

// This party has each skill once, so exactly two of its members handle each of the ten obstacles.
pub fn all_rounders() -> Party {
  [
    finished(:latchwright, :lockpicking, :quillcraft),
    finished(:latchwright, :wallbreaking, :ropework),
    finished(:barrow_clerk, :soft_tread, :grave_manners),
    finished(:hedge_doctor, :salt_warding, :droving),
    finished(:fen_pilot, :herb_lore, :wayfinding),
  ]
}

// A party that someone could reach by pressing these options, before ticking any obstacle.
pub fn party_after(presses: [(Seat, Choice)]) -> Party {
  var party = blank_party()
  for (seat, choice) in presses {
    changed = with_choice(party, seat, choice)
    if can_complete(changed, []) { party = changed }
  }

  party
}

// Short lists are generated most often, so this makes most nights hard ones.
pub fn all_obstacles_but(left_out: [Obstacle]) -> List<Obstacle> {
  guild_obstacles.filter(obstacle => not left_out.has(obstacle))
}
