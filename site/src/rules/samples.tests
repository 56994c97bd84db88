// Parties that several tests use.
import ./guild { Calling, Skill }
import ./party { Character, Party }

pub fn finished(calling: Calling, a: Skill, b: Skill) -> Character {
  Character { calling, skills: [a, b] }
}

// This party has each skill once, so exactly two of its members handle each of the ten obstacles.
pub fn all_rounders() -> Party {
  [
    finished(:latchwright, :lockpicking, :quillcraft),
    finished(:latchwright, :wallbreaking, :ropework),
    finished(:barrow_clerk, :soft_tread, :grave_manners),
    finished(:hedge_doctor, :salt_warding, :droving),
    finished(:fen_pilot, :herb_lore, :wayfinding),
  ]
}
