// What the guild recognizes: its obstacles, skills and callings, and the skills that clash.

pub table Obstacle | title: Str {
  door             | "Sealed door"
  river            | "Flooded river"
  language         | "Dead language"
  traps            | "Hall of traps"
  sentry           | "Wakeful sentry"
  ghost            | "Restless ghost"
  fever            | "Marsh fever"
  beast            | "Hungry beast"
  cliff            | "Sheer cliff"
  maze             | "Shifting maze"
}

// Each skill handles two obstacles and each obstacle yields to two skills, so no skill is simply
// better than another.
pub table Skill | title: Str      | obstacles: [Obstacle; 2] {
  droving       | "Droving"       | [:river, :beast]
  grave_manners | "Grave Manners" | [:language, :ghost]
  herb_lore     | "Herb Lore"     | [:fever, :beast]
  lockpicking   | "Lockpicking"   | [:door, :traps]
  quillcraft    | "Quillcraft"    | [:language, :sentry]
  ropework      | "Ropework"      | [:river, :cliff]
  salt_warding  | "Salt Warding"  | [:ghost, :fever]
  soft_tread    | "Soft Tread"    | [:traps, :sentry]
  wallbreaking  | "Wallbreaking"  | [:door, :maze]
  wayfinding    | "Wayfinding"    | [:cliff, :maze]
}

pub table Calling | title: Str     | skills: [Skill; 4] {
  barrow_clerk    | "Barrow Clerk" | [:grave_manners, :quillcraft, :salt_warding, :soft_tread]
  fen_pilot       | "Fen Pilot"    | [:droving, :herb_lore, :ropework, :wayfinding]
  hedge_doctor    | "Hedge Doctor" | [:droving, :grave_manners, :herb_lore, :salt_warding]
  latchwright     | "Latchwright"  | [:lockpicking, :quillcraft, :ropework, :wallbreaking]
  roofrunner      | "Roofrunner"   | [:lockpicking, :ropework, :soft_tread, :wayfinding]
  well_digger     | "Well Digger"  | [:grave_manners, :soft_tread, :wallbreaking, :wayfinding]
}

// Two skills that one character can't have together.
pub table Clash | one: Skill     | other: Skill  | why: Str {
  grazing       | :droving       | :herb_lore    | "The herd eats the herbs."
  salt          | :grave_manners | :salt_warding | "The dead won’t talk to anyone who carries salt."
  fingers       | :lockpicking   | :wallbreaking | "A sledgehammer ruins the fingers for fine work."
  noise         | :soft_tread    | :wallbreaking | "Nobody tiptoes with a sledgehammer."
}

pub fn Skill.handles(self, obstacle: Obstacle) -> Bool { @obstacles.has(obstacle) }

pub fn Calling.teaches(self, skill: Skill) -> Bool { @skills.has(skill) }

pub fn clash_between(a: Skill, b: Skill) -> Clash? {
  claim every clash: Clash {
    (result == clash) == ([a, b].has(clash.one) and [a, b].has(clash.other))
  }

  Clash.all.first_where(
    clash => (clash.one, clash.other) == (a, b) or (clash.one, clash.other) == (b, a)
  )
}
