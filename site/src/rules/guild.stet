// What the guild recognizes: its obstacles, skills and callings, and the skills that clash.
import ./name { Name }

pub type Obstacle =
  | door
  | river
  | language
  | traps
  | sentry
  | ghost
  | fever
  | beast
  | cliff
  | maze
  | own(OwnObstacle)

pub const guild_obstacles: List<Obstacle> = [
  :door, :river, :language, :traps, :sentry, :ghost, :fever, :beast, :cliff, :maze,
]

// An obstacle that the game master wrote in. Any one of its skills handles it. Its id outlasts an
// edit and is never used again, so that every tab means the same obstacle by it.
pub data OwnObstacle { key id: Int, name: Text, skills: List<Skill> }
  where not name.is_empty() and 1 <= skills.size <= most_skills

pub const most_skills = 3
pub const most_own = 6
pub const most_obstacles = 10 + most_own

pub type Obstacles = List<Obstacle> where it.size <= most_obstacles

pub fn Obstacle.has_id(self, id: Int) -> Bool { self is :own(own) and own.id == id }

pub fn Obstacle.count_skills(self) -> Int {
  if self is :own(own) { own.skills.size } else { 2 }
}

pub table Obstacle.name(self) -> Name {
  :door     => Name("Sealed door")
  :river    => Name("Flooded river")
  :language => Name("Dead language")
  :traps    => Name("Hall of traps")
  :sentry   => Name("Wakeful sentry")
  :ghost    => Name("Restless ghost")
  :fever    => Name("Marsh fever")
  :beast    => Name("Hungry beast")
  :cliff    => Name("Sheer cliff")
  :maze     => Name("Shifting maze")
  :own(own) => Name(own.name)
}

// For the small print. Each of the guild's has one word, which no other has.
pub table Obstacle.short_name(self) -> Name {
  :door     => Name("door")
  :river    => Name("river")
  :language => Name("language")
  :traps    => Name("traps")
  :sentry   => Name("sentry")
  :ghost    => Name("ghost")
  :fever    => Name("fever")
  :beast    => Name("beast")
  :cliff    => Name("cliff")
  :maze     => Name("maze")
  :own(own) => Name(own.name)
}

// Each skill handles two of the guild's obstacles and each of those yields to two skills, so no
// skill is simply better than another.
pub table Skill | title: Str      | obstacles: [Obstacle; 2] {
  droving       | "Droving"       | [:river, :beast]
  grave_manners | "Grave Manners" | [:language, :ghost]
  herb_lore     | "Herb Lore"     | [:fever, :beast]
  lockpicking   | "Lockpicking"   | [:door, :traps]
  quillcraft    | "Quillcraft"    | [:language, :sentry]
  ropework      | "Ropework"      | [:river, :cliff]
  salt_warding  | "Salt Warding"  | [:ghost, :fever]
  soft_tread    | "Soft Tread"    | [:traps, :sentry]
  wallbreaking  | "Wallbreaking"  | [:door, :maze]
  wayfinding    | "Wayfinding"    | [:cliff, :maze]
}

pub table Calling | title: Str     | skills: [Skill; 4] {
  barrow_clerk    | "Barrow Clerk" | [:grave_manners, :quillcraft, :salt_warding, :soft_tread]
  fen_pilot       | "Fen Pilot"    | [:droving, :herb_lore, :ropework, :wayfinding]
  hedge_doctor    | "Hedge Doctor" | [:droving, :grave_manners, :herb_lore, :salt_warding]
  latchwright     | "Latchwright"  | [:lockpicking, :quillcraft, :ropework, :wallbreaking]
  roofrunner      | "Roofrunner"   | [:lockpicking, :ropework, :soft_tread, :wayfinding]
  well_digger     | "Well Digger"  | [:grave_manners, :soft_tread, :wallbreaking, :wayfinding]
}

// Two skills that one character can't have together.
pub table Clash | one: Skill     | other: Skill  | why: Str {
  grazing       | :droving       | :herb_lore    | "The herd eats the herbs."
  salt          | :grave_manners | :salt_warding | "The dead won’t talk to anyone who carries salt."
  fingers       | :lockpicking   | :wallbreaking | "A sledgehammer ruins the fingers for fine work."
  noise         | :soft_tread    | :wallbreaking | "Nobody tiptoes with a sledgehammer."
}

pub fn Skill.handles(self, obstacle: Obstacle) -> Bool {
  if obstacle is :own(own) { own.skills.has(self) } else { @obstacles.has(obstacle) }
}

pub fn Calling.teaches(self, skill: Skill) -> Bool { @skills.has(skill) }

pub fn clash_between(a: Skill, b: Skill) -> Clash? {
  claim every clash: Clash {
    (result == clash) == ([a, b].has(clash.one) and [a, b].has(clash.other))
  }

  Clash.all.first_where(
    clash => (clash.one, clash.other) == (a, b) or (clash.one, clash.other) == (b, a)
  )
}
