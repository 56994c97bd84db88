// Every finished character that the guild's rules allow.
import ./guild { Calling }
import ./party { Character }

// A proof knows only the type of a constant, so the type says that the list is right.
type Catalog { characters: List<Character> }
  claim every character in @characters { character.is_finished() }
  claim every character: Character {
    if character.is_finished() { @characters.has(character) }
  }

const catalog = make_catalog()

pub fn every_finished() -> [Character] {
  claim every way in result { way.is_finished() }
  claim every way: Character {
    if way.is_finished() { result.has(way) }
  }

  catalog.characters
}

pub fn ways_to_finish(draft: Character) -> List<Character> {
  claim every way in result { way.finishes(draft) }
  claim every way: Character {
    if way.finishes(draft) { result.has(way) }
  }

  catalog.characters.filter(character => character.keeps(draft))
}

fn make_catalog() -> Catalog {
  var characters = List<Character>()
  for at, calling in Calling.all {
    invariant every character: Character {
      if character.is_finished() and character.calling is some(its) and Int(its) < at {
        characters.has(character)
      }
    }

    characters.append(finished_as(calling))
  }

  Catalog { characters }
}

fn finished_as(calling: Calling) -> List<Character> {
  claim every character in result { character.is_finished() }
  claim every character: Character {
    if character.is_finished() and character.calling == calling { result.has(character) }
  }

  pairs = calling.skills.flat_map(a => calling.skills.map(b => (a, b)))
  prove every a in calling.skills {
    every b in calling.skills { pairs.has((a, b)) }
  }

  characters = pairs.map(((a, b)) => Character { calling, skills: [a] }.with_choice(:skill(b)))
  prove every character: Character {
    if character.is_finished() and character.calling == calling { characters.has(character) }
  } by {
    prove pairs.has((character.skills[0], character.skills[1]))
  }

  characters.filter(character => character.is_finished())
}
