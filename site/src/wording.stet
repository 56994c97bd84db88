// The sheet's sentences.
import ./rules/guild { Obstacle, Skill }

// Gives "a", "a or b" or "a, b or c".
pub fn series(items: [Text], conjunction: Str) -> Text {
  if items.size <= 1 { return items.join("") }
  last = items.size - 1
  "{items[..last].join(", ")} {conjunction} {items[last]}"
}

pub fn skills_for(obstacle: Obstacle) -> Text {
  series(Skill.all.filter(skill => skill.handles(obstacle)).map(skill => "{skill.title}"), "or")
}
