import ./guild { guild_obstacles }
import ./samples { own }

fn entered(typed: Str, ticked: [Skill]) -> OwnObstacle {
  written_in(1, typed, ticked, guild_obstacles + [own("Écluse", [:droving])])
}

expect entered("\u{a0}Toll  Bridge ", [:wayfinding, :quillcraft])
  == OwnObstacle { id: 1, name: "Toll  Bridge", skills: [:quillcraft, :wayfinding] }

test "the first mistake is the one that's reported" {
  expect entered(each("", "   ", "\u{3000}", "\u{200b}".repeat(31)), []) fails Refusal.no_name
  expect entered("a".repeat(31), []) fails Refusal.name_is_long
  expect entered(each("sealed DOOR", " éCLUSE", "E\u{301}cluse"), []) fails Refusal.name_is_taken
  expect entered("Moat", Skill.all[..each(0, 4)]) fails Refusal.skill_count
}

test "a name is counted as a reader would count it, after trimming" {
  letter = each("a", "é", "e\u{301}", "🧙‍♀️")
  expect entered(" {letter.repeat(30)} ", Skill.all[..3]).name == letter.repeat(30)
  expect entered(letter.repeat(31), Skill.all[..3]) fails Refusal.name_is_long
}
