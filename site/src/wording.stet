// The sheet's sentences.
import ./rules/copying { CopyStatus }
import ./rules/guild { Calling, Obstacle, Skill }
import ./rules/name { Name }
import ./rules/objections { Objection }
import ./rules/options { Reason }
import ./rules/party { Choice, Seat }
import ./rules/sheet { Sheet }
import ./rules/writing_in { Refusal }

// Gives "a", "a or b" or "a, b or c".
pub fn series(items: [Text], conjunction: Str) -> Text {
  if items.size <= 1 { return items.join("") }
  last = items.size - 1
  "{items[..last].join(", ")} {conjunction} {items[last]}"
}

pub fn skill_series(skills: [Skill], conjunction: Str) -> Text {
  series(skills.map(skill => "{skill.title}"), conjunction)
}

pub fn skills_for(obstacle: Obstacle) -> Text {
  skill_series(Skill.all.filter(skill => skill.handles(obstacle)), "or")
}

pub fn title_of(choice: Choice) -> Text {
  match choice {
    :calling(calling) => calling.title
    :skill(skill) => skill.title
  }
}

// Gives "the sealed door and “Toll bridge”".
pub fn obstacle_series(obstacles: [Obstacle], conjunction: Str) -> Text {
  series(obstacles.map(obstacle => mention(obstacle, :in_full)), conjunction)
}

type Length = in_full | in_brief | bare

// A sentence quotes the game master's obstacles, and runs the guild's in with its other words.
table mention(obstacle: Obstacle, length: Length) -> Text {
  :own(_) | _         => "“{obstacle.name().drawn()}”"
  _       | :in_full  => "the {obstacle.name().drawn().lower_ascii()}"  // the sealed door
  _       | :in_brief => "the {obstacle.short_name().drawn()}"          // the door
  _       | :bare     => obstacle.short_name().drawn()                  // door
}

// This goes on one line under a closed option, where a long name may be cut short.
pub fn short_reason(reason: Reason, choice: Choice) -> Text {
  match reason {
    :has_two_skills(_) => "Already has two skills"
    :not_taught(_, skill) if choice is :calling(_) => "Doesn’t teach {skill.title}"
    :not_taught(calling, _) => "Not a {calling.title}’s skill"
    :clashes_with(held, _) => "Clashes with {held.title}"
    :never_taught_with(held) => "Not taught with {held.title}"
    :objection(objection) => short_objection(objection)
  }
}

// This goes under a closed option or a closed copy.
pub fn short_objection(objection: Objection) -> Text {
  match objection {
    :leaves_short([one]) => "Leaves {mention(one, :in_brief)} short"
    :leaves_short([one, other]) => "Leaves {mention(one, :bare)} or {mention(other, :bare)} short"
    :leaves_short(blamed) => "Leaves {mention(blamed[0], :bare)} or {blamed.size - 1} others short"
    :party_is_impossible => "The party is impossible"
  }
}

pub table motto_of(calling: Calling) -> Str {
  :barrow_clerk => "Keeps the books of the dead"
  :fen_pilot    => "Knows where the ground is"
  :hedge_doctor => "Treats all, living or not"
  :latchwright  => "Gets in, one way or another"
  :roofrunner   => "Has never taken the stairs"
  :well_digger  => "Gets to the bottom of things"
}

// The whole explanation of a closed option, for anyone who points at it or presses it.
pub fn full_reason(reason: Reason, choice: Choice, whose: Name) -> Text {
  name = whose.drawn()
  title = title_of(choice)
  match reason {
    :has_two_skills([]) =>
      "{name} already has two skills, and {title} would stay closed whichever one you unticked."
    :has_two_skills([only]) => "{name} already has two skills. Untick {only.title} first."
    :has_two_skills(_) => "{name} already has two skills. Untick either one first."
    :not_taught(calling, skill) =>
      "A {calling.title} isn’t taught {skill.title}, only {skill_series(calling.skills, "and")}."
    :clashes_with(held, clash) => "{title} clashes with {held.title}. {clash.why}"
    :never_taught_with(held) => "No calling teaches both {held.title} and {title}."
    :objection(objection) => full_objection(objection, "{title} for {name}")
  }
}

// `change` is what was asked for, such as "Droving for Odo" or "Wren copied to Odo".
pub fn full_objection(objection: Objection, change: Str) -> Text {
  match objection {
    :leaves_short(blamed) => "With {change}, {obstacle_series(blamed, "or")} "
      + "would have fewer than two characters, however the rest were filled in."
    :party_is_impossible => "The party can’t be completed as it stands, and this wouldn’t mend it."
  }
}

// The label is both drawn and spoken, so its caller gives the form of the name.
pub fn copy_label(status: CopyStatus, name_of: fn(Seat) -> Text) -> Text {
  match status {
    :nothing_to_copy => "Nothing to copy yet"
    :nobody_is_blank => "No blank character left"
    :open(to) | :closed(to, _) => "Copy to {name_of(to)}"
  }
}

// What an option brings to a character.
pub fn describe(choice: Choice, sheet: Sheet) -> Text {
  match choice {
    :calling(calling) => "A {calling.title} is taught {skill_series(calling.skills, "and")}."
    :skill(skill) => "{skill.title} handles {obstacle_series(sheet.uses_of(skill), "and")}."
  }
}

pub fn impossibility(blamed: [Obstacle]) -> Text {
  "This party is impossible: it can’t cover {twice_over(blamed)}."
}

pub fn too_much(blamed: [Obstacle]) -> Text { "No party can cover {twice_over(blamed)}." }

fn twice_over(blamed: [Obstacle]) -> Text {
  "{obstacle_series(blamed, "and")} {if blamed.size == 1 { "twice" } else { "twice each" }}"
}

pub table refusal(why: Refusal) -> Str {
  :no_name       => "Give the obstacle a name."
  :name_is_long  => "Keep the name to 30 characters."
  :name_is_taken => "There’s already an obstacle of that name."
  :skill_count   => "Choose one to three skills."
  :list_is_full  => "Six is the most. Remove one first."
  :is_gone       => "This obstacle was removed in another tab, so your edit changed nothing."
}
