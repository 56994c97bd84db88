import ./rules/samples { own }

expect series([], "or") == ""
expect series(["a"], "or") == "a"
expect series(["a", "b"], "or") == "a or b"
expect series(["a", "b", "c"], "and") == "a, b and c"

test "a reason with several obstacles stays short, and its explanation names them all" {
  rope = Choice.skill(:ropework)
  expect short_reason(:objection(:leaves_short([:door, :fever])), rope)
    == "Leaves door or fever short"
  three = Reason.objection(:leaves_short([:door, :fever, :ghost]))
  expect short_reason(three, rope) == "Leaves door or 2 others short"
  expect full_reason(three, rope, Name("Odo")).starts_with(
    "With Ropework for Odo, the sealed door, the marsh fever or the restless ghost would have"
  )
}

// Why an option of Odo's is closed: the line under it, and then the whole explanation.
fn both_forms(reason: Reason, choice: Choice) -> List<Text> {
  [short_reason(reason, choice), full_reason(reason, choice, Name("Odo"))]
}

test "a skill that isn't taught is named, whether it or the calling is what's closed" {
  reason = Reason.not_taught(:fen_pilot, :lockpicking)
  in_full =
    "A Fen Pilot isn’t taught Lockpicking, only Droving, Herb Lore, Ropework and Wayfinding."
  expect both_forms(reason, :calling(:fen_pilot)) == ["Doesn’t teach Lockpicking", in_full]
  expect both_forms(reason, :skill(:lockpicking)) == ["Not a Fen Pilot’s skill", in_full]
}

test "a reason about two skills names both" {
  expect both_forms(:never_taught_with(:lockpicking), :skill(:droving))
    == ["Not taught with Lockpicking", "No calling teaches both Lockpicking and Droving."]
  expect both_forms(:clashes_with(:wallbreaking, :noise), :skill(:soft_tread)) == [
    "Clashes with Wallbreaking",
    "Soft Tread clashes with Wallbreaking. Nobody tiptoes with a sledgehammer.",
  ]
}

test "the other reasons say who or what is at fault" {
  rope = Choice.skill(:ropework)
  expect both_forms(:has_two_skills([:droving, :wayfinding]), rope)
    == ["Already has two skills", "Odo already has two skills. Untick either one first."]
  expect both_forms(:objection(:leaves_short([:door])), rope) == [
    "Leaves the door short",
    "With Ropework for Odo, the sealed door would have fewer than two characters, however the rest were filled in.",
  ]
  expect both_forms(:objection(:party_is_impossible), rope) == [
    "The party is impossible",
    "The party can’t be completed as it stands, and this wouldn’t mend it.",
  ]
}

expect describe(:skill(:ropework), Sheet())
  == "Ropework handles the flooded river and the sheer cliff."

test "an own obstacle is named as it was typed, in quotes" {
  (rope, vault) = (Choice.skill(:ropework), own("The VAULT", [:lockpicking]))
  expect short_reason(:objection(:leaves_short([vault])), rope) == "Leaves “The VAULT” short"
  expect short_reason(:objection(:leaves_short([:door, vault])), rope)
    == "Leaves door or “The VAULT” short"
  expect short_reason(:objection(:leaves_short([vault, :door, :maze])), rope)
    == "Leaves “The VAULT” or 2 others short"
  expect impossibility([vault, :door])
    == "This party is impossible: it can’t cover “The VAULT” and the sealed door twice each."
}
