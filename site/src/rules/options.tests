import ./guild { Obstacle }
import ./party { blank_party }
import ./samples { finished }

fn status_for(character: Character, choice: Choice) -> Status {
  var party = blank_party()
  party[2] = character
  status_of(party, [], 2, choice)
}

test "a calling limits the skills, and a skill limits the callings" {
  pilot = Character { calling: :fen_pilot }
  expect status_for(pilot, :calling(:fen_pilot)) == :chosen
  expect status_for(pilot, :skill(:ropework)) == :open
  expect status_for(pilot, :skill(:lockpicking)) == :closed(:not_taught(:fen_pilot, :lockpicking))

  climber = finished(:fen_pilot, :ropework, :wayfinding)
  expect status_for(climber, :calling(:roofrunner)) == :open
  expect status_for(climber, :calling(:latchwright))
    == :closed(:not_taught(:latchwright, :wayfinding))
  expect status_for(climber, :skill(:droving)) == :closed(:has_two_skills([:ropework, :wayfinding]))
}

test "a skill closes those that it clashes with, and those that no calling teaches beside it" {
  picker = Character { skills: [:lockpicking] }
  expect status_for(picker, :skill(:wallbreaking)) == :closed(:clashes_with(:lockpicking, :fingers))
  expect status_for(picker, :skill(:herb_lore)) == :closed(:never_taught_with(:lockpicking))
  expect status_for(picker, :skill(:quillcraft)) == :open
}

test "a clash is the reason given even when both skills have been chosen" {
  doctor = finished(:hedge_doctor, :grave_manners, :droving)
  expect status_for(doctor, :skill(:herb_lore)) == :closed(:clashes_with(:droving, :grazing))
}

test "the last two who could open the door are kept for it" {
  var party = blank_party()
  for seat in 0..3 { party[seat] = Character { calling: :hedge_doctor } }
  tonight: List<Obstacle> = [:river, :door, :language]
  expect status_of(party, tonight, 3, :calling(:fen_pilot))
    == :closed(:objection(:leaves_short([:door])))
  expect status_of(party, tonight, 4, :skill(:herb_lore))
    == :closed(:objection(:leaves_short([:door])))
  expect status_of(party, tonight, 4, :skill(:ropework)) == :open
}

test "a reason names several obstacles when none is at fault alone, and no bystander" {
  var party = blank_party()
  for seat in 0..3 { party[seat] = finished(:fen_pilot, :ropework, :wayfinding) }

  // Ropework would leave one skill, which can open the door or read the language but not both.
  expect status_of(party, [:door, :river, :language], 3, :skill(:ropework))
    == :closed(:objection(:leaves_short([:door, :language])))
}

test "in an impossible party, only a change of calling that mends it is open" {
  var party = blank_party()
  for seat in 0..4 { party[seat] = Character { calling: :fen_pilot } }
  expect status_of(party, [:door], 4, :skill(:lockpicking))
    == :closed(:objection(:party_is_impossible))
  expect status_of(party, [:door], 0, :calling(:hedge_doctor))
    == :closed(:objection(:party_is_impossible))
  expect status_of(party, [:door], 0, :calling(:latchwright)) == :open
}

// Otherwise an option could close with no obstacle to blame.
test "a character that breaks none of the guild's rules can always be finished" {
  calling = each(Calling.all)
  skill = each(calling.skills)
  expect status_for(Character { calling }, :skill(skill)) == :open
}
