test "a choice that would strand the party is refused" {
  var sheet = Sheet()
  for seat in 0..5 { sheet.choose(seat, :calling(:hedge_doctor)) }
  expect sheet.party.map(character => character.calling is not none)
    == [true, true, true, false, false]
}

test "an obstacle that makes the party impossible is ticked, and the party is left alone" {
  var sheet = Sheet()
  sheet.set_obstacle(:door, false)
  for seat in 0..5 { sheet.choose(seat, :calling(:hedge_doctor)) }
  sheet.set_obstacle(:door, true)
  sheet.set_obstacle(:door, true)
  expect sheet.obstacles == [:river, :language, :door]
  expect sheet.party.all(character => character == Character { calling: :hedge_doctor })
}

test "erasing a calling leaves the skills" {
  var sheet = Sheet()
  sheet.choose(1, :calling(:latchwright))
  sheet.choose(1, :skill(:ropework))
  sheet.erase(1, :calling(:roofrunner))
  expect sheet.party[1].calling == :latchwright
  sheet.erase(1, :calling(:latchwright))
  expect sheet.party[1] == Character { skills: [:ropework] }
}

test "a saved sheet is read only if it has five lawful characters and no repeats" {
  expect read_sheet(`{"obstacles":["door"],"party":[{},{},{},{},{}]}`) is not none
  damaged = each(
    `{"obstacles":["door"],"party":[{},{},{},{}]}`,
    `{"obstacles":["door","door"],"party":[{},{},{},{},{}]}`,
    `{"obstacles":[],"party":[{"skills":["droving","droving"]},{},{},{},{}]}`,
    `{"obstacles":[],"party":[{"skills":["droving","herb_lore"]},{},{},{},{}]}`,
    `{"obstacles":[],"party":[{},{"skills":["droving","lockpicking"]},{},{},{}]}`,
    `{"obstacles":[],"party":[{},{},{"skills":["droving","ropework","wayfinding"]},{},{}]}`,
    `{"obstacles":[],"party":[{},{},{},{},{"calling":"latchwright","skills":["droving"]}]}`,
  )
  expect read_sheet(damaged) is none
}
