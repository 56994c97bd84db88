test "a choice that would strand the party is refused" {
  var sheet = Sheet()
  for seat in 0..5 { sheet.choose(seat, :calling(:hedge_doctor)) }
  expect sheet.party.map(character => character.calling is not none)
    == [true, true, true, false, false]
}

test "an obstacle that makes the party impossible is ticked, and the party is left alone" {
  var sheet = Sheet()
  sheet.set_obstacle(:door, false)
  for seat in 0..5 { sheet.choose(seat, :calling(:hedge_doctor)) }
  sheet.set_obstacle(:door, true)
  sheet.set_obstacle(:door, true)
  expect sheet.ticked_in_turn == [:river, :language, :door]
  expect sheet.party.all(character => character == Character { calling: :hedge_doctor })
}

test "unticking a calling leaves the skills" {
  var sheet = Sheet()
  sheet.choose(1, :calling(:latchwright))
  sheet.choose(1, :skill(:ropework))
  sheet.untick(1, :calling(:roofrunner))
  expect sheet.party[1].calling == :latchwright
  sheet.untick(1, :calling(:latchwright))
  expect sheet.party[1] == Character { skills: [:ropework] }
}

test "copies are made until one would strand the party" {
  var sheet = Sheet()
  sheet.copy_character(2)
  expect sheet == Sheet()

  sheet.choose(2, :calling(:hedge_doctor))
  sheet.choose(2, :skill(:droving))
  for _ in 0..4 { sheet.copy_character(2) }
  doctor = Character { calling: :hedge_doctor, skills: [:droving] }
  expect sheet.party == [doctor, doctor, doctor, Character {}, Character {}]
}

test "a sheet is saved under the keys that earlier versions of the page used" {
  expect write_sheet(Sheet()).starts_with(`{"obstacles":["door","river","language"],"party":[`)
}

test "a saved sheet is read only if it has five lawful characters and no repeats" {
  expect read_sheet(`{"obstacles":["door"],"party":[{},{},{},{},{}]}`) is not none
  damaged = each(
    `{"obstacles":["door"],"party":[{},{},{},{}]}`,
    `{"obstacles":["door","door"],"party":[{},{},{},{},{}]}`,
    `{"obstacles":[],"party":[{"skills":["droving","droving"]},{},{},{},{}]}`,
    `{"obstacles":[],"party":[{"skills":["droving","herb_lore"]},{},{},{},{}]}`,
    `{"obstacles":[],"party":[{},{"skills":["droving","lockpicking"]},{},{},{}]}`,
    `{"obstacles":[],"party":[{},{},{"skills":["droving","ropework","wayfinding"]},{},{}]}`,
    `{"obstacles":[],"party":[{},{},{},{},{"calling":"latchwright","skills":["droving"]}]}`,
  )
  expect read_sheet(damaged) is none
}

fn with_moat_and_wall() -> Sheet {
  var sheet = Sheet()
  sheet.add_own(1, "Moat", [:ropework])
  sheet.set_obstacle(:maze, true)
  sheet.add_own(2, "Wall", [:wallbreaking])
  sheet
}

fn titles(obstacles: [Obstacle]) -> Text { obstacles.map(it => it.name().plain).join(", ") }

test "an edit keeps an obstacle's place, its tick and its turn" {
  var sheet = with_moat_and_wall()
  sheet.set_obstacle(:own(sheet.own[1]), false)
  sheet.edit_own(1, "MOAT", [:droving])
  sheet.edit_own(2, "Arch", [:wallbreaking])
  expect sheet.edit_own(2, "moat", [:droving]) fails Refusal.name_is_taken
  expect titles(sheet.listed()[10..]) == "MOAT, Arch"
  expect titles(sheet.ticked_in_turn[3..]) == "MOAT, Shifting maze"
  expect titles(sheet.ticked_as_listed()[3..]) == "Shifting maze, MOAT"
  expect read_sheet(write_sheet(sheet)) == sheet
}

test "a tick goes to an obstacle as it is now, and can't bring back one that was removed" {
  var sheet = with_moat_and_wall()
  drawn = Obstacle.own(sheet.own[0])
  sheet.edit_own(1, "Ditch", [:droving])
  sheet.set_obstacle(drawn, false)
  expect titles(sheet.ticked_in_turn[3..]) == "Shifting maze, Wall"
  sheet.set_obstacle(drawn, true)
  expect titles(sheet.ticked_in_turn[3..]) == "Shifting maze, Wall, Ditch"

  sheet.remove_own(1)
  sheet.set_obstacle(drawn, true)
  expect sheet.edit_own(1, "Moat", [:droving]) fails Refusal.is_gone
  expect titles(sheet.ticked_in_turn[3..]) == "Shifting maze, Wall" and sheet.own.size == 1
}

test "six is the most, ticked or not" {
  var sheet = Sheet()
  for n in 0..6 {
    sheet.add_own(n, "Moat {n}", [:ropework])
    sheet.set_obstacle(:own(sheet.own[n]), false)
  }

  expect sheet.add_own(6, "Moat 6", [:ropework]) fails Refusal.list_is_full
}

fn saved_with(ticked: Str, own: Str) -> Text {
  `{"party":[{},{},{},{},{}],"obstacles":[` + ticked + `],"own":[` + own + `]}`
}

test "a saved sheet is read only if its own obstacles are sound" {
  moat = `{"id":1,"name":"Moat","skills":["ropework"]}`
  ticked = `"door",{"own":` + moat + `}`
  expect read_sheet(saved_with(ticked, moat)) is not none
  damaged = each(
    saved_with(ticked, ""),
    saved_with(ticked, moat.replace("ropework", "droving")),
    saved_with("", "{moat},{moat.replace("Moat", "Wall")}"),
    saved_with("", moat.replace(`"ropework"`, "")),
    saved_with("", moat.replace("Moat", "")),
    saved_with("", List.filled_by(7, n => moat.replace("1", "{n}")).join(",")),
  )
  expect read_sheet(damaged) is none
}
