// Compares the page with a plain model, which shares only the guild's tables with it.
import test_tabs { css, open_tab }
import ./rules/guild { Calling, Clash, Obstacle, Skill }
import ./steps { chosen, open_options, pick }

const names: List<Text> = ["Wren", "Odo", "Isolde", "Bram", "Tamsin"]

// The titles of one character's ticked boxes.
type Ticks = List<Text>

// A lawful character: its ticks, and a 1 for each obstacle that it handles.
data Build { ticks: Ticks, hands: List<Int> }

fn list_builds(tonight: [Obstacle]) -> List<Build> {
  var builds = List<Build>()
  for calling in Calling.all {
    for at, a in calling.skills {
      for b in calling.skills[at + 1..] {
        if Clash.all.any(clash => [a, b].has(clash.one) and [a, b].has(clash.other)) { continue }
        hands = tonight.map(it => if a.obstacles.has(it) or b.obstacles.has(it) { 1 } else { 0 })
        builds.push(Build { ticks: [calling.title, a.title, b.title], hands })
      }
    }
  }

  builds
}

// Lists every tally of hands that the party could reach, counting no higher than two.
fn is_possible(party: [Ticks], builds: [Build]) -> Bool {
  size = builds[0].hands.size
  var tallies = Set.of([List.filled(size, 0)])
  for ticks in party {
    var next = Set<List<Int>>()
    for build in builds.filter(it => ticks.all(tick => it.ticks.has(tick))) {
      for tally in tallies {
        next.add(List.filled_by(size, at => min(2, tally[at] + build.hands[at])))
      }
    }

    tallies = next
  }

  tallies.has(List.filled(size, 2))
}

fn all_titles() -> List<Text> {
  Calling.all.map(calling => "{calling.title}") + Skill.all.map(skill => "{skill.title}")
}

fn is_calling(title: Str) -> Bool { Calling.all.any(calling => calling.title == title) }

fn with_tick(party: [Ticks], seat: Int, title: Str) -> List<Ticks> {
  var changed = party.list()
  if is_calling(title) { changed[seat].retain(tick => not is_calling(tick)) }
  changed[seat].push(title)
  changed
}

test "the page opens just the options that the model does, and keeps every choice" with test_tabs {
  set_time_limit(120s)
  extra = each(Obstacle.fever, Obstacle.traps)
  builds = list_builds([:door, :river, :language, extra])
  tab = open_tab("/")
  tab.click(extra.title)

  var party: List<Ticks> = [[], [], [], [], []]
  var was_ever_tight = false
  for turn in 0..20 {
    seat = turn * 2 % 5
    open = all_titles().filter(
      title => not party[seat].has(title) and is_possible(with_tick(party, seat, title), builds)
    )
    expect open_options(tab, seat) == open
    if tab.count(css("#character-{seat} .for-the-party")) > 0 { was_ever_tight = true }

    // The last skills are of least use tonight, so choosing those makes the party tight.
    title = open.last() else continue
    pick(tab, names[seat], [title])
    party = with_tick(party, seat, title)
    expect chosen(tab) == party.map(ticks => all_titles().filter(it => ticks.has(it)).join(", "))
  }

  expect was_ever_tight
}

test "random use never breaks the page" with test_tabs {
  set_time_limit(180s)
  open_tab("/").run_random_steps(80)
}
