import icons { Icon }
import ../desk
import ../roster
import ../rules/guild { Obstacle }
import ../rules/party { blank_party, count_hands }
import ../rules/standing { Standing }
import ../rules/ways_out { obstacles_to_untick }
import ../wording

table icon_of(standing: Standing) -> icons.Drawing {
  :unfinished      => icons.feather
  :ready           => icons.check
  :short_handed(_) => icons.triangle_alert
  :impossible(_)   => icons.x
  :too_much(_)     => icons.x
}

// The clerk's note stays at the foot of the window, so that its news is never out of sight.
pub view Clerk() {
  <aside
    class="clerk"
    class.ready={desk.standing is :ready}
    class.short-handed={desk.standing is :short_handed(_)}
    class.impossible={desk.standing.is_stuck()}
    aria-label="The clerk’s note"
  >
    <span class="seal"><Icon name={icon_of(desk.standing)}/></span>
    <div class="verdict" role="status">
      match desk.standing {
        :unfinished => <Unfinished/>
        :ready => <Ready/>
        :short_handed(on_nobody) => <ShortHanded on_nobody={on_nobody}/>
        :impossible(blamed) => <Impossible blamed={blamed}/>
        :too_much(blamed) => <TooMuch blamed={blamed}/>
      }
    </div>
    <Tools/>
  </aside>
}

view Tools() {
  <div class="tools">
    <button
      class="icon"
      aria-label="Undo"
      data-tip="Undo"
      disabled={not desk.can_undo}
      on.click={desk.step_back()}
    >
      <Icon name={icons.undo_2}/>
    </button>
    <button
      class="icon"
      aria-label="Redo"
      data-tip="Redo"
      disabled={not desk.can_redo}
      on.click={desk.step_forward()}
    >
      <Icon name={icons.redo_2}/>
    </button>
    <button disabled={desk.sheet.party == blank_party()} on.click={desk.erase_party()}>
      "Erase party"
    </button>
    <button class="fill" disabled={desk.standing is not :unfinished} on.click={desk.fill_blanks()}>
      "Fill in the blanks"
    </button>
  </div>
}

view Unfinished() {
  live obstacles = desk.sheet.ticked_in_turn
  live choices_left = desk.sheet.party.sum(character => 3 - character.choices().size)
  live covered = @obstacles.count(obstacle => count_hands(desk.sheet.party, obstacle) >= 2)

  <strong>"This party can still be completed."</strong>
  <p>
    "{@choices_left.with_noun("choice", "choices")} to go, with "
    if @obstacles.is_empty() {
      "no obstacles ticked yet."
    } else {
      "{@covered} of {@obstacles.size.with_noun("obstacle", "obstacles")} covered twice."
    }
  </p>
}

view Ready() {
  <strong>"Registered and ready."</strong>
  if desk.sheet.ticked_in_turn.is_empty() {
    <p>"But nothing stands in their way. Tick tonight’s obstacles to put them to the test."</p>
  } else if roster.absent.is_empty() {
    <p>
      "Any one player can stay home, and the other four can still finish the night. "
      <RollCallLink/>
    </p>
  } else {
    <p>
      "With {roster.name_series(roster.absent)} absent, someone can still handle every obstacle. "
      <RollCallLink/>
    </p>
  }
}

view ShortHanded(on_nobody: List<Obstacle>) {
  <strong>"Registered, but short-handed tonight."</strong>
  <p>
    "With {roster.name_series(roster.absent)} absent, "
    "nobody can handle {wording.obstacle_series(on_nobody, "or")}. "
    <RollCallLink/>
  </p>
}

view RollCallLink() {
  <a href="#roll-call">"Call the roll."</a>
}

view Impossible(blamed: List<Obstacle>) {
  live to_untick = desk.in_the_way.map(
    entry => "{roster.names[entry.seat].drawn()}’s {wording.title_of(entry.choice)}"
  )

  <strong>{wording.impossibility(blamed)}</strong>
  <p>"{advice_to_drop()}, or untick {wording.series(@to_untick, "and")}."</p>
}

view TooMuch(blamed: List<Obstacle>) {
  <strong>{wording.too_much(blamed)}</strong>
  <p>"{advice_to_drop()}."</p>
}

fn advice_to_drop() -> Text {
  to_untick = obstacles_to_untick(desk.sheet.party, desk.sheet.ticked_for_search())
  "Your choices are untouched. You could drop {wording.obstacle_series(to_untick, "and")}"
}
