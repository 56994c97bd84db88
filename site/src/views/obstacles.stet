import icons { Icon }
import ../desk
import ../roster
import ../rules/attendance { who_handles }
import ../rules/guild { Obstacle, OwnObstacle, most_own }
import ../rules/standing { warning_for }
import ../wording
import ./marks { ObstacleIcon, TickBox, id_of }
import ./obstacle_form { ObstacleForm }

pub view Obstacles() {
  var is_adding = false

  // This isn't kept in the obstacle's row, which another tab may remove during the edit.
  var edited: OwnObstacle? = none
  live is_full = desk.sheet.own.size == most_own

  // The focus goes back to the button, which a new row may have pushed out of sight.
  fn stop_adding() {
    @is_adding = false
    Window.scroll_into_view("add-obstacle")
  }

  fn stop_editing(id: Int) {
    @edited = none
    if not desk.sheet.own.any(own => own.id == id) { Window.focus("add-obstacle") }
  }

  <section class="obstacles">
    <header class="part-heading"><h2><span>"I. "</span>"Tonight’s Obstacles"</h2></header>
    <p class="rule">"Tick each one in the adventure. It will need two different characters."</p>
    <ul>
      for obstacle in desk.sheet.listed() key id_of(obstacle) {
        <li>
          <ObstacleBox obstacle={obstacle}/>
          if obstacle is :own(own) { <OwnTools own={own} on.edit={@edited = own}/> }
        </li>
      }
    </ul>
    <button
      id="add-obstacle"
      class="add paper-button"
      aria-disabled={@is_full}
      on.click={@is_adding = not @is_full}
    >
      if @is_full {
        "{wording.refusal(:list_is_full)}"
      } else {
        <Icon name={icons.plus}/>"Add an obstacle"
      }
    </button>
    if @is_adding {
      <ObstacleForm key="new" edited={none} on.close={stop_adding()}/>
    }
    if @edited is some(own) {
      <ObstacleForm key={own.id} edited={own} on.close={stop_editing(own.id)}/>
    }
  </section>
}

view OwnTools(own: OwnObstacle, on.edit) {
  <div class="own-tools">
    <button class="plain" aria-label="Edit {own.name}" on.click={on.edit()}>"Edit"</button>
    <button
      class="plain"
      aria-label="Remove {own.name}"
      on.click={
        desk.remove_own(own.id)
        Window.focus("add-obstacle")
      }
    >
      "Remove"
    </button>
  </div>
}

view ObstacleBox(obstacle: Obstacle) {
  live is_ticked = desk.sheet.ticked_in_turn.has(obstacle)
  live hands = who_handles(desk.sheet.party, obstacle)
  live hands_here = who_handles(desk.sheet.party, obstacle, roster.absent).size
  live names = @hands.map(seat => if roster.absent.has(seat) {
    "{roster.names[seat].drawn()} (absent)"
  } else {
    roster.names[seat].drawn()
  })

  live is_blamed = desk.standing is :impossible(blamed) | :too_much(blamed) and blamed.has(obstacle)
  live warning = warning_for(desk.sheet, obstacle)

  <button
    class="obstacle plain"
    class.blamed={@is_blamed}
    class.one-too-many={@warning is not none}
    role="checkbox"
    aria-checked={@is_ticked}
    aria-label={obstacle.name().plain}
    aria-describedby="note-{id_of(obstacle)}"
    on.click={desk.set_obstacle(obstacle, not @is_ticked)}
  >
    <TickBox is_ticked={@is_ticked}/>
    <span class="title"><ObstacleIcon obstacle={obstacle}/>{obstacle.name().drawn()}</span>
    if @is_ticked {
      <span class="pips" id="pips-{id_of(obstacle)}">
        for hand in 0..2 {
          <span class="pip" class.filled={hand < @hands_here}></span>
        }
      </span>
    }
    <small id="note-{id_of(obstacle)}">
      if @warning == :too_much_for_any_party {
        "Too much for any party"
      } else if @warning == :makes_party_impossible {
        "Would make the party impossible"
      } else if not @is_ticked or @hands.is_empty() {
        "{wording.skills_for(obstacle)}"
      } else if @hands.size == 1 {
        "Only {@names[0]}"
      } else {
        "{wording.series(@names, "and")}"
      }
    </small>
  </button>
}
