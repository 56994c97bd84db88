import icons { Icon }
import widgets/toasts
import widgets/tooltips
import ./desk
import ./rules/sheet { Sheet }
import ./views/bylaws { Bylaws }
import ./views/characters { Characters }
import ./views/clerk { Clerk }
import ./views/copy_button
import ./views/obstacle_form
import ./views/obstacles { Obstacles }
import ./views/option
import ./views/roll_call { RollCall }
import ./roster

// The page never changes a choice by itself. Each kind of change comes only from the view that has
// its control, though it's only tested that the view waits to be pressed.
claim never uses Sheet.set_obstacle except [obstacles.ObstacleBox]
claim never uses Sheet.add_own except [obstacle_form.ObstacleForm]
claim never uses Sheet.edit_own except [obstacle_form.ObstacleForm]
claim never uses Sheet.remove_own except [obstacles.OwnTools]
claim never uses Sheet.choose except [option.press]
claim never uses Sheet.untick except [option.press]
claim never uses Sheet.copy_character except [copy_button.press]
claim never uses Sheet.fill_blanks except [clerk.Tools]
claim never uses Sheet.erase_party except [clerk.Tools]
claim never uses desk.step_back except [clerk.Tools]
claim never uses desk.step_forward except [clerk.Tools]
claim never uses roster.rename except [characters.Column]
claim never uses roster.set_absent except [roll_call.Member]

// Nothing goes round those by saving in some other way.
claim never uses Storage.set except [
  desk.set_obstacle,
  desk.add_own,
  desk.edit_own,
  desk.remove_own,
  desk.choose,
  desk.untick,
  desk.copy_character,
  desk.fill_blanks,
  desk.erase_party,
  desk.step_back,
  desk.step_forward,
  roster.rename,
  roster.set_absent,
]

task warn_of_lost_sheet {
  run while desk.is_unreadable

  warn("The saved sheet couldn’t be read, so this isn’t the one that you left.")
}

task warn_of_lost_roster {
  run while roster.is_unreadable

  warn("The saved names and absences couldn’t be read, so these aren’t the ones that you left.")
}

// A warning stays until it's dismissed.
fn warn(text: Str) { toasts.show(text, kind: :warning, duration: 0s) }

view Page() {
  <main class="sheet light">
    <header class="masthead">
      <img src="/icon.svg" alt="" width="64" height="72"/>
      <hgroup>
        <p class="guild">"The Worshipful Company of Understudies"</p>
        <h1>"Party for Missing Players"</h1>
        <p>"Register five adventurers who can finish the night, whoever stays home."</p>
      </hgroup>
      <nav>
        <a href="#roll-call">"Roll call"</a>
        <a href="#bylaws">"Bylaws"</a>
        <button class="paper-button" on.click={Window.print()}>
          <Icon name={icons.printer}/>"Print"
        </button>
      </nav>
    </header>
    <div class="parts">
      <Obstacles/>
      <div class="main-column">
        <Characters/>
        <RollCall/>
        <Bylaws/>
      </div>
    </div>
    <Clerk/>
    <tooltips.Tooltips delay={600ms}/>
    <toasts.ToastList/>
  </main>
}
