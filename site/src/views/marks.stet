// The small drawings that several parts of the sheet share, and the ids of their obstacles.
import icons { Icon }
import ../rules/guild { Calling, Obstacle }

// For an element's id or a row's key, and never to show. An edit doesn't change it.
pub fn id_of(obstacle: Obstacle) -> Text {
  if obstacle is :own(own) { "own-{own.id}" } else { obstacle.short_name().plain }
}

table icon_of_obstacle(obstacle: Obstacle) -> icons.Drawing {
  :door     => icons.door_closed
  :river    => icons.waves
  :language => icons.scroll_text
  :traps    => icons.triangle_alert
  :sentry   => icons.eye
  :ghost    => icons.ghost
  :fever    => icons.thermometer
  :beast    => icons.paw_print
  :cliff    => icons.mountain
  :maze     => icons.route
  :own(_)   => icons.signpost
}

pub view ObstacleIcon(obstacle: Obstacle) {
  <Icon name={icon_of_obstacle(obstacle)}/>
}

table icon_of_calling(calling: Calling) -> icons.Drawing {
  :barrow_clerk => icons.feather
  :fen_pilot    => icons.sailboat
  :hedge_doctor => icons.sprout
  :latchwright  => icons.key_round
  :roofrunner   => icons.cat
  :well_digger  => icons.pickaxe
}

table color_of(calling: Calling) -> Literal {
  :barrow_clerk => "#5b3f7a"
  :fen_pilot    => "#1f6670"
  :hedge_doctor => "#4a6b2a"
  :latchwright  => "#9a6414"
  :roofrunner   => "#34415e"
  :well_digger  => "#8a3d24"
}

// A calling's coat of arms, or an empty shield until there's a calling.
pub view Arms(calling: Calling?) {
  <span class="arms" data-calling={calling?.name} aria-hidden="true">
    <svg class="shield" viewBox="0 0 64 72">
      <path
        d="M3 3h58v31c0 18-13 29-29 36C16 63 3 52 3 34z"
        fill={calling.map(color_of) else "none"}
      />
    </svg>
    if calling is some(chosen) {
      <Icon class="charge" name={icon_of_calling(chosen)}/>
    } else {
      <span class="charge">"?"</span>
    }
  </span>
}

pub view AbsentStamp() {
  <span class="stamp">"Absent"</span>
}

// A printed box, with a tick in pen that overshoots it.
pub view TickBox(is_ticked: Bool) {
  <svg class="tick-box" viewBox="0 0 20 20" aria-hidden="true">
    <rect x="2" y="4" width="13" height="13"/>
    if is_ticked { <path d="M4 9.5q2.5 2 4 5.5Q12 6.5 19 1.5" pathLength="1"/> }
  </svg>
}
