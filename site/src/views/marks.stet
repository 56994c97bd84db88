// The small drawings that several parts of the sheet share.
import icons { Icon }
import ../rules/guild { Obstacle }

table icon_of_obstacle(obstacle: Obstacle) -> icons.Drawing {
  :door     => icons.door_closed
  :river    => icons.waves
  :language => icons.scroll_text
  :traps    => icons.triangle_alert
  :sentry   => icons.eye
  :ghost    => icons.ghost
  :fever    => icons.thermometer
  :beast    => icons.paw_print
  :cliff    => icons.mountain
  :maze     => icons.route
}

pub view ObstacleIcon(obstacle: Obstacle) {
  <Icon name={icon_of_obstacle(obstacle)}/>
}

// A printed box, with a tick in pen that overshoots it.
pub view TickBox(is_ticked: Bool) {
  <svg class="tick-box" viewBox="0 0 20 20" aria-hidden="true">
    <rect x="2" y="4" width="13" height="13"/>
    if is_ticked { <path d="M4 9.5q2.5 2 4 5.5Q12 6.5 19 1.5" pathLength="1"/> }
  </svg>
}
