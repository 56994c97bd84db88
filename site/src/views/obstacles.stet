import ../desk
import ../roster
import ../rules/attendance { who_handles }
import ../rules/completion { can_complete }
import ../rules/guild { Obstacle, guild_obstacles }
import ../wording
import ./marks { ObstacleIcon, TickBox }

pub view Obstacles() {
  <section class="obstacles">
    <header class="part-heading"><h2><span>"I. "</span>"Tonight’s Obstacles"</h2></header>
    <p class="rule">"Tick each one in the adventure. It will need two different characters."</p>
    <ul>
      for obstacle in guild_obstacles key obstacle.word() {
        <li><ObstacleBox obstacle={obstacle}/></li>
      }
    </ul>
  </section>
}

view ObstacleBox(obstacle: Obstacle) {
  live is_ticked = desk.sheet.obstacles.has(obstacle)
  live hands = who_handles(desk.sheet.party, obstacle)
  live hands_here = who_handles(desk.sheet.party, obstacle, roster.absent).size
  live names = @hands.map(seat => if roster.absent.has(seat) {
    "{roster.names[seat]} (absent)"
  } else {
    "{roster.names[seat]}"
  })

  live is_blamed = desk.standing is :impossible(blamed) and blamed.has(obstacle)
  live is_one_too_many = desk.standing is not :impossible(_)
    and not @is_ticked
    and not can_complete(desk.sheet.party, desk.sheet.obstacles + [obstacle])

  <button
    class="obstacle plain"
    class.blamed={@is_blamed}
    class.one-too-many={@is_one_too_many}
    role="checkbox"
    aria-checked={@is_ticked}
    aria-label={obstacle.title()}
    aria-describedby="note-{obstacle.word()}"
    on.click={desk.set_obstacle(obstacle, not @is_ticked)}
  >
    <TickBox is_ticked={@is_ticked}/>
    <span class="title"><ObstacleIcon obstacle={obstacle}/>{obstacle.title()}</span>
    if @is_ticked {
      <span class="pips" id="pips-{obstacle.word()}">
        for hand in 0..2 {
          <span class="pip" class.filled={hand < @hands_here}></span>
        }
      </span>
    }
    <small id="note-{obstacle.word()}">
      if @is_one_too_many {
        "Would make the party impossible"
      } else if not @is_ticked or @hands.is_empty() {
        "{wording.skills_for(obstacle)}"
      } else if @hands.size == 1 {
        "Only {@names[0]}"
      } else {
        "{wording.series(@names, "and")}"
      }
    </small>
  </button>
}
