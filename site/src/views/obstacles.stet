import ../desk
import ../rules/guild { Obstacle }
import ../wording
import ./marks { ObstacleIcon, TickBox }

pub view Obstacles() {
  <section class="obstacles">
    <header class="part-heading"><h2><span>"I. "</span>"Tonight’s Obstacles"</h2></header>
    <p class="rule">"Tick each one in the adventure. It will need two different characters."</p>
    <ul>
      for obstacle in Obstacle.all { <li><ObstacleBox obstacle={obstacle}/></li> }
    </ul>
  </section>
}

view ObstacleBox(obstacle: Obstacle) {
  live is_ticked = desk.sheet.obstacles.has(obstacle)

  <button
    class="obstacle plain"
    role="checkbox"
    aria-checked={@is_ticked}
    aria-label={obstacle.title}
    aria-describedby="note-{obstacle.name}"
    on.click={desk.set_obstacle(obstacle, not @is_ticked)}
  >
    <TickBox is_ticked={@is_ticked}/>
    <span class="title"><ObstacleIcon obstacle={obstacle}/>{obstacle.title}</span>
    <small id="note-{obstacle.name}">{wording.skills_for(obstacle)}</small>
  </button>
}
