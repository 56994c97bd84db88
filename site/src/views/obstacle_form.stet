import widgets/dialog
import ../desk
import ../rules/guild { OwnObstacle, Skill }
import ../rules/writing_in { Refusal }
import ../wording
import ./marks { TickBox }

// The slip on which the game master writes in an obstacle of her own, or edits one.
pub view ObstacleForm(edited: OwnObstacle?, on.close) {
  var name: Text = edited?.name else ""
  var skills: List<Skill> = edited?.skills else []
  var refusal: Refusal? = none

  fn pass_to_desk() {
    if edited is some(own) {
      desk.edit_own(own.id, @name, @skills)
    } else {
      desk.add_own(@name, @skills)
    }
  }

  fn save() {
    pass_to_desk() catch why {
      @refusal = why

      // The message is between these two, so either brings it into sight.
      Window.focus(if why is :skill_count { "own-{Skill.all[0].name}" } else { "own-name" })
      return
    }

    on.close()
  }

  fn press(skill: Skill) {
    if @skills.has(skill) { @skills.retain(other => other != skill) } else { @skills.push(skill) }
  }

  <dialog.Dialog class="slip" aria-labelledby="own-heading" on.close={on.close()}>
    <form on.submit={save()}>
      <header class="part-heading">
        <h2 id="own-heading">
          if edited is none { "A New Obstacle" } else { "Edit Your Obstacle" }
        </h2>
      </header>
      <label>
        "Name"
        <input
          id="own-name"
          class="name-box"
          dir="auto"
          autocomplete="off"
          aria-describedby="own-refusal"
          value={edit @name}
        />
      </label>
      <p id="own-refusal" role="alert">
        if @refusal is some(why) { "{wording.refusal(why)}" }
      </p>
      <fieldset aria-describedby="own-refusal">
        <legend>"Skills" <i>"One to three. Any one of them handles it."</i></legend>
        for skill in Skill.all {
          <button
            type="button"
            id="own-{skill.name}"
            class="skill plain"
            role="checkbox"
            aria-checked={@skills.has(skill)}
            on.click={press(skill)}
          >
            <TickBox is_ticked={@skills.has(skill)}/>{skill.title}
          </button>
        }
      </fieldset>
      <footer>
        <button type="button" class="paper-button" on.click={on.close()}>"Cancel"</button>
        <button class="primary">
          if edited is none { "Add" } else { "Save" }
        </button>
      </footer>
    </form>
  </dialog.Dialog>
}
