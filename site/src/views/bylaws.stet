import ../rules/guild { Calling, Clash }
import ../wording
import ./marks { Arms }

// The small print, for anyone who wants to plan ahead.
pub view Bylaws() {
  <section id="bylaws">
    <header class="part-heading">
      <h2><span>"IV. "</span>"Bylaws"</h2>
      <p>
        "A character has one calling, and two of the four skills that it teaches. Callings may repeat."
      </p>
    </header>
    <div class="bylaws">
      <ul class="callings">
        for calling in Calling.all {
          <li>
            <Arms calling={calling}/>
            <p><b>{calling.title}</b> <i>{wording.skill_series(calling.skills, "and")}</i></p>
          </li>
        }
      </ul>
      <ul class="clashes">
        for clash in Clash.all {
          <li>
            <p>
              <b>"Nobody has both {clash.one.title} and {clash.other.title}."</b> <i>{clash.why}</i>
            </p>
          </li>
        }
      </ul>
    </div>
  </section>
}
