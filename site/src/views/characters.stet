import ../desk
import ../roster
import ../rules/guild { Calling, Skill }
import ../rules/party { Seat, party_size }
import ../rules/visible { has_something_visible }
import ./copy_button { CopyButton }
import ./marks { AbsentStamp, Arms }
import ./option { Option }

pub view Characters() {
  <section>
    <header class="part-heading">
      <h2><span>"II. "</span>"The Party"</h2>
      <p>"An option stays open only while the rest of the party can be completed around it."</p>
    </header>
    <div class="characters">
      for seat in 0..party_size { <Column seat={seat}/> }
    </div>
  </section>
}

view Column(seat: Seat) {
  var is_typing = false
  live character = desk.sheet.party[seat]
  live name = roster.names[seat]

  // The stock name shows only in an empty box. But a name may start with a space as it's typed.
  live typed = roster.name_box_text(seat)
  live in_box: Text = if @is_typing or has_something_visible(@typed) { @typed } else { "" }

  <div class="character" id="character-{seat}" role="group" aria-label={@name.plain}>
    <header>
      <Arms calling={@character.calling}/>
      <input
        class="name-box"
        aria-label="Name of character {seat + 1}"
        placeholder={roster.stock_names[seat]}
        dir="auto"
        maxlength="20"
        autocomplete="off"
        spellcheck="false"
        value={@in_box}
        on.input={
          @is_typing = true
          roster.rename(seat, value)
        }
        on.blur={@is_typing = false}
      />
      <p class="printed-name">{@name.drawn()}</p>
      if @name.suffix is not none or roster.absent.has(seat) {
        <div class="beside-name">
          if @name.suffix is some(suffix) { <span class="number">{suffix}</span> }
          if roster.absent.has(seat) { <AbsentStamp/> }
        </div>
      }
    </header>
    <h3>
      "Calling" <Tally chosen={if @character.calling is none { 0 } else { 1 }} wanted={1}/>
    </h3>
    <div class="options">
      for calling in Calling.all { <Option seat={seat} choice={:calling(calling)}/> }
    </div>
    <h3>"Skills" <Tally chosen={@character.skills.size} wanted={2}/></h3>
    <div class="options">
      for skill in Skill.all { <Option seat={seat} choice={:skill(skill)}/> }
    </div>
    <CopyButton seat={seat}/>
  </div>
}

view Tally(chosen: Int, wanted: Int) {
  <small class="tally" class.full={chosen == wanted}>"{chosen} of {wanted}"</small>
}
