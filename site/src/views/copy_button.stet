import ../desk
import ../roster
import ../rules/copying { CopyStatus, copy_status_of }
import ../rules/party { Seat }
import ../rules/sheet { Sheet }
import ../wording
import ./explaining { explain }

// The button is never `disabled`, since it would lose the focus when its own press turned it off.
pub view CopyButton(seat: Seat) {
  live status = copy_status_of(desk.sheet.party, desk.sheet.ticked_for_search(), seat)
  live plain_label = wording.copy_label(@status, to => roster.names[to].plain)
  live explanation: Text? = if @status is :closed(to, objection) {
    change = "{roster.names[seat].drawn()} copied to {roster.names[to].drawn()}"
    wording.full_objection(objection, change)
  } else {
    none
  }

  <div
    class="copy"
    class.closed={@status is :closed(_, _)}
    class.for-the-party={@status is :closed(_, :leaves_short(_))}
  >
    <button
      class="paper-button"
      aria-disabled={@status is not :open(_)}
      aria-label="{roster.names[seat].plain}: {@plain_label}"
      aria-describedby="note-{seat}-copy"
      data-tip={@explanation}
      on.click={press(seat, @status, @explanation)}
    >
      {wording.copy_label(@status, to => roster.names[to].drawn())}
    </button>
    <small class="small-print" id="note-{seat}-copy">
      if @status is :closed(_, objection) { "{wording.short_objection(objection)}" }
    </small>
  </div>
}

fn press(seat: Seat, status: CopyStatus, explanation: Text?) {
  claim if status is :open(_) { Sheet.copy_character(_, seat) called }

  if status is :open(_) {
    desk.copy_character(seat)
  } else if explanation is some(text) {
    explain(text)
  }
}
