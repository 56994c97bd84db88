import widgets/toasts
import ../desk
import ../roster
import ../rules/copying { CopyStatus, copy_status_of }
import ../rules/party { Seat }
import ../rules/sheet { Sheet }
import ../wording

// The button is never `disabled`, since it would lose the focus when its own press turned it off.
pub view CopyButton(seat: Seat) {
  live status = copy_status_of(desk.sheet.party, desk.sheet.ticked_for_search(), seat)
  live plain_label = wording.copy_label(@status, to => roster.names[to].plain())
  live reason = wording.short_copy_reason(@status)
  live explanation = wording.full_copy_reason(@status, seat, roster.names)

  <div
    class="copy"
    class.closed={@reason is not none}
    class.for-the-party={@status is :leaves_short(_, _)}
  >
    <button
      aria-disabled={@status is not :open(_)}
      aria-label="{roster.names[seat].plain()}: {@plain_label}"
      aria-describedby="note-{seat}-copy"
      data-tip={@explanation}
      on.click={press(seat, @status, @explanation)}
    >
      {wording.copy_label(@status, to => roster.names[to].drawn())}
    </button>
    <small id="note-{seat}-copy">{@reason else ""}</small>
  </div>
}

fn press(seat: Seat, status: CopyStatus, explanation: Text?) {
  claim if status is :open(_) { Sheet.copy_character(_, seat) called }

  if status is :open(_) {
    desk.copy_character(seat)
  } else if explanation is some(text) {
    toasts.show(text, duration: 8s)  // A finger gets no tooltip.
  }
}
