import ../desk
import ../roster
import ../rules/guild { Skill }
import ../rules/options { Status, status_of }
import ../rules/party { Choice, Seat }
import ../rules/sheet { Sheet }
import ../rules/ways_out { Entry }
import ../wording
import ./explaining { explain }
import ./marks { TickBox }

// An option that's closed for the sake of the whole party is news, so it stands out from the rest.
table class_of(status: Status) -> Literal {
  :chosen                               => "chosen"
  :open                                 => "open"
  :closed(:objection(:leaves_short(_))) => "closed for-the-party"
  :closed(_)                            => "closed"
}

// One calling or skill of one character.
pub view Option(seat: Seat, choice: Choice) {
  live status = status_of(desk.sheet.party, desk.sheet.ticked_for_search(), seat, choice)
  live title = wording.title_of(choice)
  live note_id: HtmlName = match choice {
    :calling(calling) => "note-{seat}-{calling.name}"
    :skill(skill) => "note-{seat}-{skill.name}"
  }

  live explanation = if @status is :closed(reason) {
    wording.full_reason(reason, choice, roster.names[seat])
  } else {
    wording.describe(choice, desk.sheet)
  }

  <button
    class="option plain {class_of(@status)}"
    class.circled={desk.in_the_way.has(Entry { seat, choice })}
    role="checkbox"
    aria-checked={@status is :chosen}
    aria-disabled={@status is :closed(_)}
    aria-label="{@title} for {roster.names[seat].plain}"
    aria-describedby={@note_id}
    data-tip={@explanation}
    data-tip-side="right"
    on.click={press(seat, choice, @status, @explanation)}
  >
    <TickBox is_ticked={@status is :chosen}/>
    <span><span class="title">{@title}</span></span>
    <small class="small-print" id={@note_id}>
      match (@status, choice) {
        (:closed(reason), _) => "{wording.short_reason(reason, choice)}"
        (_, :calling(calling)) => "{wording.motto_of(calling)}"
        (_, :skill(skill)) => <Uses skill={skill}/>
      }
    </small>
  </button>
}

fn press(seat: Seat, choice: Choice, status: Status, explanation: Str) {
  claim if status is :open { Sheet.choose(_, seat, choice) called }
  claim if status is :chosen { Sheet.untick(_, seat, choice) called }

  match status {
    :chosen => desk.untick(seat, choice)
    :open => desk.choose(seat, choice)
    :closed(_) => explain(explanation)
  }
}

// The obstacles that a skill handles, with tonight's in bold.
view Uses(skill: Skill) {
  for at, obstacle in desk.sheet.uses_of(skill) key at {
    name = obstacle.short_name().drawn()
    if at > 0 { ", " }
    if desk.sheet.ticked_in_turn.has(obstacle) { <b>{name}</b> } else { "{name}" }
  }
}
