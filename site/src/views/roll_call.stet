import ../desk
import ../roster
import ../rules/attendance { Cover, covers_of }
import ../rules/guild { Obstacle, Skill }
import ../rules/party { Seat, party_size }
import ../wording
import ./marks { AbsentStamp, Arms, ObstacleIcon, id_of }

pub view RollCall() {
  live covers = covers_of(desk.sheet, roster.absent)

  <section id="roll-call">
    <header class="part-heading">
      <h2><span>"III. "</span>"Roll Call"</h2>
      <p>"Mark someone absent to see who covers for them."</p>
    </header>
    <div class="members">
      for seat in 0..party_size { <Member seat={seat}/> }
    </div>
    <div class="summary" role="status"><Summary covers={@covers}/></div>
    <ul class="covers">
      for cover in @covers key id_of(cover.obstacle) { <CoverCard cover={cover}/> }
    </ul>
  </section>
}

view Member(seat: Seat) {
  live character = desk.sheet.party[seat]
  live is_absent = roster.absent.has(seat)

  <button
    class="member plain"
    aria-pressed={@is_absent}
    aria-label="Mark {roster.names[seat].plain} absent"
    on.click={roster.set_absent(seat, not @is_absent)}
  >
    <span class="portrait"><Arms calling={@character.calling}/></span>
    <span class="who">
      <span class="name">{roster.names[seat].drawn()}</span>
      <small>{@character.calling?.title else "No calling yet"}</small>
    </span>
    <span class="mark">
      if @is_absent { <AbsentStamp/> } else { <u>"Mark absent"</u> }
    </span>
  </button>
}

view Summary(covers: List<Cover>) {
  live on_one = covers.filter(cover => cover.present.size == 1).map(cover => cover.obstacle)
  live on_nobody = covers.filter(cover => cover.present.is_empty()).map(cover => cover.obstacle)

  <b>
    match roster.absent.size {
      0 => "Everyone is here."
      1 => "{roster.name_series(roster.absent)} is absent."
      else => "{roster.name_series(roster.absent)} are absent."
    }
  </b>
  if not @on_nobody.is_empty() {
    <span class="stranded">
      "Nobody here can handle {wording.obstacle_series(@on_nobody, "or")}."
    </span>
  }
  if not @on_one.is_empty() {
    <span>"Resting on one person: {wording.obstacle_series(@on_one, "and")}."</span>
  }
  if covers.is_empty() {
    <span>"No obstacles are ticked, so there’s nothing to cover."</span>
  } else if @on_one.is_empty() and @on_nobody.is_empty() {
    <span>"Every obstacle has someone to spare."</span>
  }
}

table depth_of(hands: Int) -> Str {
  0    => "Nobody"
  1    => "Rests on one"
  else => "Safe"
}

view CoverCard(cover: Cover) {
  <li
    class="cover"
    class.thin={cover.present.size == 1}
    class.bare={cover.present.is_empty()}
    id="cover-{id_of(cover.obstacle)}"
  >
    <header>
      <h3><ObstacleIcon obstacle={cover.obstacle}/>{cover.obstacle.name().drawn()}</h3>
      <span class="depth">{depth_of(cover.present.size)}</span>
    </header>
    <p>{sentence_for(cover)}</p>
    for seat in cover.present + cover.missing { <Hand seat={seat} obstacle={cover.obstacle}/> }
  </li>
}

fn sentence_for(cover: Cover) -> Text {
  present = roster.name_series(cover.present)
  missing = roster.name_series(cover.missing)
  match (cover.present.size, cover.missing.size) {
    (0, 0) => "Nobody has {wording.skills_for(cover.obstacle)} yet."
    (0, _) => "Nobody covers for {missing}."
    (1, 0) => "{present} has no understudy yet."
    (1, _) => "{present} covers for {missing}."
    (_, 0) => "{present} can each do it."
    else => "{present} cover for {missing}."
  }
}

// Someone who handles an obstacle, and the skill that they'd use.
view Hand(seat: Seat, obstacle: Obstacle) {
  live character = desk.sheet.party[seat]
  live skills = Skill.all.filter(skill => @character.skills.has(skill) and skill.handles(obstacle))
  live line = "{roster.names[seat].drawn()}, with {wording.skill_series(@skills, "or")}"

  <div class="hand">
    <Arms calling={@character.calling}/>
    if roster.absent.has(seat) { <s>{@line}</s> } else { <i>{@line}</i> }
  </div>
}
