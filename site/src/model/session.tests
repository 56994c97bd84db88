// Takes each step that a game master can, both on the page and in the model.
import random
import test_tabs { BrowserTab, css, wait }
import ../rules/guild { Obstacle, OwnObstacle, Skill }
import ./plain { Paper, names_for, remedies, titles }

pub data Session {
  tab: BrowserTab,
  paper: Paper = Paper {},
  earlier: List<Paper> = [],
  later: List<Paper> = [],
  is_absent: [Bool; 5] = [false; 5],
  typed_names: List<Text> = ["", "", "", "", ""],
}

pub fn Session.name(self, seat: Int) -> Text { names_for(@typed_names)[seat] }

// Rolls until it gets a step that can be taken. Redo seldom can, so it has many faces.
pub fn Session.take_a_step(edit self, edit dice: random.Rng) {
  seat = dice.below(5)
  open = @paper.open_options(seat)
  ticks = copy @paper.party[seat]
  match dice.below(36) {
    0..=11 if not open.is_empty() => @press_option(seat, open[dice.below(open.size)])
    12..=16 if not ticks.is_empty() => @press_option(seat, ticks[dice.below(ticks.size)])
    17 => @press_option(seat, titles[dice.below(titles.size)])
    18..=22 => @press_obstacle(@paper.listed()[dice.below(10 + @paper.own.size)])
    23..=25 => @press_absent(seat)
    26 | 27 if not @earlier.is_empty() => @undo()
    28..=31 if not @later.is_empty() => @redo()
    32 if @paper.blanks() > 0 and @paper.is_possible() => @fill_blanks()
    33 if @paper.blanks() < 15 => @erase_party()
    34 => @reload()
    35 => wait(1h)
    else => @take_a_step(edit dice)
  }
}

pub fn Session.press_option(edit self, seat: Int, title: Str) {
  // A test can't click a closed option, though a person can.
  @tab.press_in("{title} for {@name(seat)}", "enter")
  if @paper.party[seat].has(title) {
    @change_to(@paper.without_tick(seat, title))
  } else if @paper.with_tick(seat, title).is_possible() {
    @change_to(@paper.with_tick(seat, title))
  }
}

pub fn Session.press_copy(edit self, seat: Int) {
  @tab.press_in(css("#character-{seat} .copy button"), "enter")
  to = @paper.first_blank() else return
  copied = @paper.with_copy(seat, to)
  if not @paper.party[seat].is_empty() and copied.is_possible() { @change_to(copied) }
}

pub fn Session.press_obstacle(edit self, obstacle: Obstacle) {
  @tab.click(obstacle.name().plain)
  if @paper.tonight.has(obstacle) {
    @change_to(@paper.without_obstacle(obstacle))
  } else {
    @change_to(@paper.with_obstacle(obstacle))
  }
}

// Adds, edits or removes one of the game master's obstacles. Most get few skills, to be hard.
pub fn Session.change_own(edit self, name: Str, edit dice: random.Rng) {
  skills = List.filled_by([1, 1, 2, 3][dice.below(4)], _ => Skill.all[dice.below(10)])
  written = Obstacle.own(OwnObstacle { id: 0, name, skills })
  at = dice.below(6)
  if at >= @paper.own.size {
    @tab.click("Add an obstacle")
    @fill_form(written, "Add")
    @change_to(Paper { ..@paper, own: @paper.own + [written] }.with_obstacle(written))
    return
  }

  chosen = copy @paper.own[at]
  if dice.below(3) == 0 {
    @tab.click("Remove {chosen.name().plain}")
    @change_to(@paper.replacing(chosen, []))
  } else {
    @tab.click("Edit {chosen.name().plain}")
    for title in remedies(chosen) { @tab.click(title) }
    @fill_form(written, "Save")
    @change_to(@paper.replacing(chosen, [written]))
  }
}

fn Session.fill_form(self, obstacle: Obstacle, button: Str) {
  @tab.type("Name", obstacle.name().plain)
  for title in remedies(obstacle) { @tab.click(title) }
  @tab.click(button)
}

pub fn Session.press_absent(edit self, seat: Int) {
  @tab.click("Mark {@name(seat)} absent")
  @is_absent[seat] = not @is_absent[seat]
}

pub fn Session.rename(edit self, seat: Int, name: Str) {
  @tab.type("Name of character {seat + 1}", name)
  @typed_names[seat] = name
}

fn Session.undo(edit self) {
  paper = @earlier.remove(@earlier.size - 1)
  @tab.click("Undo")
  @later.push(replace(edit @paper, paper))
}

fn Session.redo(edit self) {
  paper = @later.remove(@later.size - 1)
  @tab.click("Redo")
  @earlier.push(replace(edit @paper, paper))
}

// The clerk may write any ready party that keeps the choices, so the model copies the page's.
pub fn Session.fill_blanks(edit self) {
  @tab.click("Fill in the blanks")
  party = List.filled_by(5, seat => @tab.texts(css("#character-{seat} [aria-checked=true] .title")))
  filled = Paper { ..@paper, party }
  expect filled.blanks() == 0 and filled.is_possible()
  for seat, ticks in @paper.party { expect ticks.all(tick => party[seat].has(tick)) }
  @change_to(filled)
}

fn Session.erase_party(edit self) {
  @tab.click("Erase party")
  @change_to(@paper.blank())
}

fn Session.reload(edit self) {
  @tab.reload()
  @earlier.clear()
  @later.clear()
}

fn Session.change_to(edit self, take paper: Paper) {
  @earlier.push(replace(edit @paper, paper))
  @later.clear()
}
