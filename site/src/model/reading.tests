// Reads the page back, and compares it with the model.
import test_tabs { css }
import ../steps { chosen, keys_lost_in_a_crash, open_options }
import ./attendance { check_obstacle_notes, check_roll_call }
import ./reasons { check_copy_button, check_reasons, check_verdict }
import ./session { Session }

// Reasons are slow to read, so this reads only one character's.
pub fn check_page(session: Session, seat: Int) {
  check_ticks(session)
  check_tools(session)
  check_verdict(session)
  check_reasons(session, seat)
  for from in 0..5 { check_copy_button(session, from) }
  check_obstacle_notes(session)
  check_roll_call(session)
  expect keys_lost_in_a_crash(session.tab) == []
}

fn check_ticks(session: Session) {
  (tab, paper) = (session.tab, session.paper)
  expect tab.texts(css(".obstacle[aria-checked=true] .title"))
    == paper.tonight.map(it => it.name().plain)
  expect tab.texts(css(".obstacle .title")) == paper.listed().map(it => it.name().plain)
  expect chosen(tab) == paper.party.map(ticks => ticks.join(", "))
  for seat in 0..5 { expect open_options(tab, seat) == paper.open_options(seat) }
}

fn check_tools(session: Session) {
  (tab, paper) = (session.tab, session.paper)
  expect tab.is_disabled("Undo") == session.earlier.is_empty()
  expect tab.is_disabled("Redo") == session.later.is_empty()
  expect tab.is_visible("Add an obstacle") == (paper.own.size < 6)
  expect tab.is_disabled("Erase party") == (paper.blanks() == 15)
  expect tab.is_enabled("Fill in the blanks") == (paper.blanks() > 0 and paper.is_possible())
}
