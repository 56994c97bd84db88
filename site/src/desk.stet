// The sheet that's being filled in, and what follows from it.
import ./rules/guild { Obstacle }
import ./rules/party { Choice, Seat }
import ./rules/sheet { Sheet }
import ./rules/standing { standing_of }

pub var sheet = Sheet()
pub live standing = standing_of(@sheet.party, @sheet.obstacles)

pub fn set_obstacle(obstacle: Obstacle, is_ticked: Bool) {
  @sheet.set_obstacle(obstacle, is_ticked)
}

pub fn choose(seat: Seat, choice: Choice) { @sheet.choose(seat, choice) }

pub fn erase(seat: Seat, choice: Choice) { @sheet.erase(seat, choice) }

pub fn fill_blanks() { @sheet.fill_blanks(u32(Random.below(1_000_000))) }
