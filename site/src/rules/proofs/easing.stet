// Unticking never makes a party impossible.
import ../guild { Obstacle }
import ../party { Character, is_completable }

pub proof fn fewer_obstacles_are_easier(drafts: [Character], fewer: [Obstacle], more: [Obstacle]) {
  require every obstacle in fewer { more.has(obstacle) }
  claim if is_completable(drafts, more) { is_completable(drafts, fewer) }
}
