// Who can sit in a mason's seat.
import ./computer { Turns }

pub const master_lookahead = 4

// `lookahead` is how many turns the computer searches to move for this player. A person is asked.
pub table Player | lookahead: Turns? {
  human          | none
  apprentice     | 1
  journeyman     | 2
  master         | master_lookahead
}
