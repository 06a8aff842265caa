// Who can sit in a mason's seat.

// `lookahead` is how many turns the computer searches, to move for this player or give them a hint.
pub table Player | lookahead: Int {
  human          | 4
  apprentice     | 1
  journeyman     | 2
  master         | 4
}
