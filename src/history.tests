// Makes random moves, until the referee lists none.
pub fn random_history(seed: Int, piece_count: PieceCount = set_size) -> History {
  var rng = random.new(seed), history = History.new(seed, piece_count)
  while rng.choice(history.game.legal_moves()) is some(move) { history.play(move) }
  history
}

// Returns the game at the start, and after each move.
pub fn games_in(history: History) -> List<Game> {
  history.steps.map(step => step.game) + [history.game]
}
