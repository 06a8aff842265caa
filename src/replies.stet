// Asks the computer for a move, in a way that gives the same answer each time.
import random
import ./computer { Turns }
import ./history { History, have_same_moves }
import ./players { master_lookahead }
import ./referee { Game, Move }

// Each move has a generator of its own, so that a reply doesn't depend on the searches before it.
pub fn reply(history: History, turns: Turns) -> Move {
  var rng = random.stream(history.seed, history.steps.size)
  think(history.game, turns, edit rng)
}

pub proof fn moves_decide_reply(a: History, b: History, turns: Turns) {
  require have_same_moves(a, b)
  claim if reply(a, turns) returns first and reply(b, turns) returns second { first == second }

  history.moves_decide_game(a, b)
}

pub fn hint(game: Game) -> Move {
  var rng = random.new(0)
  think(game, master_lookahead, edit rng)
}

fn think(game: Game, turns: Turns, edit rng: random.Rng) -> Move {
  computer.choose(game, turns, edit rng) else panic("a game that isn't over has a move")
}
