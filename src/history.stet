// A game together with the moves that stand, which are all that it takes to make it again.
must not panic

import random
import ./pieces { Piece, PieceCount, set_size }
import ./referee { Game, Move }

// A move, and the game that it was made in.
pub data Step { game: Game, move: Move }

pub type History {
  pub readonly seed: Int,
  pub readonly piece_count: PieceCount,
  pub readonly steps: List<Step>,
  pub readonly game: Game,
}
  // The game is just what the moves that stand make from the start, by the referee's rules.
  claim game_at(@steps, @game, 0) == start(@seed, @piece_count)
  claim every at, step in @steps {
    step.game.refusal(step.move) is none
      and game_at(@steps, @game, at + 1) == step.game.after(step.move)
  }

// The game as it was after this many moves.
spec fn game_at(steps: [Step], latest: Game, count: Int) -> Game {
  if 0 <= count < steps.size { steps[count].game } else { latest }
}

fn start(seed: Int, piece_count: PieceCount) -> Game {
  var rng = random.new(seed)
  Game.new(edit rng, piece_count)
}

// A quick game has just the first pieces of its seed's full supply, and a full one the whole set.
pub proof fn supply_is_start_of_full(seed: Int, piece_count: PieceCount) {
  claim start(seed, piece_count).supply == start(seed, 29).supply[..piece_count]
  claim every piece: Piece { start(seed, 29).supply.count_of(piece) == piece.copies }
}

pub fn History.new(seed: Int, piece_count: PieceCount = set_size) -> History {
  claim result.seed == seed and result.piece_count == piece_count and result.steps.is_empty()

  History { seed, piece_count, steps: [], game: start(seed, piece_count) }
}

pub fn History.is_quick(self) -> Bool { @piece_count < set_size }

pub fn History.play(edit self, move: Move) {
  proved require @game.refusal(move) is none
  claim @seed == old @seed and @piece_count == old @piece_count
  claim @steps == old @steps + [Step { game: old @game, move }]

  next = @game.after(move)
  @steps.push(Step { game: replace(edit @game, next), move })
}

// Takes back the move at this position, and all that followed it.
pub fn History.take_back(edit self, at: Size) {
  proved require at < @steps.size
  claim @seed == old @seed and @piece_count == old @piece_count
  claim @steps == (old @steps)[..at] and @game == (old @steps)[at].game

  @game = @steps[at].game
  @steps.truncate(at)
}

// However two games were played, taken back or resumed, the same start and moves make them equal.
pub proof fn moves_decide_game(a: History, b: History) {
  require have_same_moves(a, b)
  claim a.game == b.game

  agree_after(a, b, a.steps.size)
}

pub spec fn have_same_moves(a: History, b: History) -> Bool {
  a.seed == b.seed
    and a.piece_count == b.piece_count
    and a.steps.size == b.steps.size
    and every at in 0..a.steps.size { a.steps[at].move == b.steps[at].move }
}

proof fn agree_after(a: History, b: History, count: Int) {
  require have_same_moves(a, b) and 0 <= count <= a.steps.size
  claim game_at(a.steps, a.game, count) == game_at(b.steps, b.game, count)

  if count > 0 { agree_after(a, b, count - 1) }
}
