import ./commands
import ./referee { Phase, game_after }

// Returns a game after some random moves, which stop short of its end.
fn random_game(edit rng: random.Rng) -> Game {
  var game = Game.new(edit rng)
  for _ in 0..rng.below(45) {
    next = game.after(rng.choice(game.legal_moves()) else panic("no move"))
    if next.is_over() { break }
    game = next
  }

  game
}

// A plain minimax, which prunes nothing.
fn model_lead(game: Game, move: Move, mason: Mason, turns: Int) -> Int {
  next = game.after(move)
  turns_left = if game.phase is :laying { turns - 1 } else { turns }
  if turns_left == 0 { return next.lead(mason) }
  leads = next.legal_moves().map(reply => model_lead(next, reply, mason, turns_left))
  (if next.mover == mason { leads.max() } else { leads.min() }) else next.lead(mason)
}

// Returns the moves that a full search finds equally best.
fn model_choices(game: Game, turns: Int) -> List<Move> {
  rated = game.legal_moves().map(move => (move, model_lead(game, move, game.mover, turns)))
  best = rated.map(((_, lead)) => lead).max()
  rated.filter_map(((move, lead)) => if lead == best { move } else { none })
}

test "its choice is as good as a full search's" (seed: u32) {
  set_time_limit(120s)
  var rng = random.new(seed)
  game = random_game(edit rng)
  turns = if game.legal_moves().size <= 6 { 3 } else { rng.between(1, 2) }
  expect choose(game, turns, edit rng) is some(move) and model_choices(game, turns).has(move)
}

// Counts the ways to play the next few turns.
fn count_lines(game: Game, turns: Int) -> Int {
  if turns == 0 or game.is_over() { return 1 }
  turns_left = if game.phase is :laying { turns - 1 } else { turns }
  game.legal_moves().sum(move => count_lines(game.after(move), turns_left))
}

// A full search of four turns is slow, so this takes positions that branch little.
test "four turns ahead, its choice is still as good as a full search's" {
  set_time_limit(120s)
  var rng = random.new(each(0..8))
  phase = each(Phase.laying, Phase.second_catch)
  var game = random_game(edit rng)
  while game.phase != phase or game.supply.size < 4 or count_lines(game, 2) > 200 {
    game = random_game(edit rng)
  }

  expect choose(game, 4, edit rng) is some(move) and model_choices(game, 4).has(move)
}

test "in a game of three or four pieces, it plays for the ending from the first move" {
  var rng = random.new(each(0..4))
  var game = Game.new(edit rng, each(3, 4))
  while choose(game, 4, edit rng) is some(move) {
    expect model_choices(game, 4).has(move)
    game = game.after(move)
  }
}

// Only a search of just four turns finds that Ivy should start afresh, and not build on this.
pub fn four_turn_puzzle() -> Game {
  game_after("-2 +1 -3 +2 +2 -3 +2 +3 +3 -3 -2 -2", "-2 a1, +1 c1 a1, -3 b2 a1")
}

pub const four_turn_answers: List<Text> = ["-3 i1", "-3 g1"]

test "the fourth turn can change its choice" {
  set_time_limit(120s)
  game = four_turn_puzzle()
  expect model_choices(game, 4).map(move => commands.spell(move)) == four_turn_answers

  var rng = random.new(0)
  for turns in 1..=5 {
    move = choose(game, turns, edit rng) else panic("no move")
    expect four_turn_answers.has(commands.spell(move)) == (turns == 4)
  }
}

test "of equally good moves, it launches the most of its rival's points" (seed: u32) {
  var rng = random.new(seed)
  game = random_game(edit rng)
  rival = game.mover.rival()
  move = choose(game, 1, edit rng) else panic("no move")
  expect game.after(move).wall.score(rival)
    == model_choices(game, 1).map(other => game.after(other).wall.score(rival)).min()
}

test "it launches a stone that's left within a brick's reach, and catches a piece" {
  var launches = 0
  for seed in 0..50 {
    var rng = random.new(seed)
    var game = Game.new(edit rng)
    game = game.after(game.legal_moves()[0])
    stone = game.wall.blocks()[0].piece
    if not game.supply[..3].any(piece => piece.pull + stone.pull > 0) { continue }

    game = game.after(choose(game, 1, edit rng) else panic("no move"))
    expect game.wall.is_bare()
    expect choose(game, 1, edit rng) is some(:grab(_))
    launches += 1
  }

  expect launches > 0
}

test "it beats a mason who plays at random, from either seat" {
  seat = each(Mason.all)
  var wins = 0
  for seed in 0..20 {
    var rng = random.new(seed)
    var game = Game.new(edit rng)
    while not game.is_over() {
      move = if game.mover == seat {
        choose(game, 2, edit rng)
      } else {
        rng.choice(game.legal_moves())
      }

      game = game.after(move else panic("no move"))
    }

    expect choose(game, 2, edit rng) is none
    if game.lead(seat) > 0 { wins += 1 }
  }

  expect wins >= 18
}
