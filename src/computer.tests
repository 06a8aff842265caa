// Returns a game after some random moves, which stop short of its end.
fn random_game(edit rng: random.Rng) -> Game {
  var game = Game.new(edit rng)
  for _ in 0..rng.below(45) {
    next = game.after(rng.choice(game.legal_moves()) else panic("no move"))
    if next.is_over() { break }
    game = next
  }

  game
}

// A plain minimax, which prunes nothing.
fn model_lead(game: Game, move: Move, mason: Mason, turns: Int) -> Int {
  next = game.after(move)
  turns_left = if game.phase is :laying { turns - 1 } else { turns }
  if turns_left == 0 { return next.lead(mason) }
  leads = next.legal_moves().map(reply => model_lead(next, reply, mason, turns_left))
  (if next.mover == mason { leads.max() } else { leads.min() }) else next.lead(mason)
}

test "its choice is as good as a full search's" (seed: u32) {
  set_time_limit(120s)
  var rng = random.new(seed)
  game = random_game(edit rng)
  turns = if game.legal_moves().size <= 6 { 3 } else { rng.between(1, 2) }
  move = choose(game, turns, edit rng) else panic("no move")
  leads = game.legal_moves().map(other => model_lead(game, other, game.mover, turns))
  expect model_lead(game, move, game.mover, turns) == leads.max()
}

test "it launches a stone that's left within a brick's reach, and catches a piece" {
  var launches = 0
  for seed in 0..50 {
    var rng = random.new(seed)
    var game = Game.new(edit rng)
    game = game.after(game.legal_moves()[0])
    stone = game.wall.blocks()[0].piece
    if not game.supply[..3].any(piece => piece.pull + stone.pull > 0) { continue }

    game = game.after(choose(game, 1, edit rng) else panic("no move"))
    expect game.wall.is_bare()
    expect choose(game, 1, edit rng) is some(:grab(_))
    launches += 1
  }

  expect launches > 0
}

test "it beats a mason who plays at random, from either seat" {
  seat = each(Mason.all)
  var wins = 0
  for seed in 0..20 {
    var rng = random.new(seed)
    var game = Game.new(edit rng)
    while not game.is_over() {
      move = if game.mover == seat {
        choose(game, 2, edit rng)
      } else {
        rng.choice(game.legal_moves())
      }

      game = game.after(move else panic("no move"))
    }

    expect choose(game, 2, edit rng) is none
    if game.lead(seat) > 0 { wins += 1 }
  }

  expect wins >= 18
}
