import ./commands
import ./helpers { piece_named }
import ./history { games_in, random_history }
import ./places
import ./report

// Starts a game whose supply is just these pieces. The rest of the set is in the sky.
pub fn game_with(labels: Str) -> Game {
  var rng = random.new(0)
  var game = Game.new(edit rng)
  game.supply = labels.words().map(label => piece_named(label))
  game.sky = Piece.all.flat_map(
    piece => List.filled(piece.copies - game.supply.count(other => other == piece), piece)
  )
  game
}

// Reads a move as a player would type it, such as "+3 c1 a1" or "pass".
pub fn move_of(line: Str) -> Move {
  command = commands.parse(line) catch _ { panic("not a command") }
  :play(move) = command else panic("not a move")
  move
}

// Plays moves that are separated by commas.
fn Game.play_all(edit self, moves: Str) {
  for line in moves.split(',') {
    move = move_of(line)
    expect @refusal(move) is none
    self = @after(move)
  }
}

// Returns the game with this supply, after moves that are separated by commas.
pub fn game_after(supply: Str, moves: Str) -> Game {
  var game = game_with(supply)
  game.play_all(moves)
  game
}

test "the first three pieces are on offer, and on bare ground so is the first stone" {
  var game = game_with("+1 +2 +1 +3 -4 -2")
  expect game.refusal(move_of("-2 a1")) == :not_on_offer
  game.play_all("-4 a1")
  expect game.refusal(move_of(each("-2 c1", "+3 c1 a1"))) == :not_on_offer
  expect game.refusal(move_of("+2 c1")) == :flawed(:loose_brick)
  expect game.refusal(move_of("hand +2 c1 a1")) == :not_in_hand
  game.play_all("+2 c1 a1")
  expect game.refusal(move_of("+3 e1 c1")) is none
}

test "each mason may catch one piece of a section, and the rest is lost" {
  var game = game_with("-4 +1 +2 +3 -2 -2")
  lost_before = game.sky.size
  game.play_all("-4 a1, +1 c1 a1, +2 b2 a1")
  expect game.lead(:ash) == 2
  expect game.refusal(move_of("catch +1")) == :nothing_to_catch

  game.play_all("+3 a3 b2")
  expect game.wall.is_bare() and game.rising.size == 4 and game.mover == :ivy
  expect game.refusal(move_of("-2 a1")) == :must_catch_first
  game.play_all("catch +3")
  expect game.refusal(move_of("catch +3")) == :not_rising
  game.play_all("pass")

  expect game.refusal(move_of("catch +1")) == :nothing_to_catch
  expect game.hand(:ivy).pieces == [:strong_brick] and game.hand(:ash).pieces.is_empty()
  expect game.sky[lost_before..] == [:heavy_stone, :weak_brick, :middle_brick]
  expect game.mover == :ash and game.lead(:ash) == 0
}

test "a mason can't lay from their hand twice running" {
  var game = game_with("-2 +3 -2 +3 -4 -4 -4 -3")
  for _ in 0..2 { game.play_all("-2 a1, +3 c1 a1, catch +3, catch -2") }

  game.play_all("hand -2 a1, -4 c1")
  expect game.refusal(move_of("hand -2 e1")) == :hand_is_resting
  game.play_all("-4 e1, -4 g1, hand -2 i1")
}

test "the game ends with the supply, after any catches" {
  var game = game_with("-4 -2 +3")
  game.play_all("-4 i1, -2 a1, +3 c1 a1, catch -2, pass")
  expect game.is_over() and game.lead(:ash) == 1
  expect game.refusal(move_of("hand -2 a1")) == :game_over
  expect report.ending(game) == "The supply is used up. Ash wins, 1 to 0."
}

test "the game ends if the ground is bare and the mover has no stone" {
  var game = game_with("-2 +3 +1")
  catches_stone = each(true, false)
  game.play_all("-2 a1, +3 c1 a1, pass")
  game.play_all(if catches_stone { "catch -2" } else { "pass" })
  expect game.is_over() == not catches_stone
  if game.is_over() {
    expect report.ending(game)
      == "The ground is bare, and Ash has no stone to lay. It's a draw, 0 all."
  }
}

test "with as many pieces, the mason who built higher wins" {
  var game = game_with("-2 -2 -2 -2")
  game.play_all("-2 a1, -2 c1, -2 e1, -2 b2")
  expect report.ending(game) == "The supply is used up. Ivy wins, 3 to 2."
}

test "equal scores are a draw, whoever has more pieces" {
  game = game_after("-2 -2 -2 -2 -2", "-2 a1, -2 c1, -2 e1, -2 b2, -2 g1")
  expect report.ending(game) == "The supply is used up. It's a draw, 3 all."
}

test "the wall has room for the whole set" { expect whole_set().size <= place_count }

test "a full game has the whole set" { expect whole_set().size == set_size }

test "a quick game has the first pieces of the full supply, and never any others" (
  seed: Int,
  piece_count: PieceCount,
) {
  var rng = random.new(seed)
  full = Game.new(edit rng)
  dealt = full.supply[..piece_count]
  played = random_history(seed, piece_count)
  games = games_in(played)
  expect games[0].supply == dealt

  for game in games {
    laid = (game.wall.blocks() + game.rising).map(block => block.piece)
    found = game.supply + laid + game.hand(:ash).pieces + game.hand(:ivy).pieces + game.sky
    expect found.sorted_by(piece => piece.pull) == dealt.sorted_by(piece => piece.pull)
  }

  expect played.game.is_over()
}

fn count_allowed_moves(game: Game) -> Int {
  var count = if game.refusal(:let_go) is none { 1 } else { 0 }
  for piece in Piece.all {
    if game.refusal(:grab(piece)) is none { count += 1 }
    for place in places.all {
      for mortar in -1..place_count {
        count += Source.all.count(
          source => game.refusal(:lay(Lay { source, piece, place, mortar: Place.of(mortar) }))
            is none
        )
      }
    }
  }

  count
}

test "every allowed move is listed, and there's one until the game is over" (seed: u32) {
  var rng = random.new(seed)
  played = random_history(seed)
  for game in games_in(played) {
    if rng.chance(0.1) { expect game.legal_moves().size == count_allowed_moves(game) }
  }

  expect played.game.is_over()
}
