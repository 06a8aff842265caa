import random
import ./history { random_history }
import ./pieces { Piece }
import ./places
import ./referee { Lay, Source }

test "whatever is saved reads back as the same game" (
  seed: Int,
  piece_count: PieceCount,
  players: [Player; 2],
) {
  var rng = random.new(seed), history = random_history(seed, each(piece_count, set_size))
  stop = rng.below(60)
  if stop < history.steps.size { history.take_back(stop) }

  expect decode(encode(history, players)) == (history, players)
}

test "every move there is reads back from its line" {
  var moves = [Move.let_go] + Piece.all.map(piece => Move.grab(piece))
  (source, piece) = (each(Source.all), each(Piece.all))
  for place in places.all {
    moves.push(:lay(Lay { source, piece, place, mortar: none }))
    for mortar in places.all { moves.push(:lay(Lay { source, piece, place, mortar })) }
  }

  for move in moves {
    expect read_move(Line { number: 5, text: commands.spell(move) }) == move
  }
}

const heading = "bricks 1\nseed 20\nash human\nivy master\n"

test "an edited file may have blank lines, Windows line ends, capitals and extra spaces" {
  (history, players) = decode(
    "\u{feff}\r\nbricks 1\r\n \t\r\nSeed  20 \r\nash human\r\nIvy MASTER\r\n\r\n -3  A1\r\n\n+3 c1\ta1"
  )
  expect encode(history, players) == "{heading}-3 a1\n+3 c1 a1\n"
}

test "the seed's line gives the number of pieces, unless the game is a full one" {
  (given, supply_size, saved) = each(
    ("seed 20", 29, "seed 20"),
    ("seed 20 pieces 29", 29, "seed 20"),
    ("seed 20 pieces 28", 28, "seed 20 pieces 28"),
    ("Seed -5  PIECES 3 ", 3, "seed -5 pieces 3"),
  )
  (history, players) = decode(heading.replace("seed 20", given))
  expect history.game.supply.size == supply_size
  expect encode(history, players) == heading.replace("seed 20", saved)
}

test "a bad heading is rejected at its first bad line" {
  (text, number, reason) = each(
    ("", 1, "A saved game begins"),
    ("\nbricks 2\nseed x\n", 2, "A saved game begins"),
    ("bricks 1\n", 2, "Expected a seed"),
    ("bricks 1\nseed 20 21\n", 2, "Expected a seed"),
    ("bricks 1\nseed 9223372036854775808\n", 2, "Expected a seed"),
    ("bricks 1\nseed 20 pieces\n", 2, "Expected a seed"),
    ("bricks 1\nseed 20 pieces 6 7\n", 2, "Expected a seed"),
    ("bricks 1\nseed 20 pieces 2\n", 2, "Expected from 3 to 29 pieces."),
    ("bricks 1\nseed 20 pieces 30\n", 2, "Expected from 3 to 29 pieces."),
    ("bricks 1\nseed 20 pieces few\n", 2, "Expected from 3 to 29 pieces."),
    ("bricks 1\nseed 20\nivy human\nash human\n", 3, "Expected \"ash\""),
    ("bricks 1\nseed 20\nash human\nivy wizard\n", 4, "Expected \"ivy\""),
    ("bricks 1\nseed 20\nash human\n\n-3 a1\n", 5, "Expected \"ivy\""),
    ("bricks 1\nseed 20\nash human", 4, "Expected \"ivy\""),
  )
  bad = bad_line(text) else panic("it was accepted")
  expect bad.number == number and bad.reason.starts_with(reason)
}

fn bad_line(text: Str) -> BadLine? {
  _ = decode(text) catch bad { return bad }
  none
}

test "a command that isn't a move is rejected" {
  line = each("undo", "hint", "moves", "quit", "save", "save g.txt", "try -2 e1", "seed 20")
  expect bad_line("{heading}-3 a1\n{line}\n") == BadLine { number: 6, reason: "That isn't a move." }
}

test "a bad move gets the prompt's reason, ahead of any later mistake" {
  (line, reason) = each(
    ("-5 a1", commands.Mistake.unknown_piece.message),
    ("-3 b1", commands.Mistake.unknown_place.message),
    ("-4 a1", report.refusal(:not_on_offer)),
    ("pass", report.refusal(:nothing_to_catch)),
  )
  expect bad_line("{heading}{line}\noops\n") == BadLine { number: 5, reason }
}
