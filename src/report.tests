import random
import ./history { games_in, random_history }
import ./referee { game_after, game_with, move_of }

// Returns the lines of a position that are under the ground.
fn under_ground(game: Game) -> Text {
  position(game).lines().split_where(line => line.ends_with("─")).last()?.join("\n")
    else panic("nothing is printed")
}

test "on bare ground, the offer has the first stone, however far back it is" {
  expect position(game_with("+1 +2 +1 +3 -4 -2"))
    .ends_with("Offer  +1 +2 +1\nThen   +3\nOffer  -4\nThen   -2")
  expect position(game_with("+1 +2 -3 +3 -4")).ends_with("Offer  +1 +2 -3\nThen   +3 -4")

  // That ends when the wall is begun, and starts again if it all floats away.
  supply = "+1 +3 +1 +2 +2 -2 -4 -3"
  expect position(game_after(supply, "-2 a1")).ends_with("Offer  +1 +3 +1\nThen   +2 +2 -4 -3")
  expect position(game_after(supply, "-2 a1, +3 c1 a1, pass, pass"))
    .ends_with("Offer  +1 +1 +2\nThen   +2\nOffer  -4\nThen   -3")
}

// Each mason has caught a piece, and it's Ash's turn.
const both_catch = "-2 a1, +3 c1 a1, catch +3, catch -2"

test "each move is announced, with the pile that its piece came from" {
  var game = game_with("-2 +3 -2 +3")
  for (line, announcement) in [
    ("-2 a1", "Ash lays a -2 stone at a1."),
    ("+3 c1 a1", "Ivy lays a +3 brick at c1, mortared to a1."),
    ("catch +3", "Ivy catches a +3."),
    ("catch -2", "Ash catches a -2."),
    ("hand -2 e1", "Ash lays a caught -2 stone at e1."),
    ("hand +3 g1 e1", "Ivy lays a caught +3 brick at g1, mortared to e1."),
    ("pass", "Ivy lets it go."),
  ] {
    (mason, move) = (game.mover, move_of(line))
    expect game.refusal(move) is none
    game = game.after(move)
    expect event(mason, move, game).lines()[0] == announcement
  }
}

test "a hand is shown as resting until its mason has laid from the supply" {
  supply = "-2 +3 -2 +3 -4 -3 -4"
  moves = "{both_catch}, {both_catch}, hand -2 a1, -4 c1"
  expect under_ground(game_after(supply, moves)) == """
    Ash    1 point, holding -2 (resting for a turn)
    Ivy    1 point, holding +3 +3
    Sky    22 pieces
    Offer  -3 -4
    """
  expect under_ground(game_after(supply, "{moves}, -3 b2, -4 e1")) == """
    Ash    3 points, holding -2
    Ivy    2 points, holding +3 +3
    Sky    22 pieces
    Offer  nothing
    """
}

test "a refused move is told why" {
  (moves, line, answer) = each(
    ("-2 a1", "-2 a1", "That place is taken."),
    ("-2 a1, +3 c1 a1", "-4 a1", "A section is rising. Catch a piece of it, or pass."),
    ("-2 a1, +3 c1 a1, catch +3", "catch +3", "There's no such piece left in the section."),
    (
      "{both_catch}, {both_catch}, hand -2 a1, -4 c1",
      "hand -2 e1",
      "Your last piece came from your hand, so take this one from the offer.",
    ),
  )
  reason = game_after("-2 +3 -2 +3 -4 -3 -4", moves).refusal(move_of(line))
  expect reason.map(found => refusal(found)) == answer
}

test "a tried catch is only said to be allowed" {
  game = game_after("-2 +3", "-2 a1, +3 c1 a1")
  move = move_of(each("catch -2", "pass"))
  expect game.refusal(move) is none
  expect preview(move, game.after(move)) == "That's allowed."
}

// Reads back the pieces on the lines that have this heading.
fn pieces_after(heading: Str, printed: Str) -> List<Piece> {
  lines = printed.lines().filter(line => line.starts_with(heading))
  lines.flat_map(line => line.words().filter_map(word => Piece.parse(word)))
}

// Lets any rising section go.
fn after_passes(take game: Game) -> Game {
  while game.refusal(:let_go) is none { game = game.after(:let_go) }
  game
}

// The referee's answers say what's on offer here, so the Offer line can't drift from them.
fn check_position(game: Game) {
  printed = position(game)
  offer = pieces_after("Offer", printed)
  next = after_passes(game)
  for piece in Piece.all {
    move: Move = :lay(Lay { source: :supply, piece, place: 0, mortar: none })
    if not next.is_over() {
      expect offer.has(piece) == (next.refusal(move) != :not_on_offer)
    }
  }

  // A person reads the same supply as the computer does, in the same order.
  listed = printed.cut_text("\nSky").1 else panic("the sky isn't shown")
  expect listed.words().filter_map(word => Piece.parse(word)) == game.supply

  for mason in Mason.all {
    expect printed.contains("\n{mason.title}    {game.wall.score(mason)} point")
    expect pieces_after(mason.title, printed) == game.hand(mason).pieces
  }

  expect printed.contains("\nSky    {next.sky.size} piece")
}

test "the supply is shown in order, wherever its first stone is" (seed: u32) {
  var rng = random.new(seed)
  shuffled = Game.new(edit rng).supply
  bricks = shuffled.filter(piece => piece.is_brick())
  stones = shuffled.filter(piece => not piece.is_brick())
  at = rng.between(0, bricks.size)
  check_position(game_with(labels(bricks[..at] + stones + bricks[at..])))
}

// Works out what was lost from the walls before and after, and not from the section.
fn check_breakaway(game: Game, lay: Lay, next: Game) {
  laid = Block { piece: lay.piece, mason: game.mover, place: lay.place, mortar: lay.mortar }
  gone = (game.wall.blocks() + [laid]).filter(block => not next.wall.has(block.place))
  lift = gone.sum(block => max(Int(block.piece.pull), 0))
  weight = gone.sum(block => max(-Int(block.piece.pull), 0))
  losses = Mason.all.map(mason => {
    gain = if mason == game.mover { places.course(lay.place) } else { 0 }
    game.wall.score(mason) + gain - next.wall.score(mason)
  })

  expect event(game.mover, :lay(lay), next).lines()[1..] == [
    "Lift {lift} beats weight {weight}, and {gone.size} pieces tear away! "
      + "Ash loses {losses[0]} and Ivy loses {losses[1]}.",
  ]
  for block in gone {
    expect position(next)
      .contains("{places.name(block.place)} {block.mason.title} {block.piece.label}")
  }
}

fn check_preview(game: Game, lay: Lay, next: Game) {
  gone = places.all.filter(
    place => (game.wall.has(place) or place == lay.place) and not next.wall.has(place)
  )
  scores = "Ash {next.wall.score(:ash)}, Ivy {next.wall.score(:ivy)}"
  expect preview(:lay(lay), next)
    == if gone.is_empty() {
      "The wall would hold: {scores}."
    } else {
      "That would launch {gone.map(place => places.name(place)).join(" ")}, leaving {scores}."
    }
}

fn check_catch_prompt(game: Game) {
  kinds = Piece.all.filter(piece => game.rising.any(block => block.piece == piece))
  expect pieces_after("{game.mover.title}, catch one of", prompt(game).cut('(').0) == kinds
}

test "all through a game, what's printed is what the referee has" (seed: u32) {
  played = random_history(seed)
  games = games_in(played)
  for at, step in played.steps {
    (game, next) = (games[at], games[at + 1])
    check_position(game)
    if step.move is :lay(lay) {
      if not next.rising.is_empty() { check_breakaway(game, lay, next) }
      check_preview(game, lay, next)
    } else {
      check_catch_prompt(game)
    }
  }

  (ash, ivy) = (played.game.wall.score(:ash), played.game.wall.score(:ivy))
  expect ending(played.game).ends_with(
    if ash > ivy {
      ". Ash wins, {ash} to {ivy}."
    } else if ivy > ash {
      ". Ivy wins, {ivy} to {ash}."
    } else {
      ". It's a draw, {ash} all."
    }
  )
}

test "the help gives the commands that keep a game, and the draw on bare ground" {
  expect help_text.contains(
    each("\n  moves ", "\n  undo ", "\n  save ", "--resume", "on bare ground")
  )
}
