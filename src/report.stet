// Puts a game, and the answer to each command, into words. A mistyped line's message is in
// src/commands.stet, a misplaced piece's in src/wall.stet, and a record's in src/recording.stet.
import io
import ./commands
import ./history { History, Step }
import ./picture
import ./pieces { Mason, Piece }
import ./places
import ./referee { Game, Lay, Move, Refusal }
import ./saved_game { OtherFile }
import ./wall { Block, worth }

pub const help_text = """
  BRICKS THAT FLOAT AWAY

  Ash and Ivy take turns to lay pieces in one wall. Stones (-) weigh it down,
  and bricks (+) pull it up. A new piece may be mortared (█) to one that it
  touches, and a brick has to be. A rising piece must lift all that rests on it
  or is mortared to it. If a group's lift beats its weight, it floats away, and
  each mason may catch one of its pieces to lay later.

  When the supply runs out, each of your pieces in the wall scores its height.
  If you have no stone to lay on bare ground, you and your rival draw.

    -4 c1            lay a stone from the offer at c1
    +3 e1 c1         lay a brick at e1, mortared to c1
    hand +3 e1 c1    lay a piece that you caught, but not on two turns running
    catch -4, pass   catch a piece of a rising section, or let it go
    try +3 e1 c1     see what a move would do, without making it
    moves            list the moves so far
    undo             take back the latest lay by a person, and all since
    save game.txt    keep the game, to go on later with --resume game.txt
    hint, help, quit
  """

pub fn opening_line(history: History) -> Text {
  length = if history.is_quick() { ", with {history.piece_count} pieces" } else { "" }
  "Seed {history.seed}{length}."
}

pub fn closing_line(history: History) -> Text {
  length = if history.is_quick() { " --pieces {history.piece_count}" } else { "" }
  "For the same supply again, use --seed {history.seed}{length}."
}

const pieces_per_line = 20

fn labels(pile: [Piece]) -> Text { pile.map(piece => piece.label).join(" ") }

// Shows the wall, the scores and where every other piece is.
pub fn position(game: Game) -> Text {
  masons = Mason.all.map(mason => standing(game, mason)).join("\n")
  sky = (game.sky.size + game.rising.size).with_noun("piece", "pieces")
  "{drawing(game)}\n{masons}\nSky    {sky}{supply(game)}"
}

pub fn drawing(game: Game) -> Text {
  if game.phase is :laying {
    picture.of_wall(game.wall)
  } else {
    picture.of_breakaway(game.wall, game.rising)
  }
}

fn standing(game: Game, mason: Mason) -> Text {
  hand = game.hand(mason)
  var line = "{mason.title}    {game.wall.score(mason).with_noun("point", "points")}"
  if not hand.pieces.is_empty() {
    line.add(", holding {labels(hand.pieces)}")
    if hand.is_resting { line.add(" (resting for a turn)") }
  }

  line
}

// The whole supply is shown in order, so the computer knows nothing that a player doesn't.
fn supply(game: Game) -> Text {
  if game.supply.is_empty() { return "\nOffer  nothing" }

  positions = List.filled_by(game.supply.size, at => at)
  var text = ""
  for run in positions.chunks_by(at => game.is_on_offer(at)) {
    heading = if game.is_on_offer(run[0]) { "Offer" } else { "Then " }
    pile = run.map(at => game.supply[at])
    for line in pile.chunks(pieces_per_line) { text.add("\n{heading}  {labels(line)}") }
  }

  text
}

// Tells of a move that led to this game.
pub fn event(mason: Mason, move: Move, after: Game) -> Text {
  match move {
    :let_go => "{mason.title} lets it go."
    :grab(piece) => "{mason.title} catches a {piece.label}."
    :lay(lay) if after.rising.is_empty() => laying(mason, lay)
    :lay(lay) => "{laying(mason, lay)}\n{breakaway(after.rising)}"
  }
}

fn laying(mason: Mason, lay: Lay) -> Text {
  source = if lay.source is :hand { "caught " } else { "" }
  kind = if lay.piece.is_brick() { "brick" } else { "stone" }
  mortar = if lay.mortar is some(other) { ", mortared to {places.name(other)}" } else { "" }
  "{mason.title} lays a {source}{lay.piece.label} {kind} at {places.name(lay.place)}{mortar}."
}

fn breakaway(section: [Block]) -> Text {
  lift = section.filter(block => block.piece.is_brick()).sum(block => Int(block.piece.pull))
  weight = section.filter(block => not block.piece.is_brick()).sum(block => -Int(block.piece.pull))
  losses = Mason.all.map(mason => "{mason.title} loses {points_in(section, mason)}").join(" and ")
  "Lift {lift} beats weight {weight}, and {section.size} pieces tear away! {losses}."
}

fn points_in(section: [Block], mason: Mason) -> Int {
  claim result == worth(section, mason)

  section.filter(block => block.mason == mason).sum(block => block.points())
}

// Tells of a move that's only being tried, and would lead to this game.
pub fn preview(move: Move, after: Game) -> Text {
  if move is not :lay(_) { return "That's allowed." }
  scores = Mason.all.map(mason => "{mason.title} {after.wall.score(mason)}").join(", ")
  if after.rising.is_empty() { return "The wall would hold: {scores}." }
  "That would launch {after.rising.map(block => places.name(block.place)).join(" ")}, leaving {scores}."
}

pub fn hint(move: Move) -> Text { "A master would play: {commands.spell(move)}" }

pub const nothing_to_undo = "There's nothing to take back."

pub fn taking_back(step: Step) -> Text {
  "{step.game.mover.title} takes back {commands.spell(step.move)}."
}

pub fn moves(steps: [Step]) -> Text {
  if steps.is_empty() { return "No moves yet." }

  var lines = List<Text>()
  for at, step in steps {
    lines.push("{at + 1}. {step.game.mover.title} {commands.spell(step.move)}")
  }

  lines.join("\n")
}

pub fn saved(name: Str) -> Text { "Saved the game in {name}." }

pub fn save_failed(error: io.Error) -> Text { "Can't save to {error}." }

pub fn save_refused(name: Str, other: OtherFile, history: History) -> Text {
  reason = match other {
    :not_a_game => "it isn't a saved game whose first line is \"{saved_game.first_line}\""
    :not_this_game => "it doesn't have this game's line \"{saved_game.seed_line(history)}\""
  }

  "Won't replace {name}: {reason}. Try another name."
}

pub fn prompt(game: Game) -> Text {
  first = game.legal_moves().first() else panic("a game that isn't over has a move")
  example = commands.spell(first)
  if game.phase is :laying {
    return "{game.mover.title}, lay a piece (such as {example}):"
  }

  kinds = Piece.all.filter(piece => game.refusal(:grab(piece)) is none)
  "{game.mover.title}, catch one of {labels(kinds)} (such as {example}), or pass:"
}

pub fn refusal(reason: Refusal) -> Str {
  match reason {
    :game_over => "The game is over."
    :must_catch_first => "A section is rising. Catch a piece of it, or pass."
    :nothing_to_catch => "Nothing is rising, so you have to lay a piece."
    :not_rising => "There's no such piece left in the section."
    :not_on_offer => "That piece isn't on offer. To lay one that you caught, begin with: hand"
    :not_in_hand => "That piece isn't in your hand."
    :hand_is_resting => "Your last piece came from your hand, so take this one from the offer."
    :flawed(flaw) => flaw.message
  }
}

pub fn quitting(mason: Mason) -> Text {
  "{mason.title} puts down the trowel, and the wall is left unfinished."
}

pub fn ending(game: Game) -> Text {
  reason = if game.supply.is_empty() {
    "The supply is used up."
  } else {
    "The ground is bare, and {game.mover.title} has no stone to lay."
  }

  winner = game.winner() else return "{reason} It's a draw, {game.wall.score(:ash)} all."
  (high, low) = (game.wall.score(winner), game.wall.score(winner.rival()))
  "{reason} {winner.title} wins, {high} to {low}."
}
