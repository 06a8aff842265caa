// A game as plain text: a heading of four lines, and then a line for each move that stands.
import ./commands
import ./history { History }
import ./pieces { Mason, PieceCount, fewest_pieces, set_size }
import ./players { Player }
import ./referee { Move }
import ./report

pub const first_line = "bricks 1"
const heading_size = 4

pub data BadLine { number: Int, reason: Text }

pub fn encode(history: History, players: [Player; 2]) -> Text {
  var text = "{first_line}\n{seed_line(history)}\n"
  for mason in Mason.all { text.add("{mason.name} {players[Int(mason)].name}\n") }
  for step in history.steps { text.add("{commands.spell(step.move)}\n") }
  text
}

pub fn seed_line(history: History) -> Text {
  length = if history.is_short() { " pieces {history.piece_count}" } else { "" }
  "seed {history.seed}{length}"
}

// Whether a file with this seed line would resume with this game's seed and number of pieces.
pub fn is_seed_line_of(text: Str, history: History) -> Bool {
  supply = read_supply(Line { number: 2, text }) catch _ { return false }
  supply == (history.seed, history.piece_count)
}

type Line { number: Int, text: Str }

fn Line.rejection(self, reason: Str) -> BadLine { BadLine { number: @number, reason } }

// Plays the moves again from the start. Fails at the first bad line.
pub fn decode(text: Str) -> (History, [Player; 2]) {
  lines = numbered_lines(text)
  if value_of("bricks", lines[0]) != "1" {
    fail lines[0].rejection("A saved game begins with \"{first_line}\".")
  }

  (seed, piece_count) = read_supply(lines[1])
  players = [read_player(:ash, lines[2]), read_player(:ivy, lines[3])]

  var history = History.new(seed, piece_count)
  for line in lines[heading_size..] {
    move = read_move(line)
    if history.game.refusal(move) is some(reason) { fail line.rejection(report.refusal(reason)) }
    history.play(move)
  }

  (history, players)
}

// Leaves out blank lines. A heading that's cut short is filled with empty ones, just past the end.
fn numbered_lines(text: Str) -> List<Line> {
  all = text.lines()
  var lines = List<Line>()
  for at, line in all {
    if not line.is_blank() { lines.push(Line { number: at + 1, text: line }) }
  }

  while lines.size < heading_size { lines.push(Line { number: all.size + 1, text: "" }) }
  lines
}

// Reads a line such as "ash human".
fn value_of(key: Str, line: Line) -> Text? {
  lowered = line.text.lower_ascii()
  [name, value] = lowered.words().list() else return none
  if name == key { value } else { none }
}

// Reads a line such as "seed 20", or "seed 20 pieces 6" for a short game.
fn read_supply(line: Line) -> (Int, PieceCount) {
  no_seed = line.rejection("Expected a seed, such as \"seed 20\".")
  lowered = line.text.lower_ascii()
  words = lowered.words().list()
  ["seed", digits, ..] = words else fail no_seed
  seed = digits.to_int() else fail no_seed
  piece_count = match words[2..] {
    [] => set_size
    ["pieces", number] => parse_piece_count(number)
      else fail line.rejection("Expected from {fewest_pieces} to {set_size} pieces.")
    else => fail no_seed
  }

  (seed, piece_count)
}

fn parse_piece_count(word: Str) -> PieceCount? { PieceCount.of(try word.to_int()) }

fn read_player(mason: Mason, line: Line) -> Player {
  if value_of(mason.name, line) is some(name) and Player.from_name(name) is some(player) {
    return player
  }

  names = Player.all.map(player => player.name).join(", ")
  fail line.rejection("Expected \"{mason.name}\" and then one of {names}.")
}

fn read_move(line: Line) -> Move {
  not_a_move = line.rejection("That isn't a move.")
  command = commands.parse(line.text) catch mistake {
    match mistake {
      :unknown_piece | :unknown_place => fail line.rejection(mistake.message)
      :unknown_command | :missing_file | :file_not_utf8 => fail not_a_move
    }
  }

  :play(move) = command else fail not_a_move
  move
}
