// A game as plain text: a heading of four lines, and then a line for each move that stands.
import io
import ./commands
import ./history { History }
import ./pieces { Mason, PieceCount, fewest_pieces, set_size }
import ./players { Player }
import ./referee { Move }
import ./report

pub const first_line = "bricks 1"
const heading_size = 4

pub data BadLine { number: Int, reason: Text }

pub fn encode(history: History, players: [Player; 2]) -> Text {
  var text = "{first_line}\n{seed_line(history)}\n"
  for mason in Mason.all { text.add("{mason.name} {players[Int(mason)].name}\n") }
  for step in history.steps { text.add("{commands.spell(step.move)}\n") }
  text
}

pub fn seed_line(history: History) -> Text {
  length = if history.is_quick() { " pieces {history.piece_count}" } else { "" }
  "seed {history.seed}{length}"
}

type Line { number: Int, text: Str }

fn Line.rejection(self, reason: Str) -> BadLine { BadLine { number: @number, reason } }

// Plays the moves again from the start. Fails at the first bad line.
pub fn decode(text: Str) -> (History, [Player; 2]) {
  lines = numbered_lines(text)
  if not is_first_line(lines[0].text) {
    fail lines[0].rejection("A saved game begins with \"{first_line}\".")
  }

  (seed, piece_count) = parse_seed_line(lines[1].text) catch mistake {
    fail lines[1].rejection(mistake.message)
  }

  players = [read_player(:ash, lines[2]), read_player(:ivy, lines[3])]

  var history = History.new(seed, piece_count)
  for line in lines[heading_size..] {
    move = read_move(line)
    if history.game.refusal(move) is some(reason) { fail line.rejection(report.refusal(reason)) }
    history.play(move)
  }

  (history, players)
}

pub type OtherFile = not_a_game | not_this_game

// This leaves room for a byte-order mark and a Windows line end.
const max_first_line_bytes = "\u{feff}{first_line}\r\n".size

// Returns why a file's heading isn't this game's, or none if it is. It only reads to the seed line.
pub fn heading_mismatch(take file: io.Reader, history: History) -> OtherFile? {
  // This is stricter than `decode` on purpose, and allows no capitals, extra spaces or blank lines
  // above. A file that passes will be replaced, so it has to begin just as `encode` begins one.
  first = file.read_line(max_first_line_bytes) catch io.Error { reason: :too_large, .. } {
    return :not_a_game
  }

  if first != first_line.bytes { return :not_a_game }

  // As in `decode`, the seed line is the next that isn't blank.
  while file.read_line() is some(bytes) {
    line = bytes.utf8_lossy()
    if line.is_blank() { continue }
    found = parse_seed_line(line) catch _ { return :not_this_game }
    return if found == (history.seed, history.piece_count) { none } else { :not_this_game }
  }

  :not_this_game
}

// Leaves out blank lines. A heading that's cut short is filled with empty ones, just past the end.
fn numbered_lines(text: Str) -> List<Line> {
  all = text.lines()
  var lines = List<Line>()
  for at, line in all {
    if not line.is_blank() { lines.push(Line { number: at + 1, text: line }) }
  }

  while lines.size < heading_size { lines.push(Line { number: all.size + 1, text: "" }) }
  lines
}

fn is_first_line(text: Str) -> Bool {
  lowered = text.lower_ascii()
  lowered.words().list() == first_line.words().list()
}

table SeedLineMistake | message: Str {
  no_seed             | "Expected a seed, such as \"seed 20\"."
  bad_piece_count     | "Expected from {fewest_pieces} to {set_size} pieces."
}

// Reads a line such as "seed 20", or "seed 20 pieces 6" for a quick game.
fn parse_seed_line(text: Str) -> (Int, PieceCount) {
  lowered = text.lower_ascii()
  words = lowered.words().list()
  ["seed", digits, ..] = words else fail SeedLineMistake.no_seed
  seed = digits.to_int() else fail SeedLineMistake.no_seed
  piece_count = match words[2..] {
    [] => set_size
    ["pieces", number] => parse_piece_count(number) else fail SeedLineMistake.bad_piece_count
    else => fail SeedLineMistake.no_seed
  }

  (seed, piece_count)
}

fn parse_piece_count(word: Str) -> PieceCount? { PieceCount.of(try word.to_int()) }

// Reads a line such as "ash human".
fn read_player(mason: Mason, line: Line) -> Player {
  lowered = line.text.lower_ascii()
  if lowered.words().list() is [seat, name]
      and seat == mason.name
      and Player.from_name(name) is some(player) {
    return player
  }

  names = Player.all.map(player => player.name).join(", ")
  fail line.rejection("Expected \"{mason.name}\" and then one of {names}.")
}

fn read_move(line: Line) -> Move {
  not_a_move = line.rejection("That isn't a move.")
  command = commands.parse(line.text) catch mistake {
    match mistake {
      :unknown_piece | :unknown_place => fail line.rejection(mistake.message)
      :unknown_command | :missing_file | :file_not_utf8 => fail not_a_move
    }
  }

  :play(move) = command else fail not_a_move
  move
}
