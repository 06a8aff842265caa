// Reads what a player types, and writes a move in the same words.
import ./pieces { Piece }
import ./places { Place }
import ./referee { Lay, Move, Source }

pub type Command = play(Move) | preview(Move) | moves | undo | save(file: Text) | hint | help | quit

pub table Mistake | message: Str {
  unknown_command | "That isn't a move. Type help to see what you can do."
  unknown_piece   | "A piece is a stone (-4, -3, -2) or a brick (+1, +2, +3)."
  unknown_place   | "There's no such place. Use the names in the picture, such as a1 or b2."
  missing_file    | "Name the file to save to, as in: save game.txt"
  file_not_utf8   | "That name isn't valid UTF-8, so nothing was saved."
}

pub fn parse(line: [u8]) -> Command {
  lowered = line.utf8_lossy().lower_ascii()
  words = lowered.words().list()
  match words {
    ["moves"] => :moves
    ["undo"] => :undo
    ["save", ..] => :save(parse_file_name(line.trim()["save".size..].trim()))
    ["hint"] => :hint
    ["help" | "?"] => :help
    ["quit" | "q"] => :quit
    ["try", ..] => :preview(parse_move(words[1..]))
    else => :play(parse_move(words))
  }
}

fn parse_file_name(typed: [u8]) -> Text {
  name = unquoted(typed.utf8() else fail Mistake.file_not_utf8)
  if name.is_empty() { fail Mistake.missing_file }

  // The player is told this name, and --resume doesn't take one that looks like an option.
  if name.starts_with("-") { "./{name}" } else { name }
}

// Drops one pair of matching quotes.
fn unquoted(text: Str) -> Str {
  text.strip_prefix(`"`)?.strip_suffix(`"`) else text.strip_prefix("'")?.strip_suffix("'") else text
}

fn parse_move(words: [Str]) -> Move {
  match words {
    ["pass"] => :let_go
    ["catch", word] => :grab(parse_piece(word))
    ["hand", ..] => :lay(parse_lay(:hand, words[1..]))
    else => :lay(parse_lay(:supply, words))
  }
}

fn parse_lay(source: Source, words: [Str]) -> Lay {
  if not 2 <= words.size <= 3 { fail Mistake.unknown_command }

  // A line such as "quit now" isn't an attempt at a lay.
  has_places = words[1..].all(word => places.parse(word) is not none)
  if Piece.parse(words[0]) is none and not has_places { fail Mistake.unknown_command }

  Lay {
    source,
    piece: parse_piece(words[0]),
    place: parse_place(words[1]),
    mortar: if words.get(2) is some(word) { parse_place(word) } else { none },
  }
}

fn parse_piece(word: Str) -> Piece { Piece.parse(word) else fail Mistake.unknown_piece }

fn parse_place(word: Str) -> Place { places.parse(word) else fail Mistake.unknown_place }

pub fn spell(move: Move) -> Text {
  match move {
    :let_go => "pass"
    :grab(piece) => "catch {piece.label}"
    :lay(lay) => {
      source = if lay.source is :hand { "hand " } else { "" }
      mortar = if lay.mortar is some(other) { " {places.name(other)}" } else { "" }
      "{source}{lay.piece.label} {places.name(lay.place)}{mortar}"
    }
  }
}
