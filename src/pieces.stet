// The pieces of a set, and the two masons who lay them.

// `pull` is a brick's lift, or a stone's weight as a negative number. The set weighs a little more
// than it lifts: with more weight little escapes, and with less no wall is left to score.
pub table Piece | pull: i8 | copies: Size | label: Str {
  heavy_stone   | -4       | 3            | "-4"
  middle_stone  | -3       | 4            | "-3"
  light_stone   | -2       | 8            | "-2"
  weak_brick    | 1        | 3            | "+1"
  middle_brick  | 2        | 4            | "+2"
  strong_brick  | 3        | 7            | "+3"
}

pub const set_size = 29
pub const fewest_pieces = 3

// How many of the set's pieces a game is played with.
pub type PieceCount = Int where fewest_pieces <= it <= set_size

pub fn Piece.is_brick(self) -> Bool {
  claim result == (self is :weak_brick | :middle_brick | :strong_brick)

  @pull > 0
}

pub fn Piece.parse(word: Str) -> Piece? { Piece.all.first_where(piece => piece.label == word) }

pub table Mason | title: Str {
  ash           | "Ash"
  ivy           | "Ivy"
}

pub fn Mason.rival(self) -> Mason {
  if self is :ash { :ivy } else { :ash }
}

test "a piece's label gives its pull, and reads back" {
  piece = each(Piece.all)
  expect piece.label.to_int() == Int(piece.pull)
  expect Piece.parse(piece.label) == piece
}
