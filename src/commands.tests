test "every move reads back" (move: Move) {
  expect parse(spell(move)) == :play(move)
  expect parse("try {spell(move)}") == :preview(move)
}

test "capitals and extra spaces are ignored" {
  expect parse("  Hand +3  B2\ta1 ")
    == :play(:lay(Lay { source: :hand, piece: :strong_brick, place: 5, mortar: 0 }))
}

test "each mistake is named" {
  expect parse(each("", "try", "hand", "catch", "-4", "+1 b2 a1 c1")) fails :unknown_command
  expect parse(each("4 a1", "-1 a1", "catch a1")) fails :unknown_piece
  expect parse(each("-4 b1", "+1 c1 z9")) fails :unknown_place
}

test "a word too many isn't blamed on the piece" {
  expect parse(each("lay -3 a1", "catch -3 a1", "catch -3 +3", "quit now")) fails :unknown_command
}

fn mistake_in(words: [Text]) -> Mistake? {
  _ = parse(words.join(" ")) catch mistake { return mistake }
  none
}

fn with_word(take words: List<Text>, at: Int, word: Str) -> List<Text> {
  words[at] = word
  words
}

const vocabulary: List<Text> = ["try", "hand", "catch", "pass", "quit", "-3", "a1", "oops"]

test "a line is only blamed on its piece if a real piece would mend it" {
  words = List.filled_by(each(1..=4), _ => each(vocabulary))
  if mistake_in(words) == :unknown_piece {
    expect any at in 0..words.size { mistake_in(with_word(words, at, "-3")) is none }
  }
}

test "a misspelled piece or place is named, in any move" (move: Move) {
  words = "{each("", "try")} {spell(move)}".words().map(word => "{word}")
  for at, word in words {
    mistake = mistake_in(with_word(words, at, "oops"))
    if Piece.parse(word) is not none { expect mistake == :unknown_piece }
    if places.parse(word) is not none { expect mistake == :unknown_place }
  }
}

test "a file's name is the rest of the line, with its capitals and inner spaces" {
  name = each("a1", "save", "My  Game.TXT", "../Été/-3 a1")
  expect parse(each("save {name}", " \tSAVE\t {name} \r")) == :save(name)
  expect parse(each("save", " Save \t")) fails :missing_file
}

test "only one pair of matching quotes is dropped, and what's between is kept exactly" {
  (typed, name) = each(
    (`" a  b "`, " a  b "),
    (`""a""`, `"a"`),
    (`"'a'"`, "'a'"),
    (`'a' 'b'`, "a' 'b"),
    (`"a'`, `"a'`),
    (`"a" b`, `"a" b`),
    (`"`, `"`),
    ("'", "'"),
  )
  expect parse("save {typed} ") == :save(name)
}
