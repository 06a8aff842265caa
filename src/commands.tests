test "every move reads back" (move: Move) {
  expect parse(spell(move)) == :play(move)
  expect parse("try {spell(move)}") == :preview(move)
}

test "capitals and extra spaces are ignored" {
  expect parse("  Hand +3  B2\ta1 ")
    == :play(:lay(Lay { source: :hand, piece: :strong_brick, place: 5, mortar: 0 }))
}

test "each mistake is named" {
  expect parse(each("", "try", "hand", "catch", "-4", "+1 b2 a1 c1")) fails :unknown_command
  expect parse(each("4 a1", "-1 a1", "catch a1")) fails :unknown_piece
  expect parse(each("-4 b1", "+1 c1 z9")) fails :unknown_place
}

test "a word too many isn't blamed on the piece" {
  expect parse(each("lay -3 a1", "catch -3 a1", "catch -3 +3", "quit now")) fails :unknown_command
}
