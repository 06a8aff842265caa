import ./computer { four_turn_answers, four_turn_puzzle }

test "a master, and a hint, look just four turns ahead" {
  var rng = random.new(0)
  game = four_turn_puzzle()
  move = each(think(game, :master, edit rng), hint(game))
  expect four_turn_answers.has(commands.spell(move))
}
