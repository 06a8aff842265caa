import ./commands
import ./computer { four_turn_answers, four_turn_puzzle }
import ./players { Player }

test "a master, and a hint, look just four turns ahead" {
  var rng = random.new(0)
  game = four_turn_puzzle()
  turns = Player.master.lookahead else panic("a master is played by the computer")
  move = each(think(game, turns, edit rng), hint(game))
  expect four_turn_answers.has(commands.spell(move))
}
