// A game as plain text: a heading of four lines, and then a line for each move that stands.
import ./commands
import ./history { History }
import ./pieces { Mason }
import ./players { Player }

pub const first_line = "bricks 1"

pub fn encode(history: History, players: [Player; 2]) -> Text {
  var text = "{first_line}\nseed {history.seed}\n"
  for mason in Mason.all { text.add("{mason.name} {players[Int(mason)].name}\n") }
  for step in history.steps { text.add("{commands.spell(step.move)}\n") }
  text
}
