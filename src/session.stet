// Runs a game at the terminal, a line at a time.
import io
import ./commands
import ./referee { Game, Move }
import ./report

pub fn run(take game: Game) {
  var input = io.stdin()
  Console.print("{report.rules}\n\n{report.position(game)}\n")
  while not game.is_over() {
    mason = game.mover
    move = ask(game, edit input) else {
      Console.print("{mason.title} puts down the trowel, and the wall is left unfinished.")
      return
    }

    game = game.after(move)
    Console.print(report.event(mason, move, game))
    if game.phase is not :second_catch { Console.print("\n{report.position(game)}\n") }
  }

  Console.print(report.ending(game))
}

// Asks until it gets a move that's allowed. Returns none if the player quits, or the input ends.
fn ask(game: Game, edit input: io.Reader) -> Move? {
  claim if succeeds and result is some(move) { game.refusal(move) is none }

  loop {
    Console.print(report.prompt(game))
    line = try input.read_line()
    command = commands.parse(line.utf8_lossy()) catch mistake {
      Console.print(mistake.message)
      continue
    }

    match command {
      :play(move) | :preview(move) if game.refusal(move) is some(reason) =>
        Console.print(report.refusal(reason))
      :play(move) => return move
      :preview(move) => Console.print(report.preview(move, game.after(move)))
      :help => Console.print("{report.rules}\n\n{report.position(game)}\n")
      :quit => return none
    }
  }
}
