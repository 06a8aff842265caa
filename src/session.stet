// Runs a game at the terminal, a line at a time.
import io
import random
import ./commands
import ./computer
import ./history { History }
import ./referee { Game, Move }
import ./report

// `lookahead` is how many turns the computer searches, to move for this player or give them a hint.
pub table Player | lookahead: Int {
  human          | 4
  apprentice     | 1
  journeyman     | 2
  master         | 4
}

// The players are Ash's and then Ivy's.
pub fn run(take history: History, players: [Player; 2]) {
  var input = io.stdin()
  Console.print("{report.rules}\n\n{report.position(history.game)}\n")
  while not history.game.is_over() {
    mason = history.game.mover
    player = players[Int(mason)]
    answer = if player is :human { ask(history, edit input) } else { reply(history, player) }
    move = answer else {
      Console.print("{mason.title} puts down the trowel, and the wall is left unfinished.")
      return
    }

    history.play(move)
    game = history.game
    Console.print(report.event(mason, move, game))
    if game.phase is not :second_catch { Console.print("\n{report.position(game)}\n") }
  }

  Console.print(report.ending(history.game))
}

fn think(game: Game, player: Player, edit rng: random.Rng) -> Move {
  computer.choose(game, player.lookahead, edit rng) else panic("a game that isn't over has a move")
}

// Each move has a generator of its own, so that a reply doesn't depend on the searches before it.
fn reply(history: History, player: Player) -> Move {
  var rng = random.stream(history.seed, history.steps.size)
  think(history.game, player, edit rng)
}

fn hint(game: Game) -> Move {
  var rng = random.new(0)
  think(game, :human, edit rng)
}

// Asks until it gets a move that's allowed. Returns none if the player quits, or the input ends.
fn ask(history: History, edit input: io.Reader) -> Move? {
  claim if succeeds and result is some(move) { history.game.refusal(move) is none }

  game = history.game
  loop {
    Console.print(report.prompt(game))
    line = try input.read_line()
    command = commands.parse(line.utf8_lossy()) catch mistake {
      Console.print(mistake.message)
      continue
    }

    match command {
      :play(move) | :preview(move) if game.refusal(move) is some(reason) =>
        Console.print(report.refusal(reason))
      :play(move) => return move
      :preview(move) => Console.print(report.preview(move, game.after(move)))
      :moves => Console.print(report.moves(history.steps))
      :hint => Console.print("A master would play: {commands.spell(hint(game))}")
      :help => Console.print("{report.rules}\n\n{report.position(game)}\n")
      :quit => return none
    }
  }
}
