// Runs a game at the terminal, a line at a time.
import io
import ./commands
import ./referee { Move }
import ./replies
import ./report
import ./saved_game
import ./storage { KeptGame }
import ./undo { lay_to_undo }

type Action = play(Move) | take_back(at: Size) | quit

pub fn run(edit kept: KeptGame) {
  var input = io.stdin()
  Console.print("{report.help_text}\n\n{report.opening_line(kept.history)}\n")
  Console.print("{report.position(kept.history.game)}\n")
  while not kept.history.game.is_over() {
    mason = kept.history.game.mover
    action: Action = if kept.players[Int(mason)].lookahead is some(turns) {
      :play(replies.reply(kept.history, turns))
    } else {
      ask(edit kept, edit input)
    }

    // A move is recorded before it's announced, so that Ctrl-C can't lose one that was seen.
    match action {
      :play(move) => {
        kept.play(move)
        Console.print(report.event(mason, move, kept.history.game))
      }
      :take_back(at) => {
        announcement = report.taking_back(kept.history.steps[at])
        kept.take_back(at)
        Console.print(announcement)
      }
      :quit => {
        Console.print(report.quitting(mason))
        return
      }
    }

    game = kept.history.game
    match game.phase {
      :laying => Console.print("\n{report.position(game)}\n")
      :first_catch => Console.print("\n{report.drawing(game)}\n")
      :second_catch => {}
    }
  }

  Console.print(report.ending(kept.history.game))
}

// Asks until it gets an action that's allowed. The end of the input counts as quitting.
fn ask(edit kept: KeptGame, edit input: io.Reader) -> Action {
  claim if succeeds and result is :play(move) { kept.history.game.refusal(move) is none }
  claim if succeeds and result is :take_back(at) {
    lay_to_undo(kept.history.steps, kept.players) == at
  }

  // A `save` can change what the record remembers, but no command here changes the game.
  claim identical(kept.history, old kept.history) and kept.players == old kept.players

  loop {
    game = kept.history.game
    Console.print(report.prompt(game))
    line = input.read_line() else return :quit
    command = commands.parse(line) catch mistake {
      Console.print(mistake.message)
      continue
    }

    match command {
      :play(move) | :preview(move) if game.refusal(move) is some(reason) =>
        Console.print(report.refusal(reason))
      :play(move) => return :play(move)
      :preview(move) => Console.print(report.preview(move, game.after(move)))
      :moves => Console.print(report.moves(kept.history.steps))
      :undo if lay_to_undo(kept.history.steps, kept.players) is some(at) => return :take_back(at)
      :undo => Console.print(report.nothing_to_undo)
      :save(name) => Console.print(save(edit kept, name))
      :hint => Console.print(report.hint(replies.hint(game)))
      :help => Console.print("{report.help_text}\n\n{report.position(game)}\n")
      :quit => return :quit
    }
  }
}

// Returns what to tell the player.
fn save(edit kept: KeptGame, name: Str) -> Text {
  kept.save(name) catch e {
    return match e {
      saved_game.OtherFile(other) => report.save_refused(name, other, kept.history)
      io.Error(error) => report.save_failed(error)
    }
  }

  report.saved(name)
}
