// Bricks That Float Away: a building duel for the terminal.
import cli
import io
import system
import ./history { History }
import ./pieces { PieceCount, fewest_pieces, set_size }
import ./players { Player }
import ./report
import ./saved_game
import ./session
import ./storage { KeptGame }

// Files only change by these two calls, which write all of a file or leave it as it was.
claim never uses files except [files.read, io.save, io.save_new]
claim before io.save(_, _, durable) { durable }

// Each of these says which files it may replace.
claim never uses io.save except [KeptGame.save, KeptGame.start_record, storage.Record.update]

// A building duel with buoyant bricks and heavy stones.
data Options {
  ash: Player?,         // who plays Ash, and goes first: human in a new game, unless given
  ivy: Player?,         // who plays Ivy: journeyman in a new game, unless given
  seed: Int?,           // repeat the game that had this seed
  pieces: PieceCount?,  // play a quick game, with just the first N pieces of the supply
  resume: cli.File?,    // go on with a saved game, and its players
  record: cli.File?,    // save the game after every move, in a new file or the resumed one
}
  where seed is none or resume is none, "--seed can't be used with --resume",
    pieces is none or resume is none, "--pieces can't be used with --resume"

Options is cli.Cli {
  ash as "--ash",
  ivy as "--ivy",
  seed as "--seed N",
  pieces as "--pieces N",
  resume as "--resume FILE",
  record as "--record FILE"
}

const default_players: [Player; 2] = [:human, :journeyman]

// A fresh seed is kept short, so that it's easy to type again.
const fresh_seeds = 1_000_000

// std/cli leaves the range out of its message if the number is too large for an Int.
fn report_usage(error: cli.Error) -> u8 {
  if error.reason is :invalid and error.name == "--pieces" {
    return cli.report(cli.invalid("bricks", "--pieces must be {fewest_pieces} to {set_size}"))
  }

  cli.report(error)
}

fn main() -> u8 {
  claim if result == 0 {
    after KeptGame.start_record(_, _, _) returned _ { last KeptGame.finish_record returned 0 }
  }

  options = cli.read<Options>("bricks") catch e { return report_usage(e) }
  seed = options.seed else Random.below(fresh_seeds)
  var history = History.new(seed, options.pieces else set_size), players = default_players
  if options.resume is some(file) {
    (history, players) = saved_game.decode(io.read(file.path()).utf8_lossy()) catch e {
      return match e {
        io.Error(error) => io.report(1, "bricks: {error}")
        saved_game.BadLine(line) =>
          io.report(1, "bricks: {file}, line {line.number}: {system.unquoted_line(line.reason)}")
      }
    }
  }

  var kept = KeptGame.new(history, [options.ash else players[0], options.ivy else players[1]])
  if options.record is some(file) {
    kept.start_record(file.path(), options.resume?.path()) catch e {
      return io.report(1, "bricks: can't record to {e}")
    }
  }

  session.run(edit kept) catch e { return io.report(1, "bricks: {e}") }

  Console.print(report.closing_line(kept.history))
  if kept.is_recorded { kept.finish_record() } else { 0 }
}
