// Bricks That Float Away: a building duel for the terminal.
import cli
import io
import ./history { History }
import ./players { Player }
import ./session

// A building duel with buoyant bricks and heavy stones.
data Options {
  ash: Player = :human,       // who plays Ash, and goes first
  ivy: Player = :journeyman,  // who plays Ivy
  seed: Int?,                 // repeat the game that had this seed
}

Options is cli.Cli { ash as "--ash", ivy as "--ivy", seed as "--seed N" }

// A fresh seed is kept short, so that it's easy to type again.
const fresh_seeds = 1_000_000

fn main() -> u8 {
  options = cli.read<Options>("bricks") catch e { return cli.report(e) }
  seed = options.seed else Random.below(fresh_seeds)
  session.run(History.new(seed), [options.ash, options.ivy]) catch e {
    return io.report(1, "bricks: {e}")
  }

  Console.print("For the same supply again, use --seed {seed}.")
  0
}
