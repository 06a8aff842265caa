// Helpers for the tests in end_to_end/, which run the real main on a simulated machine. That folder
// has a file for each subject. A helper that only one subject needs goes at the top of its file.
import server/scenarios { HostProcess, becomes_true, main_host, run_command, start_command }

pub fn with_program(scene: fn()) { scenarios.run(main, autostart: false, scene) }

// Returns what's printed by a run that goes well.
pub fn output_of(arguments: Str, input: Str = "") -> Text {
  outcome = run_command(arguments, input: input)
  expect outcome.exit_code == 0 and outcome.stderr == ""
  outcome.stdout
}

// Two people play, and the supply begins +3 +3 -3 -2 -4 +2.
pub fn transcript(input: Str, options: Str = "") -> Text {
  output_of("--seed 20 --ivy human {options}", input)
}

pub fn resumed(input: Str, options: Str = "") -> Text {
  output_of("--resume g.txt {options}", input)
}

// After these moves in `transcript`'s game, Ivy is asked to catch.
pub const to_second_catch = "-3 a1\n+3 c1 a1\n+3 b2 a1\ncatch +3\n"

// A file of `transcript`'s game begins with this, or with the second if it has six pieces.
pub const heading = "bricks 1\nseed 20\nash human\nivy human\n"
pub const heading_of_six = "bricks 1\nseed 20 pieces 6\nash human\nivy human\n"

// Returns the lines that tell of a move.
pub fn announcements(output: Str) -> List<Str> {
  output.lines().filter(line => line.words().get(1) is some("lays" | "catches" | "lets"))
}

// Returns once the game is waiting for its first line.
pub fn start_game(arguments: Str) -> HostProcess {
  game = start_command(arguments)
  expect becomes_true(1s, () => game.stdout().ends_with(":\n"))
  game
}

// Starts `transcript`'s game with a record in d/g, which fails while d has another name.
pub fn start_game_in_folder(options: Str = "") -> HostProcess {
  main_host().run_function(() => io.make_folders("d"))
  start_game("--seed 20 --ivy human --record d/g {options}")
}

pub fn rename_folder(from: Path, to: Path) { main_host().run_function(() => io.rename(from, to)) }

// Types a line, and returns what the game then adds to standard error.
pub fn warning_after(game: HostProcess, line: Str) -> Text {
  (printed, warned) = (game.stdout().size, game.stderr().size)
  game.type_text("{line}\n")
  expect becomes_true(1s, () => game.stdout().size > printed)
  game.stderr()[warned..]
}
