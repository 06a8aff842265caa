// What --record writes and when, and what it says if it can't. See also record_model.tests.
import server/scenarios {
  HostProcess, check_all_or_nothing, check_concurrent, main_host, read_file, remove_file,
  run_command, write_file,
}
import ../main {
  announcements, heading, output_of, rename_folder, resumed, start_game, start_game_in_folder,
  to_second_catch, warning_after, with_program,
}
import ../report
import ../saved_game

const changed_warning = "bricks: g has changed, so the move wasn't recorded.\n"

// Returns a game whose first move wasn't recorded, because its folder was away.
fn game_with_record_behind() -> HostProcess {
  game = start_game_in_folder()
  rename_folder("d", "away")
  expect warning_after(game, "-3 a1").starts_with("bricks: can't record to \"d/g\": ")
  rename_folder("away", "d")
  game
}

test "a whole game is recorded, and plays out the same from wherever it's cut, but no further"
    with scenarios {
  set_time_limit(120s)
  arguments = "--seed 7 --ash apprentice --record g.txt {each("", "--pieces 8")}"
  with_program(() => {
    played = output_of(arguments)
    whole = read_file("g.txt") else panic("nothing was recorded")
    lines = whole.lines()
    expect lines.size == 4 + announcements(played).size

    expect run_command(arguments).exit_code == 1
    expect read_file("g.txt") == whole

    for cut in 4..=lines.size {
      write_file("g.txt", lines[..cut].join("\n"))
      _ = resumed("", "--record g.txt")
      expect read_file("g.txt") == whole
    }

    last = saved_game.decode(whole).0.game
    ending = "\n{report.position(last)}\n\n{report.ending(last)}\n"
    expect played.contains(ending) and resumed("").contains(ending)

    for extra in ["pass", "-2 a1"] {
      write_file("g.txt", "{whole}{extra}\n")
      overlong = run_command("--resume g.txt")
      expect overlong.exit_code == 1
      expect overlong.stderr == "bricks: g.txt, line {lines.size + 1}: The game is over.\n"
    }
  })
}

test "a record that can't begin stops the game before play, and harms no file" with scenarios {
  arguments = each(
    "--record g.txt",
    "--resume h.txt --record g.txt",
    "--resume bad.txt --record bad.txt",
    "--record nowhere/g.txt",
  )
  files = [("g.txt", "{heading}"), ("h.txt", "{heading}-3 a1\n"), ("bad.txt", "{heading}oops\n")]
  with_program(() => {
    for (name, text) in files { write_file(name, text) }
    outcome = run_command(arguments)
    expect outcome.exit_code == 1 and outcome.stdout == "" and outcome.stderr.contains(".txt")
    for (name, text) in files { expect read_file(name) == text }
  })
}

test "a resumed game is recorded in a new file, or its own by another name" with scenarios {
  (given, name) = each(("h.txt", "h.txt"), ("./g.txt", "g.txt"))
  with_program(() => {
    write_file("g.txt", "\n{heading}-3 A1\r\n")
    _ = resumed("", "--record {given}")
    expect read_file(name) == "{heading}-3 a1\n"
  })
}

test "a seat that's changed on resuming is recorded before any move" with scenarios {
  with_program(() => {
    write_file("g.txt", "{heading}-3 a1\n")
    _ = resumed("", "--record g.txt --ash master")
    expect read_file("g.txt") == "bricks 1\nseed 20\nash master\nivy human\n-3 a1\n"
  })
}

test "a record follows each move and undo, and catches up after a failure" with scenarios {
  with_program(() => {
    game = start_game("--seed 20 --ivy human --record g.txt")
    expect warning_after(game, "moves") == "" and game.stdout().contains("No moves yet.")
    expect read_file("g.txt") == heading

    main_host().edit_disk(disk => { disk.free_bytes = 0 })
    expect warning_after(game, "-3 a1").starts_with("bricks: can't record to \"g.txt\": ")
    expect game.stdout().contains("Ivy, lay") and read_file("g.txt") == heading

    main_host().edit_disk(disk => { disk.free_bytes = 1_000_000 })
    expect warning_after(game, "+3 c1 a1") == "" and game.stdout().contains("Ivy lays")
    expect read_file("g.txt") == "{heading}-3 a1\n+3 c1 a1\n"

    expect warning_after(game, "undo") == "" and game.stdout().contains("Ivy takes back")
    game.signal(:int)
    expect game.wait_for_exit(1s) is not none
    expect read_file("g.txt") == "{heading}-3 a1\n" and game.stderr().lines().size == 1
  })
}

test "a record leaves notes in its file alone, and catches up once they're gone" with scenarios {
  with_program(() => {
    game = start_game("--seed 20 --ivy human --record g")
    write_file("g", "my notes")
    warning = warning_after(game, "-3 a1")
    expect read_file("g") == "my notes"
    expect warning == changed_warning and game.stdout().contains("Ash lays a -3 stone at a1.")

    remove_file("g")
    expect warning_after(game, "+3 c1 a1") == ""
    expect read_file("g") == "{heading}-3 a1\n+3 c1 a1\n"
    game.type_text("quit\n")
    expect game.wait_for_exit(1s) == 0
  })
}

test "of two games that record in one file, the first to move keeps it" with scenarios {
  with_program(() => {
    write_file("g", "{heading}-3 a1\n")
    first = start_game("--resume g --record g")
    second = start_game("--resume g --record g")
    expect warning_after(first, "+3 c1 a1") == ""
    warning = warning_after(second, "-2 c1")
    expect read_file("g") == "{heading}-3 a1\n+3 c1 a1\n"
    expect warning == changed_warning
    expect warning_after(first, "-2 e1") == ""
    expect read_file("g") == "{heading}-3 a1\n+3 c1 a1\n-2 e1\n"
  })
}

test "a record that's behind catches up at quit, or the end of the input" with scenarios {
  types_quit = each(true, false)
  with_program(() => {
    game = game_with_record_behind()
    if types_quit { game.type_text("quit\n") } else { game.close_input() }
    expect game.wait_for_exit(1s) == 0
    expect read_file("d/g") == "{heading}-3 a1\n" and game.stderr().lines().size == 1
  })
}

test "a record goes on from a save to its file" with scenarios {
  with_program(() => {
    game = game_with_record_behind()
    expect warning_after(game, "save d/g") == "" and warning_after(game, "+3 c1 a1") == ""
    expect read_file("d/g") == "{heading}-3 a1\n+3 c1 a1\n"
  })
}

test "quitting with notes in the record's file leaves them, and exits with 1" with scenarios {
  with_program(() => {
    game = start_game("--seed 20 --ivy human --record g")
    write_file("g", "my notes")
    game.type_text("-3 a1\nquit\n")
    expect game.wait_for_exit(1s) == 1
    expect read_file("g") == "my notes"
    expect game.stdout().ends_with("left unfinished.\nFor the same supply again, use --seed 20.\n")
    expect game.stderr()
      == "{changed_warning}bricks: the record in g is incomplete: the file has changed\n"
  })
}

test "a record that isn't behind doesn't look at its file on the way out" with scenarios {
  with_program(() => {
    game = start_game("--seed 20 --ivy human --record g")
    expect warning_after(game, "-3 a1") == ""
    write_file("g", "my notes")
    game.type_text("quit\n")
    expect game.wait_for_exit(1s) == 0 and game.stderr() == ""
    expect read_file("g") == "my notes"
  })
}

test "an undo that's missed leaves a record behind, even after a save elsewhere" with scenarios {
  with_program(() => {
    game = start_game("--seed 20 --ivy human --record g")
    expect warning_after(game, "-3 a1") == ""
    write_file("g", "my notes")
    expect warning_after(game, "undo") == changed_warning
    expect game.stdout().contains("):\nAsh takes back -3 a1.\n")

    game.type_text("save g\nsave h\nquit\n")
    expect game.wait_for_exit(1s) == 1 and game.stdout().contains("):\nWon't replace g: ")
    expect game.stderr()
      == "{changed_warning}bricks: the record in g is incomplete: the file has changed\n"
    expect read_file("g") == "my notes" and read_file("h") == heading
  })
}

test "a last move that can't be recorded exits with 1, and promises no next move" with scenarios {
  with_program(() => {
    game = start_game_in_folder("--pieces 5")
    for line in ["-3 a1", "-2 c1 a1", "-4 b2 a1", "+3 e1 c1"] {
      expect warning_after(game, line) == ""
    }

    rename_folder("d", "away")
    game.type_text("+3 a3 b2\n")
    expect game.wait_for_exit(1s) == 1
    expect game.stdout().ends_with(
      "\nThe supply is used up. Ash wins, 6 to 2.\nFor the same supply again, use --seed 20 --pieces 5.\n"
    )
    expect game.stderr() == """
      bricks: can't record to "d/g": no such file or folder.
      bricks: the record in d/g is incomplete: "d/g": no such file or folder

      """
  })
}

test "a write that fails at any step doesn't make a record take its file for changed"
    with scenarios {
  (line, steps) = (each("+3 c1 a1", "save g"), each(0..8))
  with_program(() => {
    game = start_game("--seed 20 --ivy human --record g")
    main_host().edit_disk(disk => { disk.free_bytes = 0 })
    expect warning_after(game, "-3 a1") != ""
    main_host().edit_disk(disk => {
      disk.free_bytes = 1_000_000
      disk.failing_changes = [steps]
    })

    _ = warning_after(game, line)
    main_host().edit_disk(disk => { disk.failing_changes = [] })
    expect warning_after(game, "-2 e1") == ""
    expect read_file("g")?.ends_with("a1\n-2 e1\n") == true
  })
}

test "a kill, a power cut or a failing disk leaves a record whole" with scenarios {
  with_program(() => {
    write_file("g.txt", "\n{heading}{to_second_catch}")
    check_all_or_nothing("--resume g.txt --record g.txt --ash master")
  })
}

test "of two games that begin to record in one file at once, one is refused" with scenarios {
  with_program(() => check_concurrent("--seed 1 --record g.txt", "--seed 2 --record g.txt"))
}
