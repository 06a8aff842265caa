// Games of fewer pieces, by --pieces.
import server/scenarios { read_file, run_command, write_file }
import ../main { heading, heading_of_six, resumed, to_second_catch, transcript, with_program }
import ../report

// In a game of six pieces, these go from `to_second_catch` to the end.
const rest_of_six = "catch -3\nhand -3 a1\n-2 c1\n-4 b2\n+2 e1 c1\n"

test "a quick game gives its number of pieces, and shows no others" with scenarios {
  with_program(() => {
    output = transcript("quit\n", "--pieces 6")
    expect output.starts_with("{report.help_text}\n\nSeed 20, with 6 pieces.\n\n")
    expect output.contains("Sky    0 pieces\nOffer  +3 +3 -3\nThen   -2 -4 +2\n\n")
    expect output.ends_with("\nFor the same supply again, use --seed 20 --pieces 6.\n")
  })
}

test "a quick game ends when its own supply is used up" with scenarios {
  with_program(() => {
    output = transcript("{to_second_catch}{rest_of_six}", "--pieces 6")
    expect output.contains("Sky    1 piece\nOffer  -2 -4 +2\n\n")
    expect output.contains("\nThe supply is used up. Ivy wins, 3 to 2.\n")
  })
}

test "a piece that's left out is refused, and a hint plays for a quick game's ending"
    with scenarios {
  with_program(() => {
    output =
      transcript("-3 a1\n-2 c1 a1\n-4 b2 a1\n+3 e1 c1\n+2 g1 e1\nhint\n+3 a3 b2\n", "--pieces 5")
    expect output.contains("Offer  +3\n\n") and output.contains("):\nThat piece isn't on offer.")
    expect output.contains("):\nA master would play: +3 a3 b2\n")
    expect output.contains("\nThe supply is used up. Ash wins, 6 to 2.\n")
  })
}

test "both masons may catch when a quick game's last piece launches the wall" with scenarios {
  with_program(() => {
    output = transcript("{to_second_catch}catch -3\n", "--pieces 3")
    expect output.contains("\nAsh, catch") and output.contains("\nIvy, catch")
    expect output.contains("\nThe supply is used up. It's a draw, 0 all.\n")
  })
}

test "a quick game with no stone is a draw at once" with scenarios {
  with_program(() => {
    outcome = run_command("--seed 9 --pieces 6")
    expect outcome.exit_code == 0 and not outcome.stdout.contains("\nAsh, ")
    expect outcome.stdout.contains(
      "\nThe ground is bare, and Ash has no stone to lay. It's a draw, 0 all.\n"
    )
    expect run_command("--seed 9 --pieces 7", input: "-4 a1\n").stdout.contains("Ash lays a -4")
  })
}

test "a game of 29 pieces is the full game, as it's printed and as it's recorded" with scenarios {
  with_program(() => {
    full = run_command("--seed 7 --ash apprentice --record g.txt")
    expect full.stdout.contains("\nSeed 7.\n")
    expect full.stdout.ends_with("Ash wins, 53 to 48.\nFor the same supply again, use --seed 7.\n")
    expect run_command("--seed 7 --ash apprentice --record h.txt --pieces 29") == full
    expect read_file("h.txt") == read_file("g.txt")
  })
}

test "a wrong number of pieces is refused, and nothing is played" with scenarios {
  (value, is_out_of_range) = each(
    ("2", true),
    ("30", true),
    ("-1", true),
    ("99999999999999999999", true),
    ("few", false),
    ("6.5", false),
    ("", false),
  )
  with_program(() => {
    outcome = run_command("--pieces {value}")
    expect outcome.exit_code == 2 and outcome.stdout == "" and outcome.stderr.contains("--pieces")
    if is_out_of_range { expect outcome.stderr.contains("3 to 29") }
  })
}

test "a resumed game can't be given a number of pieces" with scenarios {
  piece_count = each(6, 29)
  with_program(() => {
    write_file("g.txt", heading)
    outcome = run_command("--resume g.txt --pieces {piece_count}")
    expect outcome.exit_code == 2 and outcome.stdout == ""
    expect outcome.stderr.contains("--pieces can't be used with --resume")
  })
}

test "the usage gives --pieces and its range" with scenarios {
  with_program(() => {
    lines = run_command("--help").stdout.lines()
    expect lines.any(line => line.contains("--pieces N") and line.contains("3 to 29"))
  })
}

test "a fresh quick game's closing line repeats it" with scenarios {
  with_program(() => {
    fresh = run_command("--ash apprentice --pieces 8").stdout
    options = fresh.cut_text("again, use ").1?.strip_suffix(".\n") else panic("no closing line")
    expect run_command("--ash apprentice {options}").stdout == fresh
  })
}

test "a quick game stays quick when it's saved, resumed and taken back" with scenarios {
  with_program(() => {
    _ = transcript("save g.txt\n{to_second_catch}save g.txt\n", "--pieces 6")
    expect read_file("g.txt") == "{heading_of_six}{to_second_catch}"

    output = resumed(rest_of_six)
    expect output.contains("\nSeed 20, with 6 pieces.\n")
    expect output.ends_with(
      "Ivy wins, 3 to 2.\nFor the same supply again, use --seed 20 --pieces 6.\n"
    )
    expect resumed("undo\nundo\nundo\nsave g.txt\n")
      .contains("Sky    0 pieces\nOffer  +3 +3 -3\nThen   -2 -4 +2\n\n")
    expect read_file("g.txt") == heading_of_six
  })
}
