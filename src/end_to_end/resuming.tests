// What --resume makes of a file, and which files it refuses.
import server/scenarios { read_file, run_command, write_file }
import ../main { announcements, heading, resumed, to_second_catch, transcript, with_program }
import ../report

test "a game resumes between two catches, without its earlier moves being told" with scenarios {
  with_program(() => {
    _ = transcript("{to_second_catch}SAVE My Game.txt\n")
    output = run_command(`--resume "My Game.txt"`, input: "moves\ncatch -3\n").stdout
    expect output.starts_with(report.help_text) and output.contains("↑")
    expect announcements(output) == ["Ivy catches a -3."]
    expect output.contains("4. Ash catch +3\nIvy, catch one of -3 +3 (")
    expect output.contains("""
      Ash    0 points, holding +3
      Ivy    0 points, holding -3
      Sky    1 piece
      Offer  -2 -4 +2
      """)
    expect output.contains("Ivy, lay")
  })
}

test "a game that's resumed at a catch shows the usual lines, and so does help" with scenarios {
  with_program(() => {
    _ = transcript("{to_second_catch}save g.txt\n")
    output = resumed("help\ncatch -3\n")
    page = """
      Ash    0 points, holding +3
      Ivy    0 points
      Sky    2 pieces
      Offer  -2 -4 +2
      Then   -2 +3 -3 +1 -3 +3 -2 +3 +2 +1 +1 -2 +2 -2 -4 -2 +3 -4 +3 -2
      Then   -2 -3 +2

      Ivy, catch
      """
    expect output.count("─\n{page}") == 2 and output.count("a1 Ash -3") == 2
    expect output.count(" Ivy +3 ") + output.count(" Ash +3 ") == 2
    expect output.cut_text("Ivy catches a -3.").1?.contains("\nSky    1 piece\n") == true
  })
}

test "a seat that's given to the computer is saved so, and undo passes over it" with scenarios {
  with_program(() => {
    write_file("g.txt", "{heading}{to_second_catch}")
    output = resumed("save h.txt\nundo\nundo\nmoves\n", "--ivy master")
    [caught, laid] = announcements(output) else panic("not two moves")
    expect caught.starts_with("Ivy catches") and laid.starts_with("Ivy lays")
    expect read_file("h.txt")?.starts_with("bricks 1\nseed 20\nash human\nivy master\n") == true
    expect output.lines().filter(line => line.contains(" takes back "))
      == ["Ash takes back +3 b2 a1.", "Ash takes back -3 a1."]
    expect output.contains("No moves yet.")
  })
}

test "an option takes a seat from the file even if it names the default player" with scenarios {
  with_program(() => {
    write_file("g.txt", "bricks 1\nseed -5\nash master\nivy apprentice\n")
    expect resumed("save g.txt\n", "--ash human").ends_with("use --seed -5.\n")
    expect read_file("g.txt") == "bricks 1\nseed -5\nash human\nivy apprentice\n"
  })
}

test "a finished game resumes at its ending, with no prompt" with scenarios {
  with_program(() => {
    moves = "-3 a1\n+3 c1 a1\n+3 b2 a1\npass\npass\n"
    write_file("g.txt", heading.replace("seed 20", "seed 20 pieces 3") + moves)
    expect resumed("undo\nsave h\n").ends_with("""
      Sky    3 pieces
      Offer  nothing

      The supply is used up. It's a draw, 0 all.
      For the same supply again, use --seed 20 --pieces 3.

      """)
    expect read_file("h") is none
  })
}

test "a last line with no line end is a move, even if its mortar was cut off" with scenarios {
  with_program(() => {
    write_file("g.txt", "{heading}-3 a1\n+3 c1 a1\n-2 e1")
    expect resumed("moves\n").contains("\n3. Ash -2 e1\nIvy, lay")
  })
}

test "a bad line is named, and nothing is played" with scenarios {
  (blank, number) = each(("", 6), ("\n", 7))
  with_program(() => {
    write_file("My Game.txt", "{heading}-3 a1\n{blank}+3 c1\n+3 b2 a1\ncatch +3\n")
    outcome = run_command(`--resume "My Game.txt"`)
    expect outcome.exit_code == 1 and outcome.stdout == ""
    expect outcome.stderr.starts_with(
      "bricks: My Game.txt, line {number}: A brick has to be mortared."
    )
  })
}

test "a file that can't be read is named" with scenarios {
  with_program(() => {
    outcome = run_command("--resume g.txt")
    expect outcome.exit_code == 1 and outcome.stdout == ""
    expect outcome.stderr == "bricks: \"g.txt\": no such file or folder\n"
  })
}
