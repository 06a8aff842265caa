// What `undo` takes back, in a new game or a resumed one.
import server/scenarios { read_file, run_command, write_file }
import ../history { History }
import ../main { heading, resumed, to_second_catch, transcript, with_program }
import ../report

test "undo takes back a lay and its catches, and can go on to the start" with scenarios {
  with_program(() => {
    output = transcript("{to_second_catch}undo\nmoves\nundo\nUNDO\nmoves\nundo\n")
    expect output.contains("""
      or pass:
      Ash takes back +3 b2 a1.

                   b2
      ┌─────────────┬─────────────┐
      │░ a1 Ash -3 ░█  c1 Ivy +3  │     e1            g1            i1
      └─────────────┴─────────────┴──────────────────────────────────────────
      Ash    1 point
      Ivy    1 point
      Sky    0 pieces
      Offer  +3 -2 -4
      Then   +2 -2 +3 -3 +1 -3 +3 -2 +3 +2 +1 +1 -2 +2 -2 -4 -2 +3 -4 +3
      Then   -2 -2 -3 +2

      Ash, lay a piece (such as -4 b2):
      1. Ash -3 a1
      2. Ivy +3 c1 a1
      Ash, lay a piece (such as -4 b2):
      Ivy takes back +3 c1 a1.
      """)

    start = History.new(20).game
    prompt = report.prompt(start)
    expect output.contains("""
      Ash takes back -3 a1.

      {report.position(start)}

      {prompt}
      No moves yet.
      {prompt}
      There's nothing to take back.
      {prompt}
      """)
  })
}

test "undo takes back the computer's reply too, and the same lay draws it again" with scenarios {
  with_program(() => {
    output = run_command("--seed 20", input: "-3 a1\nundo\n".repeat(10)).stdout
    replies = output.lines().filter(line => line.starts_with("Ivy lays"))
    expect replies.size == 10 and replies.all(reply => reply == replies[0])
    expect output.count("-3 a1.\n\n{report.position(History.new(20).game)}\n\nAsh, lay") == 10
  })
}

test "a lay of the computer's isn't taken back by itself" with scenarios {
  with_program(() => {
    output = run_command("--seed 20 --ash master --ivy human", input: "undo\nmoves\n").stdout
    expect output.contains("):\nThere's nothing to take back.\nIvy, lay")
    expect output.contains("):\n1. Ash ")
  })
}

test "undo wakes a resting hand, and reaches a resumed file's moves but not the file"
    with scenarios {
  with_program(() => {
    write_file("g.txt", "{heading}{to_second_catch}")
    output = resumed("catch -3\nhand -3 e1\nundo\nhand -3 a1\nundo\nundo\n")
    [_, first, _, third] = output.split_text(" takes back ").list() else panic("not three undos")
    expect first.contains("Ivy    0 points, holding -3\n")
    expect first.contains("Ivy lays a caught -3 stone at a1.")
    expect transcript("{to_second_catch}undo\n").cut_text(" takes back ").1 == third
    expect read_file("g.txt") == "{heading}{to_second_catch}"
  })
}
