// Playing at the prompt: moves, refusals, help, hints, seeds and the computer's seats.
import random
import server/scenarios { run_command }
import ../commands
import ../computer
import ../history { History }
import ../main { announcements, resumed, to_second_catch, transcript, with_program }
import ../pieces { Mason, Piece }
import ../report

const readme: [u8] = embed "../../README.md"

// Plays the first moves of a game, in which the computer searches `turns` ahead for `seat`. Returns
// what its rival types, and all that's announced.
fn opening(seat: Mason, turns: Int) -> (Text, Text) {
  var history = History.new(7), typed = "", announced = ""
  while history.game.supply.size > 21 or history.game.mover == seat {
    game = history.game
    mason = game.mover
    choice = if mason == seat {
      var rng = random.stream(7, history.steps.size)
      computer.choose(game, turns, edit rng)
    } else {
      game.legal_moves().first()
    }

    move = choice else panic("no move")
    if mason != seat { typed.add("{commands.spell(move)}\n") }
    expect game.refusal(move) is none
    history.play(move)
    announced.add("{report.event(mason, move, history.game).lines()[0]}\n")
  }

  (typed, announced)
}

test "one brick tears a section away, and both masons may catch" with scenarios {
  with_program(() => {
    output = transcript("-3 a1\n+3 c1 a1\ntry +3 b2 a1\n+3 b2 a1\ncatch -3\npass\nquit\n")
    expect output.cut_text("That would launch ").1 == """
      a1 c1 b2, leaving Ash 0, Ivy 0.
      Ash, lay a piece (such as -4 b2):
      Ash lays a +3 brick at b2, mortared to a1.
      Lift 6 beats weight 3, and 3 pieces tear away! Ash loses 3 and Ivy loses 1.

             ┌─────────────┐
             │  b2 Ash +3  │
      ┌──────┴─███──┬──────┴──────┐
      │░ a1 Ash -3 ░█  c1 Ivy +3  │
      └─────────────┴─────────────┘
          ↑  ↑  ↑       ↑  ↑  ↑


      ───────────────────────────────────────────────────────────────────────

      Ash, catch one of -3 +3 (such as catch -3), or pass:
      Ash catches a -3.
      Ivy, catch one of +3 (such as catch +3), or pass:
      Ivy lets it go.

            a1            c1            e1            g1            i1
      ───────────────────────────────────────────────────────────────────────
      Ash    0 points, holding -3
      Ivy    0 points
      Sky    2 pieces
      Offer  -2 -4 +2
      Then   -2 +3 -3 +1 -3 +3 -2 +3 +2 +1 +1 -2 +2 -2 -4 -2 +3 -4 +3 -2
      Then   -2 -3 +2

      Ivy, lay a piece (such as -4 i1):
      Ivy puts down the trowel, and the wall is left unfinished.
      For the same supply again, use --seed 20.

      """
  })
}

test "README.md's first game runs as it's shown" with scenarios {
  page = readme.utf8_lossy()
  example = page.cut_text("```text\n").1?.cut_text("```").0 else panic("there's no example")
  typed = example.lines().filter_map(line => line.strip_prefix("> ")).join("\n")
  printed = example.lines().filter(line => not line.starts_with("> ")).join("\n")
  expect page.contains("tmp/main --seed 20 --ivy human --pieces 4\n")
  with_program(() => {
    expect transcript(typed, "--pieces 4") == "{report.help_text}\n\n{printed}\n"
  })
}

test "a stone that's offered from far back is shown where it is in the supply" with scenarios {
  with_program(() => {
    // The first three pieces are laid, and all float away.
    moves = "-4 g1\n+3 e1 g1\n+3 c1 e1\npass\npass\n"
    output = run_command("--seed 9 --ivy human", input: moves).stdout
    page = output.cut_text("Sky    3 pieces").1 else panic("the wall didn't float away")
    shown = page.words().filter(word => Piece.parse(word) is not none)
    expect shown[..6].join(" ") == "+1 +2 +2 +3 -3 -3"
  })
}

test "a refused or tried move costs no turn" with scenarios {
  (line, answer) = each(
    ("", "That isn't a move."),
    ("-4 a1", "That piece isn't on offer."),
    ("+3 a1", "A brick has to be mortared."),
    ("-3 b2", "A piece can't be laid over a gap."),
    ("hand -3 a1", "That piece isn't in your hand."),
    ("pass", "Nothing is rising"),
    ("try +3 a1 c1", "Mortar needs a piece"),
    ("try -3 a1", "The wall would hold: Ash 1, Ivy 0."),
    ("moves", "No moves yet.\n"),
    ("undo", "There's nothing to take back.\n"),
    ("save g.txt", "Saved the game in g.txt.\n"),
    ("save", "Name the file to save to"),
    ("save nowhere/g.txt", "Can't save to \"nowhere/g.txt\": no such file or folder.\n"),
    ("save .", "Won't replace .:"),
    ("hint", "A master would play: -"),
    ("help", "BRICKS THAT FLOAT AWAY"),
  )
  with_program(() => {
    output = transcript("{line}\n-3 a1\n")
    expect output.contains("):\n{answer}")
    expect output.contains("Ash lays a -3 stone at a1.")
  })
}

test "the computer plays Ivy by default, and a hint doesn't change its reply" with scenarios {
  with_program(() => {
    plain = run_command("--seed 20", input: "-3 a1\n").stdout
    hinted = run_command("--seed 20", input: "hint\n-3 a1\n").stdout
    expect plain.contains("Ivy lays")
    expect plain.cut_text("Ash lays").1 == hinted.cut_text("Ash lays").1
  })
}

test "each strength searches as far as it should, from either seat" with scenarios {
  set_time_limit(120s)
  seat = each(Mason.all)
  (level, turns) = each(("apprentice", 1), ("journeyman", 2), ("master", 4))
  (typed, announced) = opening(seat, turns)

  // A search that was a turn off would play this opening differently.
  if turns > 1 { expect opening(seat, turns - 1).1 != announced }
  if turns < 4 { expect opening(seat, turns + 1).1 != announced }

  with_program(() => {
    players = "--{seat.name} {level} --{seat.rival().name} human"
    output = run_command("--seed 7 {players}", input: typed).stdout
    expect announcements(output) == announced.lines()
  })
}

test "Ivy is a journeyman by default" with scenarios {
  (typed, announced) = opening(:ivy, 2)
  with_program(() => {
    output = run_command("--seed 7", input: typed).stdout
    expect announcements(output) == announced.lines()
  })
}

test "a hint is a master's move for the position" with scenarios {
  // Four turns ahead, Ivy does best to lay a stone away from these. Any less, and she builds on
  // them.
  with_program(() => {
    output =
      run_command("--seed 312 --ivy human", input: "-2 a1\n+1 c1 a1\n-3 b2 a1\nhint\n").stdout
    expect computer.four_turn_answers.any(move => output.contains("A master would play: {move}\n"))
  })
}

test "help shows the rules and the position again" with scenarios {
  with_program(() => {
    (opening_page, _) = transcript("").cut_text("Ash, lay a piece")
    (help, some(position)) = opening_page.cut_text("Seed 20.\n\n") else panic("no seed is printed")
    expect transcript("help\n").contains("):\n{help}{position}Ash, lay a piece")
  })
}

test "? and Q are short for help and quit" with scenarios {
  with_program(() => {
    expect transcript("?\nQ\n-3 a1\n") == transcript("help\nquit\n-3 a1\n")
  })
}

test "help, hint and try work at a catch, and then it's asked for again" with scenarios {
  with_program(() => {
    output = transcript("-3 a1\n+3 c1 a1\n+3 b2 a1\nhelp\nhint\ntry catch -2\n")
    prompt = "Ash, catch one of -3 +3 (such as catch -3), or pass:\n"
    [_, help, hint, tried, _] = output.split_text(prompt).list() else panic("not four prompts")
    (picture, some(lines)) = help.cut_text("↑\n") else panic("nothing is rising")
    expect ["a1 Ash -3", "c1 Ivy +3", "b2 Ash +3"].all(label => picture.contains(label))
    expect lines.contains("─\nAsh    0 points\nIvy    0 points\nSky    3 pieces\nOffer  -2 -4 +2\n")
    expect hint == "A master would play: catch -3\n"
    expect tried == "There's no such piece left in the section.\n"
  })
}

test "the seed is printed before the first position, in a new or a resumed game" with scenarios {
  with_program(() => {
    page = "{report.help_text}\n\nSeed 20.\n\n{report.position(History.new(20).game)}\n"
    expect transcript("save g.txt\n").starts_with(page)
    expect resumed("").starts_with(page)
  })
}

test "a fresh game's seed repeats it" with scenarios {
  with_program(() => {
    fresh = run_command("--ash apprentice --ivy apprentice").stdout
    seed = fresh.cut_text("use --seed ").1?.strip_suffix(".\n") else panic("no seed is printed")
    expect run_command("--ash apprentice --ivy apprentice --seed {seed}").stdout == fresh
  })
}

test "a wrong option is refused" with scenarios {
  arguments = each("--seed many", "--ivy wizard", "--resume", "--resume g.txt --seed 20")
  with_program(() => { expect run_command(arguments).exit_code == 2 })
}

test "the list has each move that stands, with its number and its mason" with scenarios {
  with_program(() => {
    output = transcript("{to_second_catch}moves\nPASS\n-2 e1\n-2 e1\nhand  +3 G1 e1\nMoves\n")
    first_four = "1. Ash -3 a1\n2. Ivy +3 c1 a1\n3. Ash +3 b2 a1\n4. Ash catch +3\n"
    expect output.contains(":\n{first_four}Ivy, catch")
    expect output.contains(
      ":\n{first_four}5. Ivy pass\n6. Ivy -2 e1\n7. Ash hand +3 g1 e1\nAsh, catch"
    )
  })
}
