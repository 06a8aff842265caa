// What `save` writes, which files it replaces, and the names that it takes.
import io
import shlex
import system
import server/scenarios { main_host, read_file, run_command, write_file }
import ../main { heading, to_second_catch, transcript, with_program }

// The games are few, so that a file is often this game's, or nearly.
table Supply  | seed: Int | piece_count: Int {
  full        | 20        | 29
  six_pieces  | 20        | 6
  five_pieces | 20        | 5
  longer_seed | 200       | 29
}

type SeedLine = plain | with_count | untidy | padded | word_too_many | no_seed | left_out

table spelled(form: SeedLine, supply: Supply) -> Text {
  :plain         | _ => "seed {supply.seed}"
  :with_count    | _ => "seed {supply.seed} pieces {supply.piece_count}"
  :untidy        | _ => "\r\n \u{a0}\t\n SEED  +{supply.seed}\tPieces 0{supply.piece_count} \r"
  :padded        | _ => "{"\n".repeat(5000)}seed {supply.seed}{" ".repeat(5000)}"
  :word_too_many | _ => "seed {supply.seed} pieces {supply.piece_count} eggs"
  :no_seed       | _ => "buy milk\nseed {supply.seed} pieces {supply.piece_count}"
  :left_out      | _ => ""
}

// The simulated machine starts with a folder called data.
fn file_names() -> List<Text> {
  main_host().run_function(() => io.list_names(".")).filter(name => name != "data")
}

table NamePart   | bytes: [u8] {
  letter         | "G"
  space          | " "
  dash           | "-"
  double_quote   | "\""
  single_quote   | "'"
  accent         | "é"
  latin_1_accent | [0xe9]
  replacement    | "\u{fffd}"
  path_escape    | "\u{10fee9}"
}

type NameParts = List<NamePart> where it.size <= 4

test "a game is saved between two catches" with scenarios {
  with_program(() => {
    output = transcript("{to_second_catch}SAVE My Game.txt\n")
    expect output.contains("or pass:\nSaved the game in My Game.txt.\nIvy, catch")
    expect read_file("My Game.txt") == "{heading}{to_second_catch}"
  })
}

test "save replaces a file whose first two lines are this game's" with scenarios {
  earlier = each(
    "{heading}{to_second_catch}",
    "bricks 1\nseed 20",
    "\u{feff}bricks 1\r\nseed 20\r\nanything\r\n",
  )
  with_program(() => {
    write_file("g.txt", earlier)
    _ = transcript("-3 e1\n-2 a1\nundo\nsave g.txt\n")
    expect read_file("g.txt") == "{heading}-3 e1\n"
  })
}

test "save leaves any other file as it was" with scenarios {
  notes = each("buy milk\n", "", "bricks 10\n", "bricks 1, mortar 2, trowels 3\n", "\n{heading}")
  with_program(() => {
    write_file("notes.txt", notes)
    expect transcript("save notes.txt\n").contains(
      "):\nWon't replace notes.txt: it isn't a saved game whose first line is \"bricks 1\". Try another name.\nAsh, lay"
    )
    expect read_file("notes.txt") == notes
  })
}

test "save leaves another game, or a list that begins like one, as it was" with scenarios {
  (options, earlier, seed_line) = each(
    ("--seed 7", "{heading}-3 a1\n", "seed 7"),
    ("--seed 20 --pieces 6", "{heading}-3 a1\n", "seed 20 pieces 6"),
    ("--seed 20", "bricks 1\nbuy milk\n", "seed 20"),
    ("--seed 20", "bricks 1", "seed 20"),
    ("--seed 20", "\u{feff}bricks 1\r\nanything\r\n", "seed 20"),
  )
  with_program(() => {
    write_file("g", earlier)
    output = run_command("{options} --ivy human", input: "save g\n").stdout
    expect read_file("g") == earlier
    expect output.contains(
      "):\nWon't replace g: it doesn't have this game's line \"{seed_line}\". Try another name.\nAsh, lay"
    )
  })
}

test "save replaces this game's file, whatever its seats and moves" with scenarios {
  earlier = "{heading}-3 a1\n".replace("seed 20", each("seed 20", "SEED 20 pieces 29"))
  with_program(() => {
    write_file("g", earlier)
    _ = run_command("--seed 20 --ivy master", input: "save g\n")
    expect read_file("g") == "bricks 1\nseed 20\nash human\nivy master\n"
  })
}

test "save replaces just the files that would resume with this game's seed and pieces"
    with scenarios {
  (ours, theirs, form) = (each(Supply.all), each(Supply.all), each(SeedLine.all))
  earlier = "bricks 1\n{spelled(form, theirs)}\nash human\nivy human\n"
  options = "--seed {ours.seed} --pieces {ours.piece_count}"
  with_program(() => {
    write_file("g", earlier)
    resumed_as = run_command("--resume g").stdout.lines().last().map(line => "{line}")
    output = run_command(options, input: "save g\nsave fresh\n").stdout
    is_this_game = resumed_as is some(closing_line) and output.ends_with("{closing_line}\n")
    expect read_file("g") == if is_this_game { read_file("fresh") } else { earlier }
    expect output.contains("Saved the game in g.") == is_this_game
  })
}

test "save drops one pair of quotes from around a name" with scenarios {
  quoted = each(`"My Game.txt"`, "'My Game.txt'")
  with_program(() => {
    output = transcript("save My Game.txt\n-3 a1\nsave {quoted}\n")
    expect output.count("):\nSaved the game in My Game.txt.\n") == 2
    expect file_names() == ["My Game.txt"]
    expect run_command(`--resume "My Game.txt"`, input: "moves\n").stdout.contains("1. Ash -3 a1")
    expect transcript("save \"\"\n") == transcript("save\n")
  })
}

test "save keeps any other quote, and any UTF-8" with scenarios {
  name = each("Ivy's game", "café")
  with_program(() => {
    _ = transcript("save {name}\n")
    expect file_names() == [name] and read_file(name) == heading
  })
}

test "save refuses a name that isn't UTF-8" with scenarios {
  with_program(() => {
    output = run_command("--seed 20 --ivy human", input: concat(["save caf", [0xe9], "\n"])).stdout
    expect file_names().is_empty()
    expect output.contains("):\nThat name isn't valid UTF-8, so nothing was saved.\nAsh, lay")
  })
}

test "a name that begins with a dash is told in a form that --resume takes" with scenarios {
  name = each("-", "-3 a1")
  with_program(() => {
    expect transcript("save {name}\n").contains("):\nSaved the game in ./{name}.\n")
    expect file_names() == [name] and run_command("--resume './{name}'").exit_code == 0
  })
}

test "save takes ~ for an ordinary folder's name" with scenarios {
  with_program(() => {
    expect transcript("save ~/g\n").contains("):\nCan't save to \"~/g\": no such file or folder.\n")
    main_host().run_function(() => io.make_folders("./~"))
    expect transcript("save ~/g\n").contains("):\nSaved the game in ~/g.\n")
    expect read_file("./~/g") == heading
  })
}

test "a save goes to just the name that was meant, and resumes by the name that's told" (
  parts: NameParts,
) with scenarios {
  name = parts.flat_map(part => part.bytes)
  quote = each("\"", "'", "")

  // Without quotes, these would be another way to type a shorter name.
  is_wrapped = parts.size >= 2
    and parts[0] == parts[parts.size - 1]
    and parts[0] is :double_quote | :single_quote
  if quote == "" and (is_wrapped or name.trim() != name) { return }

  with_program(() => {
    typed = concat(["-3 a1\nsave ", quote, name, quote, "\n"])
    output = run_command("--seed 20 --ivy human", input: typed).stdout
    told =
      output.lines().filter_map(line => line.strip_prefix("Saved the game in ")?.strip_suffix("."))
    if name.is_empty() or parts.has(:latin_1_accent) {
      expect told.is_empty() and file_names().is_empty()
      return
    }

    expect file_names() == [system.decode_file_name(name)]
    arguments = shlex.join(["--resume", system.decode_file_name(told[0])])
    expect run_command(arguments, input: "moves\n").stdout.contains("\n1. Ash -3 a1\n")
  })
}

test "a save to a full disk says so, and leaves the earlier file" with scenarios {
  with_program(() => {
    write_file("g.txt", heading)
    main_host().edit_disk(disk => { disk.free_bytes = 0 })
    output = transcript("-3 a1\nsave g.txt\n-2 e1\n")
    expect output.contains("):\nCan't save to \"g.txt\": ") and output.contains("Ivy lays")
    expect read_file("g.txt") == heading
  })
}
