// Compares --record with a model, whatever is done to its file. The model repeats the rules of
// src/recording.stet on purpose, so that one slip can't change both.
import server/scenarios { HostProcess, read_file, remove_file, write_file }
import ../commands
import ../history { History }
import ../main { heading_of_six, rename_folder, start_game_in_folder, warning_after, with_program }
import ../report
import ../saved_game

// What someone else can do to a record's file.
type Meddling = write_notes | empty_it | add_move | drop_line_end | change_seed | remove | restore

// Returns what the file then holds. `ours` is what the game last wrote there.
table meddled(meddling: Meddling, ours: Str) -> Text? {
  :write_notes   | _ => "my notes"
  :empty_it      | _ => ""
  :add_move      | _ => "{ours}-2 i1\n"
  :drop_line_end | _ => ours.trim_end()
  :change_seed   | _ => ours.replace("seed 20", "seed 21")
  :remove        | _ => none
  :restore       | _ => ours
}

type Happening = move | undo | save_there | save_elsewhere | meddle(Meddling) | move_folder
type Happenings = List<Happening> where it.size <= 12
type Ending = quit | end_input | play_out

// A game that's recorded in d/g, and what the rules say of that file and of standard error.
type RecordModel {
  history: History,
  file: Text?,
  ours: Text,
  is_away: Bool = false,
  is_behind: Bool = false,
  warnings: Text = "",
}

fn RecordModel.path(self) -> Str {
  if @is_away { "away/g" } else { "d/g" }
}

fn RecordModel.write(edit self) {
  @ours = saved_game.encode(@history, [:human, :human])
  @file = @ours
  @is_behind = false
}

fn RecordModel.try_to_record(edit self) {
  if not @is_away and (@file is none or @file == @ours) { @write() } else { @is_behind = true }
}

const folder_missing = `"d/g": no such file or folder`

// Types the line that led to the model's latest game.
fn RecordModel.record(edit self, game: HostProcess, line: Str) {
  _ = warning_after(game, line)
  @try_to_record()
  if @is_away {
    promise = if @history.game.is_over() { "" } else { " The next move will try again." }
    @warnings.add("bricks: can't record to {folder_missing}.{promise}\n")
  } else if @is_behind {
    @warnings.add("bricks: d/g has changed, so the move wasn't recorded.\n")
  }
}

fn RecordModel.follow(edit self, game: HostProcess, happening: Happening) {
  match happening {
    :move => {
      move = @history.game.legal_moves()[0]
      expect @history.game.refusal(move) is none
      @history.play(move)
      @record(game, commands.spell(move))
    }
    :undo => if @history.steps.find_last_where(step => step.move is :lay(_)) is some(at) {
      @history.take_back(at)
      @record(game, "undo")
    }
    :save_there => {
      saves = game.stdout().count("Saved the game")
      expect warning_after(game, "save ./d/g") == ""
      if game.stdout().count("Saved the game") > saves { @write() }
    }
    :save_elsewhere => expect warning_after(game, "save h") == ""
    :meddle(meddling) => {
      @file = meddled(meddling, @ours)
      if @file is some(text) { write_file(@path(), text) } else { remove_file(@path()) }
    }
    :move_folder => {
      if @is_away { rename_folder("away", "d") } else { rename_folder("d", "away") }
      @is_away = not @is_away
    }
  }

  expect read_file(@path()) == @file
}

fn RecordModel.end(edit self, game: HostProcess, ending: Ending) {
  while not @history.game.is_over() and ending is :play_out { @follow(game, :move) }
  if not @history.game.is_over() {
    if ending is :quit { game.type_text("quit\n") } else { game.close_input() }
  }

  if @is_behind { @try_to_record() }
  if @is_behind {
    reason = if @is_away { folder_missing } else { "the file has changed" }
    @warnings.add("bricks: the record in d/g is incomplete: {reason}\n")
  }
}

test "a record writes just when it may, and exits with 0 just if it has the last move" (
  happenings: Happenings,
  ending: Ending,
) with scenarios {
  with_program(() => {
    game = start_game_in_folder("--pieces 6")
    var model = RecordModel {
      history: History.new(20, 6),
      file: heading_of_six,
      ours: heading_of_six,
    }

    for happening in happenings {
      if not model.history.game.is_over() { model.follow(game, happening) }
    }

    model.end(game, ending)
    expect game.wait_for_exit(1s) == if model.is_behind { 1 } else { 0 }
    expect read_file(model.path()) == model.file and game.stderr() == model.warnings
    expect game.stdout().ends_with("{report.closing_line(model.history)}\n")
  })
}
