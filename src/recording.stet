// The file that --record keeps up with a game: when it's written, and what's said if it can't be.
part of storage

// A file that follows the game.
pub type Record {
  pub readonly path: Path,
  pub readonly written: Text,            // This is what this run last wrote there.
  pub readonly is_behind: Bool = false,  // The latest move or undo has yet to be written.
}

// Either the record has this text, or it's known to be behind.
pub spec fn follows(record: Record?, text: Str) -> Bool {
  if record is some(kept) { kept.is_behind or kept.written == text }
}

// Writes a record for the first time. Its file has to be new, or the one that was resumed.
pub fn Record.start(path: Path, text: Str, resumed: Path?) -> Record {
  claim if resumed is none { io.save never called }

  if resumed is some(source) and io.is_same_file(source, path) {
    io.save(path, text)
  } else {
    io.save_new(path, text)
  }

  Record { path, written: text }
}

// Follows a move or an undo. If that fails, the players are warned and play goes on.
pub fn Record.record_move(edit self, text: Str, is_game_over: Bool) {
  @catch_up(text, if is_game_over { :last_move } else { :move })
}

// Tries once more if the record is behind, and returns the exit code.
pub fn Record.finish(edit self, text: Str) -> u8 {
  proved require follows(self, text)
  claim if @is_behind { result == 1 } else { result == 0 and @written == text }

  if @is_behind { @catch_up(text, :exit) }
  if @is_behind { 1 } else { 0 }
}

// When a record is written, which decides what's said if it can't be.
type Occasion = move | last_move | exit

fn Record.catch_up(edit self, text: Str, occasion: Occasion) {
  @update(text) catch failure {
    incomplete: LogLine = "bricks: the record in {@path} is incomplete"
    Log.line(match failure {
      ChangedFile(_) => match occasion {
        :move | :last_move => "bricks: {@path} has changed, so the move wasn't recorded."
        :exit => "{incomplete}: the file has changed"
      }
      io.Error(error) => match occasion {
        :move => "bricks: can't record to {error}. The next move will try again."
        :last_move => "bricks: can't record to {error}."
        :exit => "{incomplete}: {error}"
      }
    })
  }
}

type ChangedFile {}

// Writes the record again, unless someone else has changed its file.
fn Record.update(edit self, text: Str) {
  claim before io.save(replaced, _, _) {
    last io.stat(replaced) returned none or last holds(replaced, old @written) returned true
  }

  claim @is_behind == fails
  claim if succeeds {
    @written == text
      and any io.save(path, data, _) returned _ { path == @path and data == text.bytes }
  }

  // Any step below can fail, and has to leave the record behind if it does. That's how a missed
  // move gets its last try, and its exit code.
  @is_behind = true
  if io.stat(@path) is not none and not holds(@path, @written) { fail ChangedFile {} }
  io.save(@path, text) catch e {
    @note_failed_write(text)
    fail e
  }

  @note_write(text)
}

fn Record.note_write(edit self, text: Str) {
  @written = text
  @is_behind = false
}

// If there's no telling, the record will take its file for changed, which harms nothing.
fn Record.is_at(self, path: Path) -> Bool {
  io.is_same_file(@path, path) catch _ { false }
}

// A write can fail after it has replaced the file, which mustn't then pass for someone else's.
fn Record.note_failed_write(edit self, text: Str) {
  has_landed = holds(@path, text) catch _ { false }
  if has_landed { @written = text }
}

fn holds(path: Path, text: Str) -> Bool {
  claim if succeeds and result {
    any io.read(from, _) returned contents { from == path and contents == text.bytes }
  }

  // This keeps a pipe or a huge file from being read.
  stat = io.stat(path) else return false
  stat.kind is :file and stat.size == text.size and io.read(path) == text.bytes
}
