// The file that --record keeps up with a game: when it's written, and what's said if it can't be.
part of storage

type Record {
  path: Path,
  written: Text,            // This is what this run last wrote there.
  is_behind: Bool = false,  // The latest move or undo has yet to be written.
}

// Writes a record for the first time. Its file has to be new, or the one that was resumed.
pub fn KeptGame.start_record(edit self, path: Path, resumed: Path?) {
  claim if succeeds { @is_recorded }
  claim if resumed is none { io.save never called }

  text = @text()
  if resumed is some(source) and io.is_same_file(source, path) {
    io.save(path, text)
  } else {
    io.save_new(path, text)
  }

  @record = Record { path, written: text }
  @is_recorded = true
}

// Tries once more if the record is behind, and returns the exit code.
pub fn KeptGame.finish_record(edit self) -> u8 {
  claim result == if @is_behind() { 1 } else { 0 }
  claim if result == 0 and @record is some(record) { record.written == @text() }

  @catch_up(:exit)
  if @is_behind() { 1 } else { 0 }
}

fn KeptGame.is_behind(self) -> Bool { @record?.is_behind == true }

// A record is behind from just before the game changes until a write succeeds. So however a write
// fails, the record still gets its last try, and the exit code is right.
fn KeptGame.fall_behind(edit self) {
  if edit @record is some(record) { record.is_behind = true }
}

// When a record is written, which decides what's said if it can't be.
type Occasion = move | last_move | exit

// Writes the record if it's behind. A failure only gets a warning, so that play can go on.
fn KeptGame.catch_up(edit self, occasion: Occasion) {
  if not @is_behind() { return }

  text = @text()
  edit record = @record else panic("only a record can be behind")
  record.update(text) catch failure {
    incomplete: LogLine = "bricks: the record in {record.path} is incomplete"
    Log.line(match failure {
      ChangedFile(_) => match occasion {
        :move | :last_move => "bricks: {record.path} has changed, so the move wasn't recorded."
        :exit => "{incomplete}: the file has changed"
      }
      io.Error(error) => match occasion {
        :move => "bricks: can't record to {error}. The next move will try again."
        :last_move => "bricks: can't record to {error}."
        :exit => "{incomplete}: {error}"
      }
    })
  }
}

type ChangedFile {}

// Writes the record again, unless someone else has changed its file.
fn Record.update(edit self, text: Str) {
  proved require @is_behind
  claim before io.save(replaced, _, _) {
    last io.stat(replaced) returned none or last holds(replaced, old @written) returned true
  }

  claim @is_behind == fails
  claim if succeeds {
    @written == text
      and any io.save(path, data, _) returned _ { path == @path and data == text.bytes }
  }

  if io.stat(@path) is not none and not holds(@path, @written) { fail ChangedFile {} }
  io.save(@path, text) catch e {
    @note_failed_write(text)
    fail e
  }

  @note_write(text)
}

fn Record.note_write(edit self, text: Str) {
  @written = text
  @is_behind = false
}

// If there's no telling, the record will take its file for changed, which harms nothing.
fn Record.is_at(self, path: Path) -> Bool {
  io.is_same_file(@path, path) catch _ { false }
}

// A write can fail after it has replaced the file, which mustn't then pass for someone else's.
fn Record.note_failed_write(edit self, text: Str) {
  has_landed = holds(@path, text) catch _ { false }
  if has_landed { @written = text }
}

fn holds(path: Path, text: Str) -> Bool {
  claim if succeeds and result {
    any io.read(from, _) returned contents { from == path and contents == text.bytes }
  }

  // This keeps a pipe or a huge file from being read.
  stat = io.stat(path) else return false
  stat.kind is :file and stat.size == text.size and io.read(path) == text.bytes
}
