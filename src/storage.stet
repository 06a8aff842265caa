// Keeps saved games in files, without harming any other file.
import io
import system
import ./history { History }
import ./players { Player }
import ./saved_game

pub type OtherFile = not_a_game | not_this_game
pub type ChangedFile {}

// A file that follows the game.
pub type Record {
  pub readonly path: Path,
  pub readonly written: Text,            // This is what this run last wrote there.
  pub readonly is_behind: Bool = false,  // The latest move or undo has yet to be written.
}

// Either the record has this text, or it's known to be behind.
pub spec fn follows(record: Record?, text: Str) -> Bool {
  if record is some(kept) { kept.is_behind or kept.written == text }
}

// Writes a saved game to the file that a player named at the prompt, which may be the record's.
pub fn save(name: Str, history: History, players: [Player; 2], edit record: Record?) {
  claim before io.save(replaced, _, _) { last refusal_to_replace(replaced, history) returned none }
  claim identical(record, old record) or follows(record, saved_game.encode(history, players))
  claim (record is none) == (old record is none)

  // The player is the one who runs the program, and may keep a game anywhere.
  path = system.any_path(system.decode_file_name(name))
  is_new = not io.exists(path)
  if not is_new and refusal_to_replace(path, history) is some(reason) { fail reason }

  text = saved_game.encode(history, players)
  (if is_new { io.save_new(path, text) } else { io.save(path, text) }) catch e {
    if edit record is some(kept) and kept.is_at(path) { kept.note_failed_write(text) }
    fail e
  }

  if edit record is some(kept) and kept.is_at(path) { kept.note_write(text) }
}

// Writes a record for the first time. Its file has to be new, or the one that was resumed.
pub fn Record.start(path: Path, text: Str, resumed: Path?) -> Record {
  claim if resumed is none { io.save never called }

  if resumed is some(source) and io.is_same_file(source, path) {
    io.save(path, text)
  } else {
    io.save_new(path, text)
  }

  Record { path, written: text }
}

// Writes the record again, unless someone else has changed its file.
pub fn Record.update(edit self, text: Str) {
  claim before io.save(replaced, _, _) {
    last io.stat(replaced) returned none or last holds(replaced, old @written) returned true
  }

  claim @is_behind == fails
  claim if succeeds {
    @written == text
      and any io.save(path, data, _) returned _ { path == @path and data == text.bytes }
  }

  @is_behind = true
  if io.stat(@path) is not none and not holds(@path, @written) { fail ChangedFile {} }
  io.save(@path, text) catch e {
    @note_failed_write(text)
    fail e
  }

  @note_write(text)
}

fn Record.note_write(edit self, text: Str) {
  @written = text
  @is_behind = false
}

// If there's no telling, the record will take its file for changed, which harms nothing.
fn Record.is_at(self, path: Path) -> Bool {
  io.is_same_file(@path, path) catch _ { false }
}

// A write can fail after it has replaced the file, which mustn't then pass for someone else's.
fn Record.note_failed_write(edit self, text: Str) {
  has_landed = holds(@path, text) catch _ { false }
  if has_landed { @written = text }
}

fn holds(path: Path, text: Str) -> Bool {
  claim if succeeds and result {
    any io.read(from, _) returned contents { from == path and contents == text.bytes }
  }

  // This keeps a pipe or a huge file from being read.
  stat = io.stat(path) else return false
  stat.kind is :file and stat.size == text.size and io.read(path) == text.bytes
}

// This leaves room for a byte-order mark and a Windows line end.
const max_first_line_bytes = "\u{feff}{saved_game.first_line}\r\n".size

// Returns why this game can't be saved over a file, or none if it can.
fn refusal_to_replace(path: Path, history: History) -> OtherFile? {
  // Reading a pipe or a terminal could wait forever.
  if io.stat(path)?.kind != :file { return :not_a_game }

  var reader = io.reader(path)
  first = reader.read_line(max_first_line_bytes) catch io.Error { reason: :too_large, .. } {
    return :not_a_game
  }

  if first != saved_game.first_line.bytes { return :not_a_game }

  // As in a resume, the seed line is the next that isn't blank.
  while reader.read_line() is some(bytes) {
    line = bytes.utf8_lossy()
    if line.is_blank() { continue }
    return if saved_game.is_seed_line_of(line, history) { none } else { :not_this_game }
  }

  :not_this_game
}
