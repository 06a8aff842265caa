// Keeps saved games in files, without harming any other file.
import io
import system
import ./saved_game

pub type OtherFile {}

// Writes a saved game to the file that a player named at the prompt.
pub fn save(name: Str, text: Str) {
  claim before io.save(replaced, _, _) { last is_saved_game(replaced) returned true }

  // The player is the one who runs the program, and may keep a game anywhere.
  path = system.any_path(name)
  if not io.exists(path) { return io.save_new(path, text) }
  if not is_saved_game(path) { fail OtherFile {} }
  io.save(path, text)
}

// Writes a record for the first time. Its file has to be new, or the one that was resumed.
pub fn start_record(path: Path, text: Str, resumed: Path?) {
  claim if resumed is none { io.save never called }

  if resumed is some(source) and io.is_same_file(source, path) {
    io.save(path, text)
  } else {
    io.save_new(path, text)
  }
}

pub fn update_record(path: Path, text: Str) { io.save(path, text) }

// This leaves room for a byte-order mark and a Windows line end.
const max_first_line_bytes = "\u{feff}{saved_game.first_line}\r\n".size

fn is_saved_game(path: Path) -> Bool {
  // Reading a pipe or a terminal could wait forever.
  if io.stat(path)?.kind != :file { return false }

  var reader = io.reader(path)
  line = reader.read_line(max_first_line_bytes) catch io.Error { reason: :too_large, .. } {
    return false
  }

  line == saved_game.first_line.bytes
}
