// What `save` writes, and which files it may replace.
part of storage

pub type OtherFile = not_a_game | not_this_game

// Writes the game to the file that a player named at the prompt, which may be the record's.
pub fn KeptGame.save(edit self, name: Str) {
  claim before io.save(replaced, _, durable) {
    durable and last refusal_to_replace(replaced, old @history) returned none
  }

  // The player is the one who runs the program, and may keep a game anywhere.
  path = system.any_path(system.decode_file_name(name))
  is_new = not io.exists(path)
  if not is_new and refusal_to_replace(path, @history) is some(reason) { fail reason }

  text = @text()
  (if is_new { io.save_new(path, text) } else { io.save(path, text) }) catch e {
    if edit @record is some(record) and record.is_at(path) { record.note_failed_write(text) }
    fail e
  }

  if edit @record is some(record) and record.is_at(path) { record.note_write(text) }
}

// This leaves room for a byte-order mark and a Windows line end.
const max_first_line_bytes = "\u{feff}{saved_game.first_line}\r\n".size

// Returns why this game can't be saved over a file, or none if it can.
fn refusal_to_replace(path: Path, history: History) -> OtherFile? {
  // Reading a pipe or a terminal could wait forever.
  if io.stat(path)?.kind != :file { return :not_a_game }

  var reader = io.reader(path)
  first = reader.read_line(max_first_line_bytes) catch io.Error { reason: :too_large, .. } {
    return :not_a_game
  }

  if first != saved_game.first_line.bytes { return :not_a_game }

  // As in a resume, the seed line is the next that isn't blank.
  while reader.read_line() is some(bytes) {
    line = bytes.utf8_lossy()
    if line.is_blank() { continue }
    return if saved_game.is_seed_line_of(line, history) { none } else { :not_this_game }
  }

  :not_this_game
}
