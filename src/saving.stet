// What `save` writes, and which files it may replace.
part of storage

// Writes the game to the file that a player named at the prompt, which may be the record's.
pub fn KeptGame.save(edit self, name: Str) {
  claim before io.save(replaced, _, durable) {
    durable and last refusal_to_replace(replaced, old @history) returned none
  }

  // The player is the one who runs the program, and may keep a game anywhere.
  path = system.any_path(system.decode_file_name(name))
  is_new = not io.exists(path)
  if not is_new and refusal_to_replace(path, @history) is some(reason) { fail reason }

  text = @text()
  (if is_new { io.save_new(path, text) } else { io.save(path, text) }) catch e {
    if edit @record is some(record) and record.is_at(path) { record.note_failed_write(text) }
    fail e
  }

  if edit @record is some(record) and record.is_at(path) { record.note_write(text) }
}

// Returns why this game can't be saved over a file, or none if it can.
fn refusal_to_replace(path: Path, history: History) -> OtherFile? {
  // Reading a pipe or a terminal could wait forever.
  if io.stat(path)?.kind != :file { return :not_a_game }

  saved_game.heading_mismatch(io.reader(path), history)
}
