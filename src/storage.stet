// Keeps a game in files, without harming any other file.
import io
import system
import ./history { History }
import ./players { Player }
import ./referee { Move }
import ./saved_game { OtherFile }

part recording, saving

// The game that's being played. Each move and undo goes through here, so none can miss the record.
pub type KeptGame {
  pub readonly history: History,
  pub readonly players: [Player; 2],  // These are Ash's and then Ivy's.
  pub readonly is_recorded: Bool = false,
  record: Record? = none,
}
  // Either the record has the game as it stands, or it's known to be behind.
  claim if @record is some(record) {
    record.is_behind or record.written == saved_game.encode(@history, @players)
  }
  // A record is never dropped, or a game could exit with 0 though it had missed a move. Only
  // `start_record` sets `is_recorded`, so no other function has to claim that it keeps the record.
  claim @is_recorded == (@record is not none)

pub fn KeptGame.new(take history: History, players: [Player; 2]) -> KeptGame {
  KeptGame { history, players }
}

pub fn KeptGame.play(edit self, move: Move) {
  proved require @history.game.refusal(move) is none

  @fall_behind()
  @history.play(move)
  @catch_up(if @history.game.is_over() { :last_move } else { :move })
}

// Takes back the move at this position, and all that followed it.
pub fn KeptGame.take_back(edit self, at: Size) {
  proved require at < @history.steps.size

  @fall_behind()
  @history.take_back(at)
  @catch_up(:move)
}

// What a save or a record writes.
fn KeptGame.text(self) -> Text { saved_game.encode(@history, @players) }
