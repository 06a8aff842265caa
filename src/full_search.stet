// What it means for a move to be best, as the computer's claims state it. This tries every move
// that the rules allow and prunes nothing. None of it runs.
import ./referee { Game, Move, moves_left }
import ./rules { has_ended, is_allowed }
import ./wall { total }

// The move makes sure of some lead, no move makes sure of a larger one, and it wins any tie.
pub spec fn is_best(game: Game, move: Move, turns: Int) -> Bool {
  any lead: Int {
    secures(game, move, turns, lead)
      and is_ceiling(game, turns, lead)
      and launches_most(game, move, turns, lead)
  }
}

pub spec fn is_ceiling(game: Game, turns: Int, lead: Int) -> Bool {
  every larger: Int {
    if larger > lead { not can_secure(game, turns, larger) }
  }
}

// No move that makes sure of this lead launches more of the rival's points.
pub spec fn launches_most(game: Game, move: Move, turns: Int, lead: Int) -> Bool {
  every other: Move {
    if secures(game, other, turns, lead) { spared(game, move) <= spared(game, other) }
  }
}

// The points that a move leaves the rival.
pub spec fn spared(game: Game, move: Move) -> Int {
  next = if is_allowed(game, move) and game.after(move) returns _ { game.after(move) } else { game }
  total(next.wall, game.mover.rival())
}

// Whether the mover can be at least `lead` ahead once `turns` more pieces are laid.
pub spec fn can_secure(game: Game, turns: Int, lead: Int) -> Bool {
  decreases (moves_left(game), 1)

  any move: Move { secures(game, move, turns, lead) }
}

// Whether this move makes sure of that, however the rival replies.
pub spec fn secures(game: Game, move: Move, turns: Int, lead: Int) -> Bool {
  decreases (moves_left(game), 0)

  is_allowed(game, move)
    and game.after(move) returns _
    and is_secure(game, game.after(move), turns, lead)
}

// The same, given the game that the move leads to.
pub spec fn is_secure(game: Game, next: Game, turns: Int, lead: Int) -> Bool {
  decreases (moves_left(next), 2)

  turns_left = if game.phase is :laying { turns - 1 } else { turns }
  if turns_left == 0 or has_ended(next) {
    total(next.wall, game.mover) - total(next.wall, game.mover.rival()) >= lead
  } else if next.mover == game.mover {
    can_secure(next, turns_left, lead)
  } else {
    // The rival can't make sure of holding this mason to less.
    not can_secure(next, turns_left, 1 - lead)
  }
}
