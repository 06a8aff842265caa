// The computer's search. It has no physics of its own: it asks the referee what each move leads to,
// and picks the one that leaves it furthest ahead against the best replies. That makes it launch
// its rival's work when it can, and guard its own.
import random
import ./full_search { can_secure, is_best, is_ceiling, is_secure, launches_most, secures, spared }
import ./pieces { Mason }
import ./referee { Game, Move, moves_left }
import ./rules { has_ended, is_allowed }
import ./wall { max_score }

// No lead is this large.
const unbounded = Int.max_value()

type Bound = Int where -unbounded <= it <= unbounded
pub type Turns = Int where it >= 1

// Looks ahead until `turns` more pieces have been laid. Returns none if the game is over.
pub fn choose(game: Game, turns: Turns, edit rng: random.Rng) -> Move? {
  claim if result is some(move) { game.refusal(move) is none and is_best(game, move, turns) }
  claim (result is none) == has_ended(game)

  // It goes at most two calls deep for each move that's left in the game.
  claim never panics except ["deep recursion"]
  claim terminates

  var forecasts = List<Forecast>()
  moves = game.legal_moves()
  for at, move in moves {
    invariant forecasts.size == at
    invariant every i in 0..at {
      forecasts[i].move == moves[i] and foresees_allowed_move(game, forecasts[i])
    }

    forecasts.push(Forecast { move, next: game.after(move) })
  }

  // The first of equally good moves is chosen, and the shuffle varies the play.
  rng.shuffle(edit forecasts)
  forecasts.sort_by(forecast => forecast.tie_break(game.mover.rival()))
  prove every move in moves {
    any forecast in forecasts { forecast.move == move }
  }

  prove every forecast in forecasts {
    spared(game, forecast.move) == forecast.tie_break(game.mover.rival()).0
  }

  prove is_ranked(game, forecasts)

  var choice: Move? = none, best = -unbounded
  for at, forecast in forecasts {
    invariant (choice is none) == (at == 0) and (choice is none) == (best == -unbounded)
    invariant if choice is some(move) { secures(game, move, turns, best) }
    invariant if choice is some(move) { launches_most(game, move, turns, best) }
    invariant every tried in forecasts[..at] {
      falls_short(game, tried.move, turns, best, unbounded)
    }

    lead = lead_after(game, forecast.next, turns, best, unbounded)
    if lead > best {
      proof first_wins_tie(game, forecasts, at, turns, lead)
      (choice, best) = (forecast.move, lead)
    }
  }

  prove if choice is not none { is_ceiling(game, turns, best) }
  choice
}

type Forecast { move: Move, next: Game }

// The forecast's move is allowed, and `next` is the game that the referee makes of it.
spec fn foresees_allowed_move(game: Game, forecast: Forecast) -> Bool {
  is_allowed(game, forecast.move)
    and game.after(forecast.move) returns _
    and forecast.next == game.after(forecast.move)
}

// Every allowed move is there, and those that launch the most come first.
spec fn is_ranked(game: Game, forecasts: [Forecast]) -> Bool {
  (every move: Move {
    if is_allowed(game, move) {
      any i in 0..forecasts.size { forecasts[i].move == move }
    }
  })
    and every j in 0..forecasts.size {
      every i in 0..j {
        spared(game, forecasts[i].move) <= spared(game, forecasts[j].move)
      }
    }
}

proof fn first_wins_tie(game: Game, forecasts: [Forecast], first: Int, turns: Int, lead: Int) {
  require is_ranked(game, forecasts) and 0 <= first < forecasts.size
  require every i in 0..first { not secures(game, forecasts[i].move, turns, lead) }
  claim launches_most(game, forecasts[first].move, turns, lead)
}

// The move makes sure of no lead that's above `low`, up to `high`.
spec fn falls_short(game: Game, move: Move, turns: Int, low: Int, high: Int) -> Bool {
  every lead: Int {
    if low < lead <= high { not secures(game, move, turns, lead) }
  }
}

// Other things being equal, it launches all that it can of its rival's work. It also catches what
// it can, since a piece may be of use later than the search looks.
fn Forecast.tie_break(self, rival: Mason) -> (Int, Bool) {
  (@next.wall.score(rival), @move is :let_go)
}

// Returns the lead that the mover can count on by moving to `next`. As in any alpha-beta search, a
// result that isn't between `low` and `high` only says on which side of them the lead is.
fn lead_after(game: Game, next: Game, turns: Turns, low: Bound, high: Bound) -> Int {
  claim min(high, -max_score) <= result <= max(low, max_score)
  claim every lead: Int {
    if low < lead <= high { (result >= lead) == is_secure(game, next, turns, lead) }
  }

  decreases 2 * moves_left(next) + 1

  turns_left = if game.phase is :laying { turns - 1 } else { turns }
  if turns_left == 0 or next.is_over() { return next.lead(game.mover) }

  // Around a breakaway, a mason moves twice running.
  if next.mover == game.mover {
    best_lead(next, turns_left, low, high)
  } else {
    -best_lead(next, turns_left, -high, -low)
  }
}

fn best_lead(game: Game, turns: Turns, low: Bound, high: Bound) -> Int {
  claim if not has_ended(game) { min(high, -max_score) <= result <= max(low, max_score) }
  claim every lead: Int {
    if low < lead <= high { (result >= lead) == can_secure(game, turns, lead) }
  }

  decreases 2 * moves_left(game)

  var best = low
  moves = game.legal_moves()
  for at, move in moves {
    invariant every lead: Int {
      if low < lead <= min(best, high) { can_secure(game, turns, lead) }
    }

    invariant every tried in moves[..at] { falls_short(game, tried, turns, best, high) }

    best = max(best, lead_after(game, game.after(move), turns, best, high))
    if best >= high { break }
  }

  best
}
