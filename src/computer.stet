// The computer's search. It has no physics of its own: it asks the referee what each move leads to,
// and picks the one that leaves it furthest ahead against the best replies. That makes it launch
// its rival's work when it can, and guard its own.
import random
import ./pieces { Mason }
import ./referee { Game, Move }

// No lead is this large.
const unbounded = Int.max_value()

// Looks ahead until `turns` more pieces have been laid. Returns none if the game is over.
pub fn choose(game: Game, turns: Int, edit rng: random.Rng) -> Move? {
  require turns >= 1
  claim if result is some(move) { game.refusal(move) is none }

  var forecasts = List<Forecast>()
  for move in game.legal_moves() { forecasts.push(Forecast { move, next: game.after(move) }) }

  // The first of equally good moves is chosen, and the shuffle varies the play.
  rng.shuffle(edit forecasts)
  forecasts.sort_by(forecast => forecast.tie_break(game.mover.rival()))

  var choice: Move? = none, best = -unbounded
  for forecast in forecasts {
    lead = lead_after(game, forecast.next, turns, best, unbounded)
    if lead > best { (choice, best) = (forecast.move, lead) }
  }

  choice
}

type Forecast { move: Move, next: Game }

// Other things being equal, it launches all that it can of its rival's work. It also catches what
// it can, since a piece may be of use later than the search looks.
fn Forecast.tie_break(self, rival: Mason) -> (Int, Bool) {
  (@next.wall.score(rival), @move is :let_go)
}

// Returns the lead that the mover can count on by moving to `next`. As in any alpha-beta search, a
// result that isn't between `low` and `high` only says on which side of them the lead is.
fn lead_after(game: Game, next: Game, turns: Int, low: Int, high: Int) -> Int {
  turns_left = if game.phase is :laying { turns - 1 } else { turns }
  if turns_left == 0 or next.is_over() { return next.lead(game.mover) }

  // Around a breakaway, a mason moves twice running.
  if next.mover == game.mover {
    best_lead(next, turns_left, low, high)
  } else {
    -best_lead(next, turns_left, -high, -low)
  }
}

fn best_lead(game: Game, turns: Int, low: Int, high: Int) -> Int {
  var best = low
  for move in game.legal_moves() {
    best = max(best, lead_after(game, game.after(move), turns, best, high))
    if best >= high { break }
  }

  best
}
