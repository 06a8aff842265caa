// The proof that a game never gets stuck: until it's over, the mover has a move. None of this runs.
import ./pieces { Piece }
import ./places { Place, place_count, rests_on, touches }
import ./referee { Game, Lay, Move, Source }
import ./rules { has_ended, is_allowed, may_take }
import ./wall { Block, Wall, count_in }

// Returns a move that's allowed.
pub spec fn some_move(game: Game) -> Move {
  claim if not has_ended(game) { is_allowed(game, result) }

  if game.phase is not :laying or has_ended(game) { return :let_go }
  if rules.is_bare(game) {
    (source, piece) = some_stone(game)
    return :lay(Lay { source, piece, place: 0, mortar: none })
  }

  proof has_room(game)
  (place, mortar) = some_joint(game.wall)
  :lay(Lay { source: :supply, piece: game.supply[0], place, mortar })
}

spec fn some_stone(game: Game) -> (Source, Piece) {
  claim if game.phase is :laying and not has_ended(game) and rules.is_bare(game) {
    result.1.pull < 0 and may_take(game, result.0, result.1)
  }

  if game.supply.find_where(piece => piece.pull < 0) is some(at) {
    return (:supply, game.supply[at])
  }

  held = game.hands[Int(game.mover)].pieces
  if held.find_where(piece => piece.pull < 0) is some(at) { return (:hand, held[at]) }
  (:supply, :light_stone)
}

// The set has fewer pieces than the wall has places.
proof fn has_room(game: Game) {
  claim any place in 0..place_count { game.wall.cells[place] is none }

  count_by_kind(game.wall.cells)

  // The wall has at most the set's copies of each kind.
  prove every piece: Piece { count_in(game.wall.cells, piece) <= piece.copies }
  prove game.wall.cells.count(cell => cell is not none) < place_count
}

proof fn count_by_kind(cells: [Block?]) {
  claim cells.count(cell => cell is not none)
    == count_in(cells, :heavy_stone)
      + count_in(cells, :middle_stone)
      + count_in(cells, :light_stone)
      + count_in(cells, :weak_brick)
      + count_in(cells, :middle_brick)
      + count_in(cells, :strong_brick)
}

// A wall that's begun but not full has an open place that touches a piece.
spec fn some_joint(wall: Wall) -> (Place, Place) {
  claim if (any place in 0..place_count { wall.has(place) })
      and (any place in 0..place_count { not wall.has(place) }) {
    not wall.has(result.0)
      and wall.has(result.1)
      and touches(result.0, result.1)
      and every lower in 0..place_count {
        if rests_on(result.0, lower) { wall.has(lower) }
      }
  }

  gap = wall.cells.find_where(cell => cell is none) else return (0, 0)
  lowest = wall.cells.find_where(cell => cell is not none) else return (0, 0)

  // The lowest piece is on the ground. If it isn't the first there, the place before it is open.
  if lowest > 0 { return (lowest - 1, lowest) }

  // Otherwise the first gap is beside a piece on the ground, or on top of one.
  if gap < 5 { return (gap, gap - 1) }
  (gap, if rests_on(gap, gap - 5) { gap - 5 } else { gap - 4 })
}
