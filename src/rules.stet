// The rules of play, as the referee's claims state them. None of this runs. It repeats the
// referee's tests and numbers on purpose, so that one slip can't change both.
import ./pieces { Piece }
import ./places { place_count }
import ./referee { Game, Lay, Move, Source }
import ./wall { Block, is_sound }

spec fn is_bare(game: Game) -> Bool {
  every place in 0..place_count { game.wall.cells[place] is none }
}

// The supply's first three pieces are on offer. On bare ground, so is its first stone.
pub spec fn is_offered(game: Game, position: Int) -> Bool {
  0 <= position < game.supply.size
    and (position < 3
      or (is_bare(game)
        and game.supply[position].pull < 0
        and every earlier in 0..position { game.supply[earlier].pull > 0 }))
}

pub spec fn may_take(game: Game, source: Source, piece: Piece) -> Bool {
  hand = game.hands[Int(game.mover)]
  match source {
    :supply => any at in 0..game.supply.size { game.supply[at] == piece and is_offered(game, at) }
    :hand => hand.pieces.has(piece) and not hand.is_resting
  }
}

// Once any catches are made, the game ends if the supply is used up, or if the ground is bare and
// the mover has no stone that they may lay.
pub spec fn has_ended(game: Game) -> Bool {
  hand = game.hands[Int(game.mover)]
  has_stone = (any piece in game.supply { piece.pull < 0 })
    or (not hand.is_resting and any piece in hand.pieces { piece.pull < 0 })
  game.phase is :laying and (game.supply.size == 0 or (is_bare(game) and not has_stone))
}

// The piece as it will stand in the wall, where it belongs to the mover.
pub spec fn laid_block(game: Game, lay: Lay) -> Block {
  Block { piece: lay.piece, mason: game.mover, place: lay.place, mortar: lay.mortar }
}

pub spec fn is_allowed(game: Game, move: Move) -> Bool {
  match move {
    :lay(lay) => game.phase is :laying
      and not has_ended(game)
      and may_take(game, lay.source, lay.piece)
      and game.wall.cells[lay.place] is none
      and is_sound(game.wall.cells, laid_block(game, lay))
    :grab(piece) => any block in game.rising { block.piece == piece }
    :let_go => game.phase is not :laying
  }
}
