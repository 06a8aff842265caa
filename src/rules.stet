// The rules of play, as the referee's claims state them. None of this runs. It repeats the
// referee's tests and numbers on purpose, so that one slip can't change both.
import ./breakaway
import ./pieces { Mason, Piece }
import ./places { place_count }
import ./referee { Game, Lay, Move, Source }
import ./wall { Block, Wall, blocks_in, is_sound, total, worth }

pub spec fn is_bare(game: Game) -> Bool {
  every place in 0..place_count { game.wall.cells[place] is none }
}

// The supply's first three pieces are on offer. On bare ground, so is its first stone.
pub spec fn is_offered(game: Game, position: Int) -> Bool {
  0 <= position < game.supply.size
    and (position < 3
      or (is_bare(game)
        and game.supply[position].pull < 0
        and every earlier in 0..position { game.supply[earlier].pull > 0 }))
}

pub spec fn may_take(game: Game, source: Source, piece: Piece) -> Bool {
  hand = game.hands[Int(game.mover)]
  match source {
    :supply => any at in 0..game.supply.size { game.supply[at] == piece and is_offered(game, at) }
    :hand => hand.pieces.has(piece) and not hand.is_resting
  }
}

// Once any catches are made, the game ends if the supply is used up, or if the ground is bare and
// the mover has no stone that they may lay.
pub spec fn has_ended(game: Game) -> Bool {
  hand = game.hands[Int(game.mover)]
  has_stone = (any piece in game.supply { piece.pull < 0 })
    or (not hand.is_resting and any piece in hand.pieces { piece.pull < 0 })
  game.phase is :laying and (game.supply.size == 0 or (is_bare(game) and not has_stone))
}

// The piece as it will stand in the wall, where it belongs to the mover.
pub spec fn laid_block(game: Game, lay: Lay) -> Block {
  Block { piece: lay.piece, mason: game.mover, place: lay.place, mortar: lay.mortar }
}

pub spec fn is_allowed(game: Game, move: Move) -> Bool {
  match move {
    :lay(lay) => game.phase is :laying
      and not has_ended(game)
      and may_take(game, lay.source, lay.piece)
      and game.wall.cells[lay.place] is none
      and is_sound(game.wall.cells, laid_block(game, lay))
    :grab(piece) => any block in game.rising { block.piece == piece }
    :let_go => game.phase is not :laying
  }
}

// The pile without its first piece of this kind. The rest keep their order.
spec fn without_first(pile: [Piece], piece: Piece) -> [Piece] {
  if pile.find(piece) is some(at) { pile.without(at) } else { pile }
}

// The piece leaves the pile that the move names, and no other pile changes. The mover's hand then
// rests if the piece came from it.
pub spec fn takes_piece(game: Game, lay: Lay, next: Game) -> Bool {
  (mover, rival) = (Int(game.mover), 1 - Int(game.mover))
  (held, left) = (game.hands[mover].pieces, next.hands[mover].pieces)
  next.sky == game.sky
    and next.hands[rival] == game.hands[rival]
    and next.hands[mover].is_resting == (lay.source is :hand)
    and match lay.source {
      :supply => next.supply == without_first(game.supply, lay.piece) and left == held
      :hand => next.supply == game.supply and left == without_first(held, lay.piece)
    }
}

// The wall once the piece is laid, and before anything breaks away.
pub spec fn raised_wall(game: Game, lay: Lay) -> Wall {
  claim if is_allowed(game, :lay(lay)) {
    result.cells == game.wall.cells.with_item_at(lay.place, laid_block(game, lay))
  }

  var raised = game.wall
  if raised.flaw(laid_block(game, lay)) is none { raised.lay(laid_block(game, lay)) }
  raised
}

// The wall gains the new piece. Just the group that the breakaway test finds leaves it and rises.
pub spec fn builds_wall(game: Game, lay: Lay, next: Game) -> Bool {
  raised = raised_wall(game, lay)
  section = breakaway.find(raised)
  next.rising == blocks_in(raised.cells, section) and every place in 0..place_count {
    next.wall.cells[place] == if section[place] { none } else { raised.cells[place] }
  }
}

// The mover gains the new piece's height, and each mason loses just their own pieces that rise.
pub spec fn keeps_score(game: Game, lay: Lay, next: Game) -> Bool {
  every mason: Mason {
    total(next.wall, mason) + worth(next.rising, mason)
      == total(game.wall, mason) + if mason == game.mover { places.course(lay.place) } else { 0 }
  }
}

// The section without its first block of this kind.
pub spec fn uncaught(game: Game, piece: Piece) -> [Block] {
  at = game.rising.find_where(block => block.piece == piece) else return game.rising
  game.rising.without(at)
}

// A caught piece goes from the section to the mover's hand. The rest stays within reach for the
// second mason, and is then gone for good. Nothing else changes.
pub spec fn makes_catch(game: Game, caught: Piece?, next: Game) -> Bool {
  (mover, rival) = (Int(game.mover), 1 - Int(game.mover))
  left = if caught is some(piece) { uncaught(game, piece) } else { game.rising }
  held = game.hands[mover].pieces
  next.wall == game.wall
    and next.supply == game.supply
    and next.hands[rival] == game.hands[rival]
    and next.hands[mover].is_resting == game.hands[mover].is_resting
    and next.hands[mover].pieces == (if caught is some(piece) { held + [piece] } else { held })
    and if game.phase is :first_catch {
      next.rising == left and next.sky == game.sky
    } else {
      next.rising.size == 0 and next.sky == game.sky + left.map(block => block.piece)
    }
}

// What a mason would call unfair, whatever the breakaway test says: a section that rises though
// it's too heavy to, or that slips out from under a piece, or breaks a joint.
pub spec fn is_fair_launch(next: Game) -> Bool {
  (next.rising.size == 0 or next.rising.sum(block => block.piece.pull) > 0)
    and every gone in next.rising {
      every place in 0..place_count {
        if next.wall.cells[place] is some(kept) {
          place != gone.place
            and not places.rests_on(place, gone.place)
            and kept.mortar != gone.place
            and gone.mortar != place
        }
      }
    }
}
