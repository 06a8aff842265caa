// The state of a game, which moves it allows, and what each leads to. No other module can change a
// game: `Game.after` makes a move in a copy, and returns that.
must not panic

import random
import ./breakaway { is_settled }
import ./pieces { Mason, Piece, PieceCount, set_size }
import ./places { Place, place_count }
import ./progress
import ./rules
import ./wall { Block, Flaw, Wall, count_in, total }

// How many pieces at the front of the supply a mason may choose from.
const offer_size = 3

pub type Source = supply | hand
pub data Lay { source: Source, piece: Piece, place: Place, mortar: Place? }
pub type Move = lay(Lay) | grab(Piece) | let_go

// After a breakaway, the mason who set it off may catch a piece, and then the other may.
pub table Phase | catches_left: Int {
  laying        | 0
  first_catch   | 2
  second_catch  | 1
}

// `is_resting` says that its mason's last piece came from it, so that the next one can't. Without
// that, the masons could launch and catch the same two pieces forever.
pub data Hand { pieces: List<Piece> = [], is_resting: Bool = false }

pub type Refusal =
  | game_over
  | must_catch_first
  | nothing_to_catch
  | not_rising
  | not_on_offer
  | not_in_hand
  | hand_is_resting
  | flawed(Flaw)

pub type Game {
  pub readonly supply: List<Piece>,
  pub readonly wall: Wall,
  pub readonly hands: [Hand; 2],
  pub readonly rising: List<Block>,  // These are in the sky, but still within reach.
  pub readonly sky: List<Piece>,     // These are gone for good.
  pub readonly mover: Mason,
  pub readonly phase: Phase,
  left_out: List<Piece>,  // These take no part in a quick game.
}
  // No group that is free to rise has more lift than weight.
  claim is_settled(@wall)
  // Every piece that isn't left out is in the supply, the wall, a hand or the sky.
  claim every piece: Piece {
    count_unlaid(@supply, @hands, piece)
        + count_in(@wall.cells, piece)
        + @rising.count(block => block.piece == piece)
        + @sky.count_of(piece)
      == piece.copies - @left_out.count_of(piece)
  }
  // Only the latest section is within reach.
  claim if @phase is :laying { @rising.is_empty() }

spec fn count_unlaid(supply: [Piece], hands: [Hand; 2], piece: Piece) -> Int {
  supply.count_of(piece) + hands[0].pieces.count_of(piece) + hands[1].pieces.count_of(piece)
}

fn whole_set() -> List<Piece> {
  claim every piece: Piece { result.count_of(piece) == piece.copies }

  Piece.all.flat_map(piece => List.filled(piece.copies, piece))
}

pub fn Game.new(edit rng: random.Rng, piece_count: PieceCount = set_size) -> Game {
  // Ash goes first, with all of the game's pieces in the supply.
  claim result.mover is :ash and result.phase is :laying
  claim every piece: Piece {
    result.supply.count_of(piece) == piece.copies - result.left_out.count_of(piece)
  }

  claim result.supply.size == piece_count and result.left_out.size == 29 - piece_count

  var supply = whole_set()
  rng.shuffle(edit supply)
  left_out = supply.split_off(piece_count)
  Game {
    supply,
    wall: Wall.new(),
    hands: [Hand {}, Hand {}],
    rising: [],
    sky: [],
    mover: :ash,
    phase: :laying,
    left_out,
  }
}

pub fn Game.hand(self, mason: Mason) -> read Hand { @hands[Int(mason)] }

// Whether the piece at this position in the supply may be taken. A brick can't start a wall, so on
// bare ground the first stone is on offer wherever it is.
pub fn Game.is_on_offer(self, position: Size) -> Bool {
  claim if position < @supply.size { result == rules.is_offered(self, position) }

  position < offer_size
    or (@wall.is_bare() and @supply.find_where(piece => not piece.is_brick()) == position)
}

// Returns why the mover can't take this piece, or none if they can.
fn Game.refusal_to_take(self, source: Source, piece: Piece) -> Refusal? {
  claim (result is none) == rules.may_take(self, source, piece)

  match source {
    :supply => if @supply.find(piece) is some(at) and @is_on_offer(at) {
      none
    } else {
      :not_on_offer
    }
    :hand if not @hand(@mover).pieces.has(piece) => :not_in_hand
    :hand => if @hand(@mover).is_resting { :hand_is_resting } else { none }
  }
}

// Whether the ground is bare, and the mover has no stone to start again with.
fn Game.is_stuck(self) -> Bool {
  @wall.is_bare()
    and Piece.all.all(
      piece => piece.is_brick()
        or Source.all.all(source => @refusal_to_take(source, piece) is not none)
    )
}

pub fn Game.is_over(self) -> Bool {
  claim result == rules.has_ended(self)

  @phase is :laying and (@supply.is_empty() or @is_stuck())
}

fn Lay.block(self, mason: Mason) -> Block {
  Block { piece: @piece, mason, place: @place, mortar: @mortar }
}

fn Game.is_rising(self, piece: Piece) -> Bool { @rising.any(block => block.piece == piece) }

// Returns why a move isn't allowed, or none if it is.
pub fn Game.refusal(self, move: Move) -> Refusal? {
  claim (result is none) == rules.is_allowed(self, move)

  if @is_over() { return :game_over }
  match move {
    :lay(_) if @phase is not :laying => :must_catch_first
    :lay(lay) => @refusal_to_take(lay.source, lay.piece)
      else @wall.flaw(lay.block(@mover)).map(flaw => Refusal.flawed(flaw))
    :grab(_) | :let_go if @phase is :laying => :nothing_to_catch
    :grab(piece) => if @is_rising(piece) { none } else { :not_rising }
    :let_go => none
  }
}

// The most moves that the game can still last.
pub spec fn moves_left(game: Game) -> Int {
  3 * (2 * game.supply.size + game.hands.count(hand => not hand.is_resting))
    + game.phase.catches_left
}

// Returns the game that a move leads to. Real moves and forecasts are both made by this, so they
// can't disagree.
pub fn Game.after(self, move: Move) -> Game {
  proved require @refusal(move) is none
  claim match move {
    :lay(lay) => rules.takes_piece(self, lay, result)
      and rules.builds_wall(self, lay, result)
      and rules.keeps_score(self, lay, result)
    :grab(piece) => rules.makes_catch(self, piece, result)
    :let_go => rules.makes_catch(self, none, result)
  }

  claim if move is :lay(_) { rules.is_fair_launch(result) }

  // The masons take turns to lay, and each gets just one chance at a section.
  claim match @phase {
    :laying if result.rising.is_empty() => result.phase is :laying and result.mover != @mover
    :laying => result.phase is :first_catch and result.mover == @mover
    :first_catch => result.phase is :second_catch and result.mover != @mover
    :second_catch => result.phase is :laying and result.mover == @mover
  }

  // A new section has a piece for each of them.
  claim if result.phase is :first_catch { result.rising.size >= 2 }

  // A hand only gains the piece that its own mason catches.
  claim every mason: Mason {
    if move is :grab(caught) and mason == @mover {
      result.hand(mason).pieces == @hand(mason).pieces + [caught]
    } else {
      every piece: Piece {
        result.hand(mason).pieces.count_of(piece) <= @hand(mason).pieces.count_of(piece)
      }
    }
  }

  // No piece joins the game or drops out of it.
  claim result.left_out == @left_out

  // Every game ends.
  claim 0 <= moves_left(result) < moves_left(self)

  var next = copy self
  next.play(move)
  next
}

fn Game.play(edit self, move: Move) {
  proved require @refusal(move) is none

  match move {
    :lay(lay) => @lay(lay)
    :grab(piece) => {
      @grab(piece)
      @end_catch()
    }
    :let_go => @end_catch()
  }
}

fn Game.lay(edit self, lay: Lay) {
  proved require @refusal(:lay(lay)) is none
  claim rules.takes_piece(old self, lay, self) and rules.builds_wall(old self, lay, self)
  claim rules.keeps_score(old self, lay, self) and rules.is_fair_launch(self)

  edit hand = @hands[Int(@mover)]
  hand.is_resting = lay.source is :hand
  match lay.source {
    :supply => remove_first(edit @supply, lay.piece)
    :hand => remove_first(edit hand.pieces, lay.piece)
  }

  @wall.lay(lay.block(@mover))

  // Every piece is accounted for before the tear, when nothing is rising.
  prove every piece: Piece {
    count_unlaid(@supply, @hands, piece) + count_in(@wall.cells, piece) + @sky.count_of(piece)
      == piece.copies - @left_out.count_of(piece)
  } by {
    prove @rising.count(block => block.piece == piece) == 0
  }

  @rising = breakaway.tear(edit @wall)
  if @rising.is_empty() { @mover = @mover.rival() } else { @phase = :first_catch }
}

fn remove_first(edit pile: List<Piece>, taken: Piece) {
  proved require pile.has(taken)
  claim every piece: Piece {
    pile.count_of(piece) == (old pile).count_of(piece) - [taken].count_of(piece)
  }

  _ = pile.remove(pile.find(taken) else panic("the piece isn't in its pile"))
}

fn Game.grab(edit self, piece: Piece) {
  proved require @is_rising(piece)

  at = @rising.find_where(block => block.piece == piece) else panic("the piece isn't rising")
  @hands[Int(@mover)].pieces.push(@rising.remove(at).piece)
}

fn Game.end_catch(edit self) {
  claim rules.makes_catch(old self, none, self)

  if @phase is :first_catch {
    @phase = :second_catch
    @mover = @mover.rival()
  } else {
    @phase = :laying
    for at, block in @rising {
      invariant @sky == old @sky + @rising[..at].map(gone => gone.piece)

      @sky.push(block.piece)
    }

    @rising.clear()
  }
}

// Returns every move that the mover may make, with the highest places first.
pub fn Game.legal_moves(self) -> List<Move> {
  claim every move in result { @refusal(move) is none }
  claim every move: Move {
    if rules.is_allowed(self, move) { result.has(move) }
  }

  claim result.is_empty() == rules.has_ended(self)

  moves = if @phase is :laying {
    @likely_lays()
  } else {
    Piece.all.map(piece => Move.grab(piece)) + [Move.let_go]
  }

  prove rules.has_ended(self) or rules.is_allowed(self, progress.some_move(self))
  moves.filter(move => @refusal(move) is none)
}

// Narrows down the lays that are worth asking `refusal` about.
fn Game.likely_lays(self) -> List<Move> {
  claim every lay: Lay { not is_missed(self, result, lay) }

  var moves = List<Move>()
  open = @wall.open_places()
  for at, place in reverse open {
    neighbors = @wall.neighbors(place)
    for sources_done, source in Source.all {
      for pieces_done, piece in Piece.all {
        invariant is_listed(self, moves, open[..at], place, sources_done, pieces_done)

        if @refusal_to_take(source, piece) is not none { continue }
        moves.push(:lay(Lay { source, piece, place, mortar: none }))
        for mortar in neighbors { moves.push(:lay(Lay { source, piece, place, mortar })) }
      }
    }
  }

  moves
}

spec fn is_missed(game: Game, moves: [Move], lay: Lay) -> Bool {
  rules.is_allowed(game, :lay(lay)) and not moves.has(:lay(lay))
}

// Any allowed lay that isn't listed yet is at a later place, or has a later source or piece.
spec fn is_listed(
  game: Game,
  moves: [Move],
  later: [Place],
  place: Place,
  source: Int,
  piece: Int,
) -> Bool {
  every lay: Lay {
    if is_missed(game, moves, lay) {
      later.has(lay.place)
        or (lay.place == place and (Int(lay.source), Int(lay.piece)) >= (source, piece))
    }
  }
}

// Returns a mason's score, less their rival's.
pub fn Game.lead(self, mason: Mason) -> Int {
  claim every rival: Mason {
    if rival != mason { result == total(@wall, mason) - total(@wall, rival) }
  }

  @wall.score(mason) - @wall.score(mason.rival())
}

// Returns the mason who wins if the game ends now, or none for a draw.
pub fn Game.winner(self) -> Mason? {
  claim (result == :ash) == (total(@wall, :ash) > total(@wall, :ivy))
  claim (result == :ivy) == (total(@wall, :ivy) > total(@wall, :ash))

  Mason.all.first_where(mason => @lead(mason) > 0)
}
