// The wall: where a piece may be laid, and what it scores there.
import ./pieces { Mason, Piece }
import ./places { Place, place_count, rests_on, touches }

// A piece as it was laid. `mortar` is the neighbor that it was joined to then. Later pieces may be
// joined to this one too.
pub data Block { piece: Piece, mason: Mason, place: Place, mortar: Place? }

pub type Wall { pub readonly cells: [Block?; place_count] }
  claim every place in 0..place_count {
    if @cells[place] is some(block) { block.place == place and is_sound(@cells, block) }
  }

// A block hangs over no gap, and its mortar holds a neighbor that's there. No brick is loose.
pub spec fn is_sound(cells: [Block?; place_count], block: Block) -> Bool {
  (every lower in 0..place_count {
    if rests_on(block.place, lower) { cells[lower] is not none }
  })
    and if block.mortar is some(other) {
      touches(block.place, other) and cells[other] is not none
    } else {
      not block.piece.is_brick()
    }
}

// The reasons why a block can't be laid.
pub table Flaw | message: Str {
  taken        | "That place is taken."
  unsupported  | "A piece can't be laid over a gap."
  loose_brick  | "A brick has to be mortared. After its place, name a piece that it touches."
  no_neighbor  | "Mortar needs a piece that's beside or under the new one."
}

pub fn Wall.new() -> Wall { Wall { cells: [none; place_count] } }

pub fn Wall.has(self, place: Place) -> Bool { @cells[place] is not none }

pub fn Wall.is_bare(self) -> Bool { @cells.all(cell => cell is none) }

pub fn Wall.blocks(self) -> List<Block> { @cells.filter_map(cell => cell) }

fn Wall.supports(self, place: Place) -> Bool {
  every lower in 0..place { @has(lower) or not rests_on(place, lower) }
}

// Returns the places where a piece could go next.
pub fn Wall.open_places(self) -> List<Place> {
  claim every place: Place { result.has(place) == (not @has(place) and @supports(place)) }

  places.all.filter(place => not @has(place) and @supports(place))
}

// Returns the pieces that touch a place.
pub fn Wall.neighbors(self, place: Place) -> List<Place> {
  claim every other: Place { result.has(other) == (@has(other) and touches(place, other)) }

  places.all.filter(other => @has(other) and touches(place, other))
}

pub fn Wall.flaw(self, block: Block) -> Flaw? {
  claim (result is none) == (not @has(block.place) and is_sound(@cells, block))

  if @has(block.place) { return :taken }
  if not @supports(block.place) { return :unsupported }
  if block.mortar is some(other) {
    if not (touches(block.place, other) and @has(other)) { return :no_neighbor }
  } else if block.piece.is_brick() {
    return :loose_brick
  }

  none
}

pub fn Wall.lay(edit self, block: Block) {
  proved require @flaw(block) is none
  claim @cells == (old @cells).with_item_at(block.place, block)
  claim every piece: Piece {
    count_in(@cells, piece) == count_in(old @cells, piece) + [block.piece].count_of(piece)
  }

  claim every mason: Mason {
    total(self, mason) == total(old self, mason) + worth([block], mason)
  }

  @cells[block.place] = block
}

pub fn Block.points(self) -> Int {
  // On the ground it's 1, and anywhere else it's one more than for a piece under it.
  claim (result == 1) == every lower in 0..place_count { not rests_on(@place, lower) }
  claim every lower in 0..place_count {
    if rests_on(@place, lower) { result == places.course(lower) + 1 }
  }

  places.course(@place)
}

// A piece scores more than one that it rests on, and even the lowest scores something.
pub proof fn higher_scores_more(upper: Block, lower: Block) {
  require rests_on(upper.place, lower.place)
  claim upper.points() > lower.points() > 0
}

// What a mason's blocks among these are worth.
pub spec fn worth(blocks: [Block], mason: Mason) -> Int {
  blocks.sum(block => if block.mason == mason { places.course(block.place) } else { 0 })
}

// A mason's total is the sum of the heights of their pieces in the wall.
pub spec fn total(wall: Wall, mason: Mason) -> Int { total_in(wall.cells, mason) }

spec fn total_in(cells: [Block?], mason: Mason) -> Int {
  cells.sum(cell => if cell is some(block) and block.mason == mason {
    places.course(block.place)
  } else {
    0
  })
}

// No piece is higher than the seventh course.
pub const max_score = 7 * place_count

pub fn Wall.score(self, mason: Mason) -> Int {
  claim 0 <= result <= max_score
  claim result == total(self, mason)

  @cells.sum(cell => if cell is some(block) and block.mason == mason { block.points() } else { 0 })
}

// A set of the wall's pieces, which is true at each one's place.
pub type Group = [Bool; place_count]

pub fn Wall.pull(self, place: Place) -> Int {
  if @cells[place] is some(block) { block.piece.pull } else { 0 }
}

// A rising piece must lift everything that rests on it or is mortared to it.
pub fn Wall.must_lift(self, rising: Place, other: Place) -> Bool {
  // A piece that's only beside it, or only under it, is left behind.
  spec is_on_top = places.course(other) == places.course(rising) + 1
    and (places.column(other) - places.column(rising)).abs() == 1
  spec is_joined = @cells[rising]?.mortar == other or @cells[other]?.mortar == rising
  claim result == (@has(rising) and @has(other) and (is_on_top or is_joined))

  @cells[rising] is some(a)
    and @cells[other] is some(b)
    and (rests_on(other, rising) or a.mortar == other or b.mortar == rising)
}

// A group is free to rise if it has all that any of its pieces must lift.
pub spec fn is_free(wall: Wall, group: Group) -> Bool {
  (every place in 0..place_count {
    if group[place] { wall.has(place) }
  })
    and every a in 0..place_count {
      every b in 0..place_count {
        if group[a] and wall.must_lift(a, b) { group[b] }
      }
    }
}

// How many pieces of this kind are in the wall.
pub spec fn count_in(cells: [Block?], piece: Piece) -> Int {
  cells.count(cell => cell is some(block) and block.piece == piece)
}

// A group's blocks, each with its owner, place and mortar, in the order of their places.
pub spec fn blocks_in(cells: [Block?; place_count], group: Group) -> [Block] {
  range_list(0, place_count).filter_map(place => if group[place] { cells[place] } else { none })
}

// Takes a group out of the wall, and returns its blocks.
pub fn Wall.remove(edit self, group: Group) -> List<Block> {
  proved require is_free(self, group)
  claim result == blocks_in(old @cells, group)
  claim every place in 0..place_count {
    @cells[place] == if group[place] { none } else { (old @cells)[place] }
  }

  claim every piece: Piece {
    count_in(@cells, piece) + result.count(block => block.piece == piece)
      == count_in(old @cells, piece)
  }

  claim every mason: Mason {
    total(self, mason) + worth(result, mason) == total(old self, mason)
  }

  claim result.sum(block => block.piece.pull)
    == range_list(0, place_count)
      .sum(place => if group[place] { (old self).pull(place) } else { 0 })

  var removed = List<Block>()
  for place in 0..place_count {
    // So far, just the group's pieces before this place are gone.
    invariant every at in 0..place_count {
      @cells[at] == if at < place and group[at] { none } else { (old @cells)[at] }
    }

    invariant removed.sum(block => block.piece.pull)
      == range_list(0, place).sum(at => if group[at] { (old self).pull(at) } else { 0 })

    if group[place] and @cells[place] is some(block) {
      removed.push(block)
      @cells[place] = none
    }
  }

  removed
}
