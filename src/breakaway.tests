import random
import ./helpers { wall_of }
import ./pieces { Piece }
import ./wall { Block }

fn escapes(take wall: Wall) -> Text { names(tear(edit wall)) }

fn names(blocks: [Block]) -> Text { blocks.map(block => places.name(block.place)).join(" ") }

test "lift has to beat weight, and not just match it" {
  expect escapes(Wall.new()) == ""
  expect escapes(wall_of("ash -3 a1, ivy +3 c1 a1")) == ""
  expect escapes(wall_of("ash -2 a1, ivy +3 c1 a1")) == "a1 c1"
}

test "a stone that rests on a group holds it down, with no mortar" {
  expect escapes(wall_of("ash -2 c1, ivy -2 e1, ash -2 d2, ivy +3 a1 c1")) == ""
}

test "a group takes what rests on it, and leaves what it rests on or only stands beside" {
  expect escapes(wall_of("ash -2 e1, ivy -2 g1, ash -2 f2, ivy +3 c1 e1, ash +2 a1 c1"))
    == "a1 c1 e1 f2"
}

test "mortar holds in both directions" {
  expect escapes(wall_of("ash -2 c1, ivy -4 e1 c1, ash +3 a1 c1")) == ""
  expect escapes(wall_of("ivy -4 e1, ash -2 c1 e1, ash +3 a1 c1")) == ""
}

test "a balanced group stays when its neighbor leaves" {
  expect escapes(wall_of("ash -3 a1, ivy +3 c1 a1, ash -2 e1, ivy +3 g1 e1")) == "e1 g1"
}

test "the last brick of a full wall can carry off all of it" {
  // The stones weigh 28, and the bricks lift 28 before the last. Mortar joins them all.
  var wall = wall_of("ash -4 a1")
  for place in 1..place_count {
    expect escapes(wall) == ""
    piece: Piece = if place < 7 {
      :heavy_stone
    } else if place < 11 {
      :middle_brick
    } else {
      :weak_brick
    }

    wall.lay(Block { piece, mason: :ivy, place, mortar: wall.neighbors(place)[0] })
  }

  expect tear(edit wall).size == place_count
  expect wall.is_bare()
}

// The model works out courses and columns for itself, and tries every subset of the pieces.
fn model_drags(rising: Block, other: Block) -> Bool {
  is_on_top = 2 * other.place / 9 == 2 * rising.place / 9 + 1
    and (2 * other.place % 9 - 2 * rising.place % 9).abs() == 1
  is_on_top or rising.mortar == other.place or other.mortar == rising.place
}

fn model_escapes(blocks: [Block]) -> Text {
  var best = List<Block>(), best_lift = 0
  for subset in 0..(1 << blocks.size) {
    var rising = List<Block>(), staying = List<Block>()
    for at, block in blocks {
      if (subset >> at) & 1 == 1 { rising.push(block) } else { staying.push(block) }
    }

    if rising.any(a => staying.any(b => model_drags(a, b))) { continue }
    lift = rising.sum(block => Int(block.piece.pull))
    if (lift, -rising.size) > (best_lift, -best.size) { (best, best_lift) = (rising, lift) }
  }

  names(best)
}

test "it finds the same group as trying every subset" (seed: u32) {
  var rng = random.new(seed), wall = Wall.new()
  while wall.blocks().size < 11 {
    place = rng.choice(wall.open_places()) else panic("the wall is full")
    piece = Piece.all[rng.below(Piece.all.size)]
    mortar = if rng.chance(0.15) { none } else { Place.of(place + rng.between(-5, 1)) }
    block = Block { piece, mason: :ash, place, mortar }
    if wall.flaw(block) is none { wall.lay(block) }
  }

  expect escapes(wall) == model_escapes(wall.blocks())
  _ = tear(edit wall)
  expect model_escapes(wall.blocks()) == ""
}
