import ./helpers { block_of, wall_of }

fn open_names(wall: Wall) -> Text {
  wall.open_places().map(place => places.name(place)).join(" ")
}

test "a place opens when everything under it is there" {
  expect open_names(Wall.new()) == "a1 c1 e1 g1 i1"
  expect open_names(wall_of("ash -4 a1, ivy -2 c1")) == "e1 g1 i1 b2"
  expect open_names(wall_of("ash -4 a1, ivy -2 c1, ash -3 b2")) == "e1 g1 i1 a3"
}

test "each flaw is named" {
  wall = wall_of("ash -4 a1, ivy -2 c1")
  expect wall.flaw(block_of("ash -3 a1")) == :taken
  expect wall.flaw(block_of("ash -3 d2 c1")) == :unsupported
  expect wall.flaw(block_of("ash +1 b2")) == :loose_brick
  expect wall.flaw(block_of(each("ash +1 e1 a1", "ash +1 e1 g1", "ash -2 e1 e1"))) == :no_neighbor
  expect wall.flaw(block_of(each("ash +1 e1 c1", "ash +1 b2 a1", "ash -2 b2 c1"))) is none
}

test "a piece scores the number of its course, for the mason who laid it" {
  wall = wall_of("ash -4 a1, ivy -2 c1, ash +1 b2 a1, ivy -3 a3")
  expect wall.score(:ash) == 1 + 2
  expect wall.score(:ivy) == 1 + 3
}
