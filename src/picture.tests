import ./breakaway
import ./helpers { wall_of }

test "a wall shows its owners, its mortar and its open places" {
  expect of_wall(wall_of("ash -4 a1, ivy +1 c1 a1, ash +2 b2 c1")) == """
          a3
           ┌─────────────┐
           │  b2 Ash +2  │
    ┌──────┴──────┬─███──┴──────┐
    │░ a1 Ash -4 ░█  c1 Ivy +1  │     e1            g1            i1
    └─────────────┴─────────────┴──────────────────────────────────────────
    """
}

test "a section is drawn clear of what it rested on" {
  var wall = wall_of("ash -4 a1, ivy -4 c1, ash -4 e1, ivy -2 b2, ash +3 d2 b2")
  section = breakaway.tear(edit wall)
  expect of_breakaway(wall, section) == """
           ┌─────────────┬─────────────┐
           │░ b2 Ivy -2 ░█  d2 Ash +3  │
           └─────────────┴─────────────┘
               ↑  ↑  ↑       ↑  ↑  ↑


    ┌─────────────┬─────────────┬─────────────┐
    │░ a1 Ash -4 ░│░ c1 Ivy -4 ░│░ e1 Ash -4 ░│
    └─────────────┴─────────────┴─────────────┴────────────────────────────
    """
}

test "every place fits in the picture" {
  wall = wall_of(places.all.map(place => "ivy -2 {places.name(place)}").join(","))
  drawing = each(of_wall(wall), of_breakaway(Wall.new(), wall.blocks()))
  expect places.all.all(place => drawing.contains("│░ {places.name(place)} Ivy -2 ░│"))
}
