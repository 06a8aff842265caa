import ./breakaway
import ./helpers { wall_of }
import ./history { games_in, random_history }

test "a wall shows its owners, its mortar and its open places" {
  expect of_wall(wall_of("ash -4 a1, ivy +1 c1 a1, ash +2 b2 c1")) == """
          a3
           ┌─────────────┐
           │  b2 Ash +2  │
    ┌──────┴──────┬─███──┴──────┐
    │░ a1 Ash -4 ░█  c1 Ivy +1  │     e1            g1            i1
    └─────────────┴─────────────┴──────────────────────────────────────────
    """
}

test "a section is drawn clear of what it rested on" {
  var wall = wall_of("ash -4 a1, ivy -4 c1, ash -4 e1, ivy -2 b2, ash +3 d2 b2")
  section = breakaway.tear(edit wall)
  expect of_breakaway(wall, section) == """
           ┌─────────────┬─────────────┐
           │░ b2 Ivy -2 ░█  d2 Ash +3  │
           └─────────────┴─────────────┘
               ↑  ↑  ↑       ↑  ↑  ↑


    ┌─────────────┬─────────────┬─────────────┐
    │░ a1 Ash -4 ░│░ c1 Ivy -4 ░│░ e1 Ash -4 ░│
    └─────────────┴─────────────┴─────────────┴────────────────────────────
    """
}

test "every place fits in the picture" {
  wall = wall_of(places.all.map(place => "ivy -2 {places.name(place)}").join(","))
  drawing = each(of_wall(wall), of_breakaway(Wall.new(), wall.blocks()))
  expect places.all.all(place => drawing.contains("│░ {places.name(place)} Ivy -2 ░│"))
}

// Returns the line and the character at the middle of a block's label.
fn find_label(lines: [Str], block: Block) -> (Int, Int) {
  label = "{places.name(block.place)} {block.mason.title} {block.piece.label}"
  row = lines.find_where(line => line.contains(label)) else panic("a block isn't drawn")
  (row, lines[row].cut_text(label).0.char_count() + label.size / 2)
}

fn check_drawing(drawing: Str, blocks: [Block]) {
  expect drawing.count("Ash") + drawing.count("Ivy") == blocks.size

  lines = drawing.lines()
  for block in blocks {
    (row, middle) = find_label(lines, block)
    joined = blocks.first_where(other => other.place == block.mortar) else continue
    (joined_row, joined_middle) = find_label(lines, joined)
    expect lines[(row + joined_row) / 2].char_list()[(middle + joined_middle) / 2] == '█'
  }

  expect drawing.replace("███", "█").count("█") == blocks.count(block => block.mortar is not none)
}

test "all through a game, every block and joint is drawn, and no other" (seed: u32) {
  for game in games_in(random_history(seed)) {
    if game.phase is :first_catch {
      check_drawing(of_breakaway(game.wall, game.rising), game.wall.blocks() + game.rising)
    } else {
      check_drawing(of_wall(game.wall), game.wall.blocks())
    }
  }
}
