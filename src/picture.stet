// Draws the wall as lines of text.
import ./places { Place, column, column_count, course }
import ./wall { Block, Wall }

// These are in characters and lines. A block shares its outline with its neighbors.
const half_width = 7
const block_width = 2 * half_width
const block_height = 2
const wall_width = half_width * (column_count + 1) + 1
const flight_height = 4  // A rising section is drawn this far above where it was.

// An outline's character is chosen by the directions in which lines leave it.
const left: u8 = 1
const right: u8 = 2
const up: u8 = 4
const down: u8 = 8
const line_characters = " ───│┘└┴│┐┌┬│┤├┼".char_list()

// A mark hides any lines under it.
type Spot { lines: u8 = 0, mark: Char? = none }

fn Spot.character(self) -> Char { @mark else line_characters[@lines] }

// Row 0 is the ground.
type Canvas { rows: List<[Spot; wall_width]> = [] }

fn Canvas.spot(edit self, x: Int, y: Int) -> edit Spot {
  while @rows.size <= y { @rows.push([Spot {}; wall_width]) }
  @rows[y][x]
}

fn Canvas.draw_across(edit self, start: Int, y: Int, length: Int) {
  for x in start..start + length {
    @spot(x, y).lines |= right
    @spot(x + 1, y).lines |= left
  }
}

fn Canvas.draw_upward(edit self, x: Int, start: Int, length: Int) {
  for y in start..start + length {
    @spot(x, y).lines |= up
    @spot(x, y + 1).lines |= down
  }
}

fn Canvas.write_centered(edit self, x: Int, y: Int, text: Str) {
  characters = text.char_list()
  for at, character in characters { @spot(x - characters.size / 2 + at, y).mark = character }
}

fn center_of(place: Place) -> (Int, Int) {
  (half_width * (column(place) + 1), block_height * course(place) - 1)
}

fn Canvas.draw_block(edit self, block: Block, raised_by: Int) {
  (x, resting_y) = center_of(block.place)
  y = resting_y + raised_by
  for side in [-1, 1] {
    @draw_across(x - half_width, y + side, block_width)
    @draw_upward(x + side * half_width, y - 1, block_height)
  }

  label = "{places.name(block.place)} {block.mason.title} {block.piece.label}"
  @write_centered(x, y, if block.piece.is_brick() { label } else { "░ {label} ░" })

  // A joint is halfway between the centers of its two blocks.
  if block.mortar is some(other) {
    (other_x, other_y) = center_of(other)
    joint = if other_y == resting_y { "█" } else { "███" }
    @write_centered((x + other_x) / 2, (resting_y + other_y) / 2 + raised_by, joint)
  }
}

fn Canvas.text(self) -> Text {
  var lines = List<Text>()
  for row in reverse @rows {
    var line = ""
    for spot in row { line.push_char(spot.character()) }
    lines.push(line.trim_end())
  }

  lines.join("\n")
}

fn canvas_with(wall: Wall) -> Canvas {
  var canvas = Canvas {}
  canvas.draw_across(0, 0, wall_width - 1)
  for block in wall.blocks() { canvas.draw_block(block, 0) }
  canvas
}

// Draws the wall, and names the places where a piece could go next.
pub fn of_wall(wall: Wall) -> Text {
  var canvas = canvas_with(wall)
  for place in wall.open_places() {
    (x, y) = center_of(place)
    canvas.write_centered(x, y, places.name(place))
  }

  canvas.text()
}

// Draws a section in the air, above what's left of the wall.
pub fn of_breakaway(wall: Wall, section: [Block]) -> Text {
  var canvas = canvas_with(wall)
  for block in section {
    canvas.draw_block(block, flight_height)
    if not section.any(lower => places.rests_on(block.place, lower.place)) {
      (x, y) = center_of(block.place)
      canvas.write_centered(x, y + flight_height - block_height, "↑  ↑  ↑")
    }
  }

  canvas.text()
}
