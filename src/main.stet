// Bricks That Float Away: a building duel for the terminal.
import ./places
import ./wall { Wall }

fn main() {
  Console.print(Wall.new().open_places().map(place => places.name(place)).join(" "))
}
