// Bricks That Float Away: a building duel for the terminal.
import ./picture
import ./wall { Wall }

fn main() { Console.print(picture.of_wall(Wall.new())) }
