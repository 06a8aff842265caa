// Lets tests write a wall in words.
import ./pieces { Mason, Piece }
import ./places { Place }
import ./wall { Block, Wall }

fn place_named(name: Str) -> Place { places.parse(name) else panic("no such place") }

pub fn piece_named(label: Str) -> Piece { Piece.parse(label) else panic("no such piece") }

// Reads a block such as "ash -4 a1", or "ivy +3 c1 a1" for one that's mortared to a1.
pub fn block_of(text: Str) -> Block {
  words = text.words().list()
  Block {
    mason: Mason.from_name(words[0]) else panic("no such mason"),
    piece: piece_named(words[1]),
    place: place_named(words[2]),
    mortar: words.get(3).map(name => place_named(name)),
  }
}

// Lays blocks that are separated by commas. Nothing floats away.
pub fn wall_of(text: Str) -> Wall {
  var built = Wall.new()
  for part in text.split(',') {
    block = block_of(part)
    expect built.flaw(block) is none
    built.lay(block)
  }

  built
}
