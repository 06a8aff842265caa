# Notes

## Open questions
- Who is the "you" who "may catch one piece from any section that escapes"? Here it's both masons:
  first the one who set the section off, and then the other. It could mean the first alone.
- The spec doesn't say where mortar comes from. Here a mason makes at most one joint, as a piece is
  laid. A brick has to have one, since a loose brick would fly off alone and serve as a pass.
- The spec sets no height limit. Here the wall stops at seven courses, though the set could build
  higher, and games do reach the top. A taller wall would let their last pieces score 8 or more.

## Rules that must always hold
1. After each turn, no group that is free to rise has more lift than weight.
2. A section only escapes if its lift beats its weight, and it takes along everything that rests on
   it or is mortared to it. Nothing is left hanging, and nothing else goes.
3. Every piece is in the supply, the wall, a hand or the sky. None is lost or doubled.
4. I may catch one piece from a section that escapes, and no more.
5. The computer predicts breakaways by the referee's own test, and plays by the same rules as I do.
6. A higher piece scores more, and only while it's in the wall.
7. Every game comes to an end.

## Other rules
- If several groups could rise, the one with the most lift to spare goes, and of those the smallest.
  So a group that only balances stays, unless it's carried.
- The set has 29 pieces: three -4, four -3, eight -2, three +1, four +2 and seven +3.
- The wall has seven courses of five or four places. A piece at the end of a long course rests on
  just one other.
- The whole supply is shown in order, so nothing is hidden from either mason. Ash goes first.
- On bare ground, the supply's first stone is on offer wherever it is, and if it's far back it has
  an Offer line of its own. If the mover has no stone that they may lay, the game ends in a draw.
- If a pile has several pieces of the kind that's laid, the first of them is taken.
- A mason can't pass instead of laying a piece.
- A piece in a hand scores nothing. Once it's laid again, it scores for the mason who laid it.
- An apprentice looks one turn ahead, a journeyman two and a master four. Of equally good moves,
  each prefers the one that launches the most of its rival's points, and a catch to a pass.
- A refused line costs no turn. The end of the input is the same as `quit`, and exits with 0.
  Input that can't be read exits with 1.
