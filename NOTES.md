# Notes

## Open questions
- Who is the "you" who "may catch one piece from any section that escapes"? Here it's both masons:
  first the one who set the section off, and then the other. It could mean the first alone.
- The spec doesn't say where mortar comes from. Here a mason makes at most one joint, as a piece is
  laid. A brick has to have one, since a loose brick would fly off alone and serve as a pass.

## Rules that must always hold
1. After each turn, no group that is free to rise has more lift than weight.
2. A section only escapes if its lift beats its weight, and it takes along everything that rests on
   it or is mortared to it. Nothing is left hanging, and nothing else goes.
3. Every piece is in the supply, the wall, a hand or the sky. None is lost or doubled.
4. I may catch one piece from a section that escapes, and no more.
5. The computer predicts breakaways by the referee's own test, and plays by the same rules as I do.
6. A higher piece scores more, and only while it's in the wall.
7. Every game comes to an end.
