# Notes

## Open questions
None.

## Rules that must always hold
1. After each turn, no group that is free to rise has more lift than weight.
2. A section only escapes if its lift beats its weight, and it takes along everything that rests on
   it or is mortared to it. Nothing is left hanging, and nothing else goes.
3. A game of N pieces has exactly the first N of its seed's supply, and each of them is in the
   supply, the wall, a hand or the sky. None is lost or doubled, and no other is ever shown, offered
   or counted. Every other rule is the same for any N.
4. I may catch one piece from a section that escapes, and no more.
5. The computer predicts breakaways by the referee's own test, and plays by the same rules as I do.
   Its choice depends only on the seed, the number of pieces, its strength and the moves that stand.
6. A higher piece scores more, and only while it's in the wall.
7. Every game comes to an end: only so many moves can stand.
8. After an undo or a resume, the game is exactly what the moves that stand make from the start, by
   the referee's rules.
9. Whatever is saved resumes as the same game, by the name that I was told.
10. Neither `save` nor a record replaces another game's file or a document, within README.md's
    limits. A write that fails or is interrupted leaves the earlier file whole.
11. If a recorded game exits with 0, its last move or undo was recorded.

## Other rules
- The set has 29 pieces: three -4, four -3, eight -2, three +1, four +2 and seven +3.
- The wall's courses have five or four places. A piece at the end of a long course rests on just one
  other.
- On bare ground, the supply's first stone is on offer wherever it is, and if it's far back it has
  an Offer line of its own. A stone in a resting hand doesn't prevent the draw there.
- If a pile has several pieces of the kind that's laid, the first of them is taken.
- A breakaway during play shows just its picture. After a resume at a catch, and for `help` at one,
  the usual lines follow. There a rising piece scores nothing, and counts as in the sky.
- A mason can't pass instead of laying a piece.
- An apprentice looks one turn ahead, a journeyman two and a master four.
- A refused line costs no turn. The end of the input is the same as `quit`. Input that can't be read
  exits with 1 at once, with no last try at the record.
- A file's four heading lines come in their order. As in a move, capitals and extra spaces are fine,
  and blank lines are skipped. If the file ends before its heading does, the bad line is the one
  after its last.
- `save` is stricter about a file's first line, which has to be exactly `bricks 1`, apart from a
  Windows line end or a byte-order mark. So it refuses an empty file, and one with a blank line
  above `bricks 1`, though that resumes.
- A file with no number of pieces, or with `pieces 29`, is a full game, and is saved with none.
- `save` doesn't expand `~`, and uses a name that's just one `"` or `'` as it is. `save -x` writes
  the file `-x`, and calls it `./-x`, since `--resume` takes `-x` for an option.
- `--pieces` with `--resume` is a usage error, even if it's 29 or the file's own number.
- A move or an undo is recorded before it's announced. A failure to record goes to standard error.
- A record is behind from a move or an undo that it missed, until a later one or a `save` is written
  to its file. If it isn't behind when the game stops, its file isn't looked at again.
- Any name for a record's file counts as that file, such as `g.txt` and `./g.txt`, both for
  `--resume` and for `save`.
- A write that's reported as failed counts as this run's own, if it's found to have replaced the
  record's file.
