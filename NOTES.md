# Notes

## Open questions
None.

## Rules that must always hold
1. After each turn, no group that is free to rise has more lift than weight.
2. A section only escapes if its lift beats its weight, and it takes along everything that rests on
   it or is mortared to it. Nothing is left hanging, and nothing else goes.
3. Every piece of a game is in the supply, the wall, a hand or the sky. None is lost or doubled.
4. I may catch one piece from a section that escapes, and no more.
5. The computer predicts breakaways by the referee's own test, and plays by the same rules as I do.
6. A higher piece scores more, and only while it's in the wall.
7. Every game comes to an end: only so many moves can stand.
8. After an undo or a resume, the game is exactly what the moves that stand make from the start, by
   the referee's rules.
9. Whatever is saved resumes as the same game, by the name that I was told.
10. A failed or interrupted write leaves the earlier file whole.
11. The computer's choice depends only on the seed, the number of pieces, its strength and the moves
    that stand.
12. A short game has exactly the first N pieces of its seed's supply, and keeps every other rule.
    The other pieces are never shown, offered or counted in the sky.
13. A full game plays, prints and saves the same with `--pieces 29` as without it.
14. Neither `save` nor a record replaces another game's file or a document, within README.md's
    limits.
15. If a recorded game exits with 0, its last move or undo was recorded.

## Other rules
- If several groups could rise, the one with the most lift to spare goes, and of those the smallest.
  So a group that only balances stays, unless it's carried.
- The set has 29 pieces: three -4, four -3, eight -2, three +1, four +2 and seven +3.
- The wall has seven courses of five or four places. A piece at the end of a long course rests on
  just one other.
- The whole supply is shown in order, so nothing is hidden from either mason. Ash goes first.
- On bare ground, the supply's first stone is on offer wherever it is, and if it's far back it has
  an Offer line of its own. If the mover has no stone that they may lay, the game ends in a draw,
  even with one in a resting hand.
- If a pile has several pieces of the kind that's laid, the first of them is taken.
- A breakaway during play shows just its picture. After a resume at a catch, and for `help` at one,
  the usual lines follow. There a rising piece scores nothing, and counts as in the sky.
- A mason can't pass instead of laying a piece.
- A piece in a hand scores nothing. Once it's laid again, it scores for the mason who laid it.
- An apprentice looks one turn ahead, a journeyman two and a master four. Of equally good moves,
  each prefers the one that launches the most of its rival's points, and a catch to a pass.
- A refused line costs no turn. The end of the input is the same as `quit`. Input that can't be read
  exits with 1 at once, with no last try at the record.
- A finished game has no prompt, so its last move can't be taken back, and only `--record` keeps it.
- `save` replaces a file only if its first line is exactly `bricks 1`, apart from a Windows line end
  or a byte-order mark. So it refuses an empty file, and one with a blank line above `bricks 1`,
  though that resumes. Blank lines above the seed line are fine. It doesn't expand `~`.
- `save -x` writes the file `-x`, and calls it `./-x`, since `--resume` takes `-x` for an option.
- A name that's just one `"` or `'` has no pair of quotes, so it's used as it is.
- `--record` takes any name for the resumed file as the same, such as `g.txt` and `./g.txt`.
- `--pieces` with `--resume` is a usage error, even if it's 29 or the file's own number.
- A file with no number of pieces, or with `pieces 29`, is a full game, and is saved with none.
- A file's four heading lines come in their order. As in a move, capitals and extra spaces are fine.
  If the file ends before its heading does, the bad line is the one after its last.
- A move or an undo is recorded before it's announced. A failure to record goes to standard error.
- A record is behind from a move or an undo that it missed, until a later one or a `save` is written
  to its file. If it isn't behind when the game stops, its file isn't looked at again.
- A `save` to the record's file counts as this run's own write, by any name for that file. So does a
  write that's reported as failed, if it's found to have replaced the file.
