# Reviews

## 2027-01-08, at b99c86b
No bug found.

### What I tried, all through the built program
- 1,500 random games of 3 to 29 pieces, with refused moves, `try` and `undo`, against a separate
  model of the rules. Every position, breakaway, ending, record and resumed ending agreed.
- The apprentice's and journeyman's moves in 60 games, against a full search. Of 200 games with a
  master, the slowest took under 2 s.
- Resuming a file that's cut at each byte, doubled, piped in, in UTF-16, or has Windows line ends or
  a byte-order mark. Odd values for each option, and the program piped into itself.
- Saving to links, folders, devices, other documents and odd names. Recording through 150 kills, a
  folder that vanishes, a file that's replaced, and two games at once. Undo between two catches,
  after a resume that changes a seat.

### For the owner to decide
README.md or NOTES.md allows each of these, but each can lose a player's work. The worst is first.

1. **A record overwrites whatever its file has become, with no warning.** Should it stop and say so
   when the file isn't what it last wrote?
   - Start `--seed 20 --ivy human --record g`. In another game, type `save g`, which answers
     `Saved the game in g.` After the first game's next move, that save is gone.
   - Run `--resume g --record g` in two terminals. A move in one wipes the moves made in the other.
   - If `g` is replaced during play by a document, or a link to one, the next move destroys that
     document.
2. **`save` replaces a different game without asking.** With seed 20's game in `g`, `save g` in a
   game of seed 7 prints just `Saved the game in g.` It also replaces a shopping list whose first
   line is `bricks 1`. Should it refuse, or ask, when the file isn't this game?
3. **`quit` doesn't retry a record that failed.** With `--record d/g`, remove `d`, make a move, put
   `d` back and `quit`. The move gets a warning, but `quit` writes nothing and exits with 0. Should
   it try once more, and exit with 1 if the record is still behind?
4. **A file that's cut short can resume with a move that was never made.** A last line of
   `-2 e1 c1`, cut to `-2 e1`, resumes without its mortar or a warning. The program's own writes
   never left such a file, so it takes a bad copy. Should a missing last line end be pointed out?
