# Reviews

## 2027-01-08, at b99c86b
No bug found.

### What I tried, all through the built program
- 1,500 random games of 3 to 29 pieces, with refused moves, `try` and `undo`, against a separate
  model of the rules. Every position, breakaway, ending, record and resumed ending agreed.
- The apprentice's and journeyman's moves in 60 games, against a full search. Of 200 games with a
  master, the slowest took under 2 s.
- Resuming a file that's cut at each byte, doubled, piped in, in UTF-16, or has Windows line ends or
  a byte-order mark. Odd values for each option, and the program piped into itself.
- Saving to links, folders, devices, other documents and odd names. Recording through 150 kills, a
  folder that vanishes, a file that's replaced, and two games at once. Undo between two catches,
  after a resume that changes a seat.

### For the owner to decide
README.md or NOTES.md allows each of these, but each can lose a player's work. The worst is first.

1. **A record overwrites whatever its file has become, with no warning.** Should it stop and say so
   when the file isn't what it last wrote?
   - Start `--seed 20 --ivy human --record g`. In another game, type `save g`, which answers
     `Saved the game in g.` After the first game's next move, that save is gone.
   - Run `--resume g --record g` in two terminals. A move in one wipes the moves made in the other.
   - If `g` is replaced during play by a document, or a link to one, the next move destroys that
     document.
2. **`save` replaces a different game without asking.** With seed 20's game in `g`, `save g` in a
   game of seed 7 prints just `Saved the game in g.` It also replaces a shopping list whose first
   line is `bricks 1`. Should it refuse, or ask, when the file isn't this game?
3. **`quit` doesn't retry a record that failed.** With `--record d/g`, remove `d`, make a move, put
   `d` back and `quit`. The move gets a warning, but `quit` writes nothing and exits with 0. Should
   it try once more, and exit with 1 if the record is still behind?
4. **A file that's cut short can resume with a move that was never made.** A last line of
   `-2 e1 c1`, cut to `-2 e1`, resumes without its mortar or a warning. The program's own writes
   never left such a file, so it takes a bad copy. Should a missing last line end be pointed out?

## 2027-01-08, a second look, at 7814ef6
No bug found.

### What I tried, all through the built program
- The quick game's promise that a full game hasn't changed. For 150 seeds, the output and records
  match a build of 6cdee0d byte for byte, with and without `--pieces 29`, and its records resume.
- Hints and the master's moves in 296 positions of quick games, catches included, against a separate
  search of four turns. In a hunt for slow hints, through 19,000 tries with full hands and many
  moves, the slowest took 4 s.
- The blocks, joints and open places in 9,205 pictures, against a separate model. These included a
  wall of all 29 pieces, and a section of 26.
- A real terminal: Ctrl-C and Ctrl-D within a line, stopping and continuing, a hangup, pasted moves
  and arrow keys. The record kept every move.
- File names that are long, quoted or not UTF-8, hard links, file modes, and closed or full output.

### For the owner to decide
The four questions above are still open, and these are new. The worst is first.

5. **A finished game can't be taken back, even from its file.** NOTES.md names this gap.
   - With a game of your own in `k`, run `--resume k --record k --ash master --ivy master` to see
     how it might go. The whole ending is written to `k` at once. Resuming it with people in both
     seats gives no prompt, so only editing the file gets your position back.
   - With `--seed 20 --ivy human --pieces 3`, type `-3 a1`, `+3 c1 a1`, `+3 b2 a1`, `pass` and
     `pass`. The program exits, with no chance to `undo` the launch or `save`.

   Should a person get one last prompt, for `undo`, `moves` and `save`?
6. **If the last move can't be recorded, the warning promises a retry that never comes.** Play the
   first four moves of the ticket's case 3 with `--record d/g`, rename `d`, and type `+3 a3 b2`. It
   says `The next move will try again.`, prints the ending and exits with 0. The record lacks that
   move, and there's no prompt to save from. As in 3, should it say so and exit with 1?
7. **`save` can write to a name that the player didn't mean.**
   - With seed 20, type `save My Game.txt`, `-3 a1` and `save "My Game.txt"`. The answer is
     `Saved the game in "My Game.txt".`, but that's a second file, with quotes in its name. So
     `--resume "My Game.txt"` gives the older game. The name is the rest of the line, as was asked,
     but the shell needs those quotes. Should `save` drop them?
   - A byte that isn't UTF-8 becomes U+FFFD. So `café` and `cafè` in Latin-1 save to one file, the
     second over the first, and `--resume café` doesn't find it. This takes a terminal that can't
     show the wall properly either. Should such a name be refused?
8. **About one fresh game in ten with `--pieces 3` is a draw before any move** (60 of my 500). The
   ticket asks for this, but it's a poor start for a learner. Should a fresh seed be drawn again?

## What the owner decided
Questions 1, 2, 3, 6 and 7 were faults, and are mended. Questions 4, 5 and 8 are settled as built.
