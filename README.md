# Bricks That Float Away

A building duel for the terminal. Two masons, Ash and Ivy, build one wall from heavy stones and
bricks that pull upward. One added brick can tear a whole section into the sky:

                  ┌─────────────┐
                  │  c3 Ash +3  │
           ┌──────┴─███──┬──────┴──────┐
           │  b2 Ivy +3  █  d2 Ash +2  │
    ┌──────┴──────┬──────┴─███──┬──────┘
    │░ a1 Ivy -4 ░█░ c1 Ivy -3 ░│
    └─────────────┴─────────────┘
        ↑  ↑  ↑       ↑  ↑  ↑
                                ┌─────────────┐             ┌─────────────┐
                                │░ e1 Ash -2 ░│             │░ i1 Ivy -4 ░│
    ────────────────────────────┴─────────────┴─────────────┴─────────────┘

## Running it

    stet build
    tmp/main                           # you are Ash, against a journeyman
    tmp/main --ivy master              # or apprentice, for an easier game
    tmp/main --ash master              # watch the computer play itself
    tmp/main --pieces 8                # a quick game, with from 3 to 29 pieces
    tmp/main --record game.txt         # save after every move, in a new file
    tmp/main --resume game.txt         # go on with a saved game
    tmp/main --ivy human --seed 20     # two people, and a supply that repeats

In that last game, type `-3 a1`, `+3 c1 a1` and `+3 b2 a1` to see a breakaway.

| Type | To |
|-|-|
| `-4 c1` | lay a stone of weight 4 at c1 |
| `+3 e1 c1` | lay a brick of lift 3 at e1, mortared to c1 |
| `hand +3 e1 c1` | do the same with a brick that you caught |
| `catch -4`, `pass` | catch a piece of a rising section, or let it go |
| `try +3 e1 c1` | see what a move would do |
| `moves` | list the moves that stand |
| `undo` | take back the latest lay by a person, and all that followed it |
| `save game.txt` | keep the game for later |
| `hint`, `help`, `quit` | ask a master, read the rules, or leave |

## The rules

- **Take** one of the first three pieces of the supply, or one from your hand. You can't use your
  hand on two turns running.
- **Lay** it on the ground, or anywhere that has no gap under it, up to the seventh course. You may
  mortar it (█) to one piece beside or under it. A brick has to be mortared.
- **A rising piece must lift** all that rests on it or is mortared to it. If some group's lift beats
  its weight, that section floats away.
- **Catch** one of its pieces if you like. The mason who set it off chooses first, then the other.
- **When the supply runs out,** each piece that you laid scores its height, if it's still in the
  wall: 1 on the ground, and up to 7. The higher score wins.
- **If the ground is bare,** and the mover has no stone to lay, the game is a draw.

## A quick game

`--pieces N` plays with just the first N pieces of the seed's supply, on the same wall and by the
same rules. The others take no part, so if there's no stone among the N, it's a draw at once. N is
from 3 to 29, and 29 is the full game.

## Keeping a game

`save FILE` writes a heading, and then each move that stands. It only replaces a file whose first
line is `bricks 1`, and whose seed line gives this game's seed and number of pieces. The rest of the
file isn't looked at, so two games with the same seed and number of pieces count as one.

    bricks 1
    seed 20
    ash human
    ivy journeyman
    -3 a1

A quick game's second line also has its number of pieces, as in `seed 20 pieces 6`.

FILE is the rest of the line, and has to be valid UTF-8. One pair of `"` or `'` around it is
dropped, so `save My Game.txt` and `save "My Game.txt"` write the same file. Any other quote is part
of the name.

`--record FILE` writes the same at the start, and after every move and undo. It refuses a file that
exists, unless that's the one being resumed: `--resume game.txt --record game.txt`.

Once play has begun, a record only writes if its file is missing, or holds exactly what this run
last wrote there, by recording or by `save`. Otherwise it leaves the file alone and warns you. Play
goes on, and each later move or undo looks again. Two writes in the same instant aren't told apart,
so one of them can be lost.

If the record is behind at `quit`, the end of the input or the end of the game, it's tried once more
by the same rule. If that fails too, you're told that it's incomplete, and the exit code is 1.

`--resume FILE` goes on from where the file stops, and doesn't change it. `--ash` and `--ivy` can
change the seats, but `--seed` and `--pieces` are refused. You may edit the file, and write any
allowed move as you would type it. If a line is wrong, you're told its number and why, and nothing
is played.

## What's proved

The referee is the code that allows and makes each move, both in play and in the computer's
forecasts. src/rules.stet states the rules that it's proved to follow, in a game of any length.

- A full game starts with the whole set in the supply, and a game of N pieces with exactly the first
  N of that supply, in the same order. Ash goes first.
- After every move, no group that is free to rise has more lift than weight.
- A section only escapes if its lift beats its weight. It takes all that rests on it or is mortared
  to it, so no piece is left over a gap. If several groups could rise, the one with the most lift to
  spare goes, without any part that only balances and could stay behind.
- The rising section has just the pieces that left the wall, each with its owner, place and mortar.
- Every piece that a game starts with is in the supply, the wall, a hand or the sky, and no other
  ever is: the count of each kind never changes.
- The referee allows every move that the rules above and in NOTES.md do, and no other. Every move
  that's made, by a person or the computer, is one of those.
- A piece that's laid leaves the pile that the move names, and the other piles stay as they were.
  It goes in the place that's named, and belongs to the mason who laid it.
- Each mason gets one chance to catch one piece of a section, and a hand grows in no other way. A
  section has at least two pieces, so there's one for each.
- A piece scores 1 on the ground, and elsewhere one more than a piece under it. A mason's total is
  the sum for their pieces in the wall, so a breakaway costs them just their own that rise. The
  higher total wins, and equal totals draw.
- The game is over just when the supply is used up, or the ground is bare and the mover has no stone
  that they may lay. Any catches come first. Until then there's a move to make, and a game can't go
  on for endless moves.
- The computer picks a move that leaves it furthest ahead against the best replies, as far as it
  looks. Of equally good moves, it picks one that launches the most of its rival's points at once.
  src/full_search.stet defines this.
- The referee never panics. The computer's search ends, and doesn't panic if the stack holds out.
- After any move, undo or resume, the game is just what you'd get by playing the moves that stand
  from the start, and each of them is allowed. That a resume gets the seed, the number of pieces, the
  players and the moves that were saved is only tested.
- An undo picks the latest lay by a mason whom a person now plays. Taking a move back leaves just
  the moves before it.
- The same seed, number of pieces, moves and strength draw the same reply from the computer.
- Files are only written by Stet's `io.save` and `io.save_new`. Those are trusted to leave the
  earlier file whole if they fail or are interrupted.
- `save` checks a file before it replaces it. That the check only passes this game's first line,
  seed and number of pieces is only tested.
- Once play has begun, a record only writes after it has found its file missing, or holding just the
  text that it remembers writing. That it remembers the right text is only tested.
- A recorded game only exits with 0 if that text is the game as it stands. That a record does write
  whenever it may is only tested.

It's only tested that the move that's made is the one that you typed or the computer picked, that
`undo` goes back to the lay that it picked, and that what's printed is what happened. The proofs
don't rule out a panic while a game is read or printed, or a slow search.

## What's only tested

- How far each strength and a hint look ahead, who sits in which seat, and that the computer would
  rather catch than pass.
- All that's printed. Through random games, each block and joint, the offer, the supply's order,
  the hands, the scores, each breakaway's losses, `try` and the ending are compared with the
  referee's state, at catches too.
- Reading commands and options, the reason that's given for a refusal, and that a seed repeats a
  game while fresh games differ.
- That `--pieces` gives the game its number, and that `--pieces 29` prints and records just what
  leaving it out does.
- That whatever is saved resumes as the same game. Every possible move is read back from its line,
  random games of any length are read back whole, and a full and a quick game are each resumed from
  every move of their records. Names with quotes, dashes and odd bytes are saved to, and resumed by
  the name that's told.
- That `save` reads a seed line as `--resume` does.
- Which files `--resume` and `--record` refuse, and that a record follows each move and undo. A
  record is also put through a full disk, kills and power cuts, and two games that race to begin it.
  Its file, its warnings and the exit code are compared with a model, while the file is changed,
  removed or moved away.
- The proofs share the program's table of pieces, and its numbering of courses and columns.

Two slow models also check the claims themselves. Breakaways are compared with one that tries every
subset of a wall's pieces, and the computer's choices with a full search of up to four turns.

The build refuses any module but the referee that tears a wall, and any but src/storage.stet that
writes a file.
