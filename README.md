# Bricks That Float Away

This is a game for the terminal, which you can play against the computer or a friend. Two masons,
Ash and Ivy, take turns to build one wall from heavy stones and bricks that pull upward. You win by
placing your pieces high, and by launching your rival's, since one added brick can tear a whole
section into the sky:

                  ┌─────────────┐
                  │  c3 Ash +3  │
           ┌──────┴─███──┬──────┴──────┐
           │  b2 Ivy +3  █  d2 Ash +2  │
    ┌──────┴──────┬──────┴─███──┬──────┘
    │░ a1 Ivy -4 ░█░ c1 Ivy -3 ░│
    └─────────────┴─────────────┘
        ↑  ↑  ↑       ↑  ↑  ↑
                                ┌─────────────┐             ┌─────────────┐
                                │░ e1 Ash -2 ░│             │░ i1 Ivy -4 ░│
    ────────────────────────────┴─────────────┴─────────────┴─────────────┘

## Your first game

Build the program, and start a game of four pieces in which you play both masons. The seed fixes the
order of the pieces, so your game will match this one.

    stet build
    tmp/main --seed 20 --ivy human --pieces 4

It prints a page of help, and then what follows. Type the six lines that are marked with `>`, but
leave out that mark.

```text
Seed 20, with 4 pieces.

      a1            c1            e1            g1            i1
───────────────────────────────────────────────────────────────────────
Ash    0 points
Ivy    0 points
Sky    0 pieces
Offer  +3 +3 -3
Then   -2

Ash, lay a piece (such as -3 i1):
> -3 a1
Ash lays a -3 stone at a1.

┌─────────────┐
│░ a1 Ash -3 ░│     c1            e1            g1            i1
└─────────────┴────────────────────────────────────────────────────────
Ash    1 point
Ivy    0 points
Sky    0 pieces
Offer  +3 +3 -2

Ivy, lay a piece (such as -2 i1):
> +3 c1 a1
Ivy lays a +3 brick at c1, mortared to a1.

             b2
┌─────────────┬─────────────┐
│░ a1 Ash -3 ░█  c1 Ivy +3  │     e1            g1            i1
└─────────────┴─────────────┴──────────────────────────────────────────
Ash    1 point
Ivy    1 point
Sky    0 pieces
Offer  +3 -2

Ash, lay a piece (such as -2 b2):
> +3 b2 a1
Ash lays a +3 brick at b2, mortared to a1.
Lift 6 beats weight 3, and 3 pieces tear away! Ash loses 3 and Ivy loses 1.

       ┌─────────────┐
       │  b2 Ash +3  │
┌──────┴─███──┬──────┴──────┐
│░ a1 Ash -3 ░█  c1 Ivy +3  │
└─────────────┴─────────────┘
    ↑  ↑  ↑       ↑  ↑  ↑


───────────────────────────────────────────────────────────────────────

Ash, catch one of -3 +3 (such as catch -3), or pass:
> catch -3
Ash catches a -3.
Ivy, catch one of +3 (such as catch +3), or pass:
> pass
Ivy lets it go.

      a1            c1            e1            g1            i1
───────────────────────────────────────────────────────────────────────
Ash    0 points, holding -3
Ivy    0 points
Sky    2 pieces
Offer  -2

Ivy, lay a piece (such as -2 i1):
> -2 c1
Ivy lays a -2 stone at c1.

              ┌─────────────┐
      a1      │░ c1 Ivy -2 ░│     e1            g1            i1
──────────────┴─────────────┴──────────────────────────────────────────
Ash    0 points, holding -3
Ivy    1 point
Sky    2 pieces
Offer  nothing

The supply is used up. Ivy wins, 1 to 0.
For the same supply again, use --seed 20 --pieces 4.
```

A piece is named by its pull, so `-3` is a stone of weight 3 and `+3` is a brick of lift 3. A place
is named by its column and its course, which is its row of the wall, and the picture names each open
place. You choose from the pieces on the Offer line, and the Then line shows the rest of the supply
in order. Here the first brick only balanced the stone, and the second lifted all three away.

## The rules

Ash goes first, and then the masons take turns.

- **Take** one of the first three pieces of the supply, or one from your hand. You can't use your
  hand on two turns running.
- **Lay** it on the ground, or anywhere that has no gap under it, up to the seventh course. You may
  mortar it (█) to one piece beside or under it. A brick has to be mortared.
- **A rising piece must lift** all that rests on it or is mortared to it. If some group's lift beats
  its weight, that section floats away.
- **Catch** one of its pieces into your hand if you like. The mason who set it off chooses first,
  and then the other does. A piece in a hand scores nothing, and belongs to whoever lays it next.
- **When the supply runs out,** each piece that you laid scores its height, if it's still in the
  wall. That's 1 on the ground, and up to 7. The higher score wins.
- **If the ground is bare,** and the mover has no stone to lay, the game is a draw.

## Commands and options

You can type any of these when it's your turn.

| Type | To |
|-|-|
| `-4 c1` | lay a stone of weight 4 at c1 |
| `+3 e1 c1` | lay a brick of lift 3 at e1, mortared to c1 |
| `hand +3 e1 c1` | do the same with a brick that you caught |
| `catch -4`, `pass` | catch a piece of a rising section, or let it go |
| `try +3 e1 c1` | see what a move would do |
| `moves` | list the moves that stand, which are those not taken back |
| `undo` | take back the latest lay by a person, and all that followed it |
| `save game.txt` | keep the game for later |
| `hint` | ask what a master would play |
| `help` or `?` | see the rules and the position again |
| `quit` or `q` | leave the game |

With no options, you are Ash in a full game, and the computer is Ivy. It plays as an apprentice, a
journeyman or a master, from the weakest to the strongest.

    tmp/main                           # Play against a journeyman.
    tmp/main --ivy apprentice          # Play an easier game.
    tmp/main --ivy human               # Play against a friend.
    tmp/main --ash master              # Watch the computer play itself.
    tmp/main --seed 20                 # Get the same supply each time.
    tmp/main --pieces 8                # Play a quick game.
    tmp/main --record game.txt         # Save after every move, in a new file.
    tmp/main --resume game.txt         # Go on with a saved game.

## A quick game

`--pieces N` plays with just the first N pieces of the seed's supply, on the same wall and by the
same rules. The others take no part, so if there's no stone among the N, it's a draw at once. N is
from 3 to 29, and 29 is the full game.

## Keeping a game

`save FILE` writes a heading, and then each move that stands. It only replaces a file whose first
line is `bricks 1`, and whose seed line gives this game's seed and number of pieces. The rest of the
file isn't looked at, so two games with the same seed and number of pieces count as one.

    bricks 1
    seed 20
    ash human
    ivy journeyman
    -3 a1

A quick game's second line also has its number of pieces, as in `seed 20 pieces 6`.

FILE is the rest of the line, and has to be valid UTF-8. One pair of `"` or `'` around it is
dropped, so `save My Game.txt` and `save "My Game.txt"` write the same file. Any other quote is part
of the name.

`--record FILE` writes the same at the start, and after every move and undo. It refuses a file that
exists, unless that's the one being resumed: `--resume game.txt --record game.txt`.

Once play has begun, a record only writes if its file is missing, or holds exactly what this run
last wrote there, by recording or by `save`. Otherwise it leaves the file alone and warns you. Play
goes on, and each later move or undo looks again.

If the record is behind at `quit`, the end of the input or the end of the game, it's tried once more
by the same rule. If that fails too, you're told that it's incomplete, and the exit code is 1.

`--resume FILE` goes on from where the file stops, and doesn't change it. `--ash` and `--ivy` can
change the seats, but `--seed` and `--pieces` are refused. You may edit the file, and write any
allowed move as you would type it. If a line is wrong, you're told its number and why, and nothing
is played.

## Limits

- A file that's cut within its last line can resume with that move's mortar missing. For example,
  `-2 e1 c1` cut to `-2 e1` is still a move, so there's no warning.
- A finished game has no prompt, so you can't `undo` or `save` it, and only `--record` keeps it.
- `--resume` reads a whole file, and `save` a whole seed line, however large it is.
- An odd number of pieces can favour Ash. In 200 games between journeymen, Ash led by 103 wins to 14
  with 7 pieces, and trailed by 44 to 54 with 8.
- Two writes to a record's file in the same instant aren't told apart, so one of them can be lost.

## What's proved

`stet prove` shows that each of these holds for every input, and not just for those that a test
tries.

The referee is the code that allows and makes each move, both in play and in the computer's
forecasts. src/rules.stet states the rules that it's proved to follow, in a game of any length.

- A full game starts with the whole set in the supply, and a game of N pieces with exactly the first
  N of that supply, in the same order. Ash goes first.
- After every move, no group that is free to rise has more lift than weight.
- A section only escapes if its lift beats its weight. It takes all that rests on it or is mortared
  to it, so no piece is left over a gap. If several groups could rise, the one with the most lift to
  spare goes, without any part that only balances and could stay behind.
- The rising section has just the pieces that left the wall, each with its owner, place and mortar.
- Every piece that a game starts with is in the supply, the wall, a hand or the sky, and no other
  ever is: the count of each kind never changes.
- The referee allows every move that the rules above and in NOTES.md do, and no other. Every move
  that's made, by a person or the computer, is one of those.
- A piece that's laid leaves the pile that the move names, and the other piles stay as they were.
  It goes in the place that's named, and belongs to the mason who laid it.
- Each mason gets one chance to catch one piece of a section, and a hand grows in no other way. A
  section has at least two pieces, so there's one for each.
- A piece scores 1 on the ground, and elsewhere one more than a piece under it. A mason's total is
  the sum for their pieces in the wall, so a breakaway costs them just their own that rise. The
  higher total wins, and equal totals draw.
- The game is over just when the supply is used up, or the ground is bare and the mover has no stone
  that they may lay. Any catches come first. Until then there's a move to make, and a game can't go
  on for endless moves.
- The computer picks a move that leaves it furthest ahead against the best replies, as far as it
  looks. Of equally good moves, it picks one that launches the most of its rival's points at once.
  src/full_search.stet defines this.
- The referee never panics. The computer's search ends, and doesn't panic if the stack holds out.
- After any move, undo or resume, the game is just what you'd get by playing the moves that stand
  from the start, and each of them is allowed.
- An undo picks the latest lay by a mason whom a person now plays. Taking a move back leaves just
  the moves before it.
- The same seed, number of pieces, moves and strength draw the same reply from the computer.
- Files are only written by Stet's `io.save` and `io.save_new`. Those are trusted to leave the
  earlier file whole if they fail or are interrupted.
- `save` only replaces a file after checking it, and only if it passed.
- Once play has begun, a record only writes after it has found its file missing, or holding just the
  text that it remembers writing.
- A recorded game only exits with 0 if the text that it remembers is the game as it stands.

The build also refuses any module but the referee that tears a wall, and any but src/storage.stet
and its parts that writes a file.

## What's only tested

`stet test --scripts` tries each of these on many examples, but none of them is proved.

- The move that's made is the one that you typed or the computer picked, and `undo` goes back to the
  lay that it picked.
- Each player sits in the right seat, each strength and a hint look as far ahead as they should, and
  of equally good moves the computer would rather catch than pass.
- What's printed is what happened. Through random games, each block and joint, the offer, the
  supply's order, the hands, the scores, each breakaway's losses, `try` and the ending are compared
  with the referee's state, at catches too. The first game above is run as it's shown.
- Commands and options are read rightly, and a refusal gives the right reason. A seed repeats a
  game, while fresh games differ.
- `--pieces` gives the game its number, and `--pieces 29` prints and records just what leaving it
  out does.
- Whatever is saved resumes with the same seed, number of pieces, players and moves. Every possible
  move is read back from its line, random games of any length are read back whole, and a full and a
  quick game are each resumed from every move of their records. Names with quotes, dashes and odd
  bytes are saved to, and resumed by the name that's told.
- The check that `save` makes only passes a file with this game's first line, seed and number of
  pieces, and it reads a seed line as `--resume` does.
- `--resume` and `--record` refuse the files that they should.
- A record follows each move and undo, writes whenever it may, and remembers the right text. It's
  put through a full disk, kills and power cuts, and two games that race to begin it. Its file, its
  warnings and the exit code are compared with a model, while the file is changed, removed or moved
  away.
- The program doesn't panic while it reads or prints a game, and the computer's search isn't slow.
- The table of pieces, and the numbering of courses and columns, are right. The proofs share them
  with the program, so they wouldn't notice a slip there.

Two slow models also check the claims themselves. Breakaways are compared with one that tries every
subset of a wall's pieces, and the computer's choices with a full search of up to four turns.

Each module's tests are beside it in src/. Those of the whole program are in src/end_to_end/, with a
file for each subject, and the scripts in test/ try the built program.
