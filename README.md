# Bricks That Float Away

A building duel for the terminal. Two masons, Ash and Ivy, build one wall from heavy stones and
bricks that pull upward. One added brick can tear a whole section into the sky:

                  ┌─────────────┐
                  │  c3 Ash +3  │
           ┌──────┴─███──┬──────┴──────┐
           │  b2 Ivy +3  █  d2 Ash +2  │
    ┌──────┴──────┬──────┴─███──┬──────┘
    │░ a1 Ivy -4 ░█░ c1 Ivy -3 ░│
    └─────────────┴─────────────┘
        ↑  ↑  ↑       ↑  ↑  ↑
                                ┌─────────────┐             ┌─────────────┐
                                │░ e1 Ash -2 ░│             │░ i1 Ivy -4 ░│
    ────────────────────────────┴─────────────┴─────────────┴─────────────┘

## Running it

    stet build
    tmp/main                           # you are Ash, against a journeyman
    tmp/main --ivy master              # or apprentice, for an easier game
    tmp/main --ash master              # watch the computer play itself
    tmp/main --ivy human --seed 20     # two people, and a supply that repeats

In that last game, type `-3 a1`, `+3 c1 a1` and `+3 b2 a1` to see a breakaway.

| Type | To |
|-|-|
| `-4 c1` | lay a stone of weight 4 at c1 |
| `+3 e1 c1` | lay a brick of lift 3 at e1, mortared to c1 |
| `hand +3 e1 c1` | do the same with a brick that you caught |
| `catch -4`, `pass` | catch a piece of a rising section, or let it go |
| `try +3 e1 c1` | see what a move would do |
| `hint`, `help`, `quit` | ask a master, read the rules, or leave |

## The rules

- **Take** one of the first three pieces of the supply, or one from your hand. You can't use your
  hand on two turns running.
- **Lay** it on the ground, or anywhere that has no gap under it. You may mortar it (█) to one piece
  beside or under it. A brick has to be mortared.
- **A rising piece must lift** all that rests on it or is mortared to it. If some group's lift beats
  its weight, that section floats away.
- **Catch** one of its pieces if you like. The mason who set it off chooses first, then the other.
- **When the supply runs out,** each piece that you laid scores its height, if it's still in the
  wall: 1 on the ground, and up to 7. The higher score wins.

## What's proved

- After every move, no group that is free to rise has more lift than weight.
- A section only escapes if its lift beats its weight. It takes all that rests on it or is mortared
  to it, and nothing that it could leave at no loss of lift. No piece is left over a gap.
- Every piece is in the supply, the wall, a hand or the sky: the count of each kind never changes.
- Each mason gets one chance to catch one piece of a section, and a hand grows in no other way.
- Every move that's made, by a person or the computer, is one that the referee allows.
- A piece is worth more than any that it rests on.
- A game can't go on for endless moves.

## What's only tested

- The proofs share the program's definition of what a piece must lift. Breakaways are also compared
  with a separate model, which tries every subset of a wall's pieces.
- The computer predicts breakaways with the function that makes the real moves, and the build
  refuses any module but the referee that tears a wall. Its choices are compared with a full search.
- What's on offer, adding up scores, reading commands and all that's printed.
- That there's a move to make until the game is over. This is also checked on every turn.
