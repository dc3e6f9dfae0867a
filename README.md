# Leapfrog Around the World

A short, sharp capture game for people who like counting ahead. It reads and prints whole lines.

                         date | line -->
                      18 R0   |   .. 0
               17 ..                     G0 1
          16 G0                               .. 2
       15 ..                                     R0 3
      14 ..        Green  4 frogs  0/5 laps       .. 4
      13 ..        Red    4 frogs  0/5 laps       G0 5
        12 ..                                   .. 6
           11 ..                             R0 7
                 10 R0                 G0 8
                             .. 9

Green moves first. Vault one of your frogs clockwise over any other frog, near or far. It lands as
far beyond its partner as it started behind, so 1 over 5 lands on 9. It captures an enemy there, and
may never land on a teammate. Each time that it crosses the date line it earns a lap: 16 over 1 lands
on 5 with one, and 8 over 7 goes nearly twice around the world, to land on 6 with two. `G2` is a
green frog with two laps.

**To win, leave the enemy with one frog, or earn five laps with one of yours.**

## Playing

    stet build
    tmp/main                                      # you're Green, and the computer is Red
    tmp/main --level tadpole                      # or frog (the default), or bullfrog
    tmp/main --computer green --opening 3         # there are eight openings
    tmp/main --computer off                       # for two people
    tmp/main --position "1 2 / 17 18+4"           # Green's frogs / Red's, and +4 is four laps

| Type | To |
|-|-|
| `1 5` or `1 over 5` | vault the frog on 1 over the frog on 5 |
| `moves` | list your vaults, with their landings, laps and captures |
| `hunt` | search for a forced win by either team, which takes a couple of seconds |
| `proof` | show the last forced win that was found, during the game or after it |
| `proof 1 5, 9 3` | show how that win answers these moves by the loser |
| `undo` | take back your last vault, and the computer's answer |
| `new` or `new 3` | start again, or start from another opening |
| `board`, `rules`, `help`, `quit` | draw the ring, explain the game, list the commands, or leave |

The computer hunts forced wins by proof-number search, through 300, 20,000 or 2,000,000 positions
according to its level. If that doesn't finish, it says "unknown" and just looks a few moves ahead.
To watch it announce a win and show it:

    echo proof | tmp/main --computer green --position "2 5 9 / 3 6 18"

## How far you can trust it

Proved:
- A frog lands on the exact reflection of its starting point, with exactly the laps that it flew. It
  replaces an enemy there, and disturbs no other frog.
- A frog never lands on a teammate. Until the game ends, every other vault by the team to move is
  allowed.
- Every game ends, and nobody is left without a move before someone has won.
- Once the computer has announced a win, the announcement stands for the rest of the game (unless you
  undo it). No defense can win, or keep the game going past the move that was named.

Checked on every search: the proof-number search itself isn't proved. Each win that it proposes is
replayed against every defense, by a check that is proved, and the program would stop rather than
report a false one. The only other answer that a search can give is "unknown".

Only tested:
- That the search does find wins, compared with plain minimax, and stops at its budget.
- Which team has won a position, which the proofs above take as given.
- The lookahead's choice of move, reading commands, undo, and all that's printed, including the
  wording of an announcement and the replay of a proof.
- That the program doesn't crash or hang.
