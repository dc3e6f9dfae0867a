# Leapfrog Around the World

This is a short, sharp capture game for people who like counting ahead. You play it in a terminal,
against the computer or another person. The computer hunts for forced wins, tells you when it has
found one, and can show you why there's no escape.

## The rules

Green and Red each have four frogs on a ring of 19 meridians, and Green moves first. On your turn,
vault one of your frogs clockwise over any other frog, near or far. It lands as far beyond its partner
as it started behind, so 1 over 5 lands on 9. It captures an enemy there, and may never land on a
teammate.

A frog earns a lap each time that it crosses the date line, between 18 and 0. So 16 over 1 lands on 5
with one lap, and 8 over 7 goes nearly twice around the world, to land on 6 with two. Each frog has
its own laps, and they're lost with it.

**To win, leave the enemy with one frog, or earn five laps with one of yours.**

## Playing a game

Run `stet build`, and then `tmp/main`. You're Green, and you move by typing your frog's meridian and
then its partner's. This plays 1 over 5, and leaves out the greeting:

    $ echo "1 5" | tmp/main | tail -n 17
    1. Green: 1 over 5 to 9
    Red's hunt for a forced win: unknown (stopped after 20,004 positions).
    2. Red: 10 over 5 to 0, +2 laps

                         date | line -->
                      18 R0   |   R2 0
               17 ..                     .. 1
          16 G0                               .. 2
       15 ..                                     R0 3
      14 ..        Green  4 frogs  0/5 laps       .. 4
      13 ..        Red    4 frogs  2/5 laps       G0 5
        12 ..                                   .. 6
           11 ..                             R0 7
                 10 ..                 G0 8
                             G0 9

    Green to move.

`R2` is a red frog with two laps. Red looked for a forced win and didn't finish, so it said "unknown"
and just looked a few moves ahead. When it finds one, it announces the move by which it will have won,
and keeps its word. That move is a limit, and need not be the soonest.

| Type | To |
|-|-|
| `1 5` or `1 over 5` | vault the frog on 1 over the frog on 5 |
| `moves` | list your vaults, with their landings, laps and captures |
| `hunt` | search for a forced win by either team, which takes a couple of seconds |
| `proof` | show the forced win that has been found, during the game or after it |
| `proof 1 5, 9 3` | show how that win answers these moves by the loser |
| `undo` | take back your last vault, and the computer's answer |
| `retry 3` | go back to just before your move 3, during the game or after it |
| `review` | after a game, see which moves won or lost it, and where there were better ones |
| `review 3` | see the board before move 3, and a verdict on every vault that was open |
| `new` or `new 3` | start again, or start from another opening |
| `board`, `rules`, `help`, `quit` | draw the ring, explain the game, list the commands, or leave |

Your `hunt` always gets the largest search. If it finds a win for the computer, the computer announces
that win and plays it. `proof` starts from the board as it stands while the winner keeps to the plan.
Once the game is over, or the winner has played another move, it starts where the win was found. A
review looks six moves ahead, and knows of a longer win only if the computer announced it.

| Start with | To |
|-|-|
| `--level tadpole`, `frog` or `bullfrog` | have the computer hunt through 300, 20,000 (the default) or 2,000,000 positions |
| `--gentle` | play a computer that never captures twice running, which suits a beginner |
| `--computer green` or `off` | have the computer move first, or play another person |
| `--opening 3` | start from another of the eight openings |
| `--position "1 2 / 17 18+4"` | place Green's frogs and then Red's, where `+4` is four laps |

## What is proved

Stet's compiler proves these for every game that can be played.

- **The rules hold.** A frog lands on its exact reflection, with the laps that it flew, and never on a
  teammate. Every other vault is allowed, and every game ends with the right winner.
- **A forced win is real.** The computer delivers what it announces against any defense, by the move
  that it names, unless you use `undo`, `retry` or `new`. A search says "unknown" only when its budget
  is spent, or when a gentle computer has no gentle win.
- **You can follow `proof`.** It shows only allowed moves. While the game has kept to its plan, a
  winner who plays its first move at each turn wins by the move that it names.
- **A gentle computer never captures twice running,** and always has another vault to play.
- **A review's verdicts are true** for the opponent that was really played, and miss no win or loss
  within six moves.
- **Your game is safe.** An allowed vault is played, and a refused one changes nothing. `undo` and
  `retry` restore the game exactly, `hunt` moves no frog, and `review` changes nothing. Whatever you
  type, working out the reply ends, and doesn't crash.

The proofs don't cover time, memory or stack. They also leave out two crashes, which are checked at run
time: a miswritten opening (all eight are tested), and a proof with more lines than 64 bits can count.

## What is only tested

- **That the search finds wins is only tested.** With 50,000 positions, it finds the quickest win of up
  to four moves in the tests. The tadpole and the frog can miss even those, and any search can miss a
  longer one, so "unknown" doesn't mean that you're safe. A win that's found for you has to beat every
  capture, so a hunt can miss one that depends on a gentle computer's holding back.
- **So are the program's choices.** Those are which vault the computer picks by looking ahead, whether
  a gentle plan is the quickest, which of two equal wins `proof` keeps and which moves it prints after
  the first, and which vaults a review lists, counts or credits to an announcement.
- **So is what you type and read.** That covers the options and levels, reading each command, starting
  a new game, the choice of refusal, the exit codes and the printed text, including that you're told of
  a win that was found for you. A few single sentences are proved, such as an announcement, but whole
  replies are tested by playing games from the text.

`stet prove` checks the proofs, and `stet test --scripts` runs the tests. One of those reviews 40 moves
within five seconds. NOTES.md has the finer rules.
