# Leapfrog Around the World

A short, sharp capture game for people who like counting ahead. It reads and prints whole lines.

                         date | line -->
                      18 R0   |   .. 0
               17 ..                     G0 1
          16 G0                               .. 2
       15 ..                                     R0 3
      14 ..        Green  4 frogs  0/5 laps       .. 4
      13 ..        Red    4 frogs  0/5 laps       G0 5
        12 ..                                   .. 6
           11 ..                             R0 7
                 10 R0                 G0 8
                             .. 9

The ring has 19 meridians, with the date line between 18 and 0, and each team has four frogs.

Green moves first. Vault one of your frogs clockwise over any other frog, near or far. It lands as
far beyond its partner as it started behind, so 1 over 5 lands on 9. It captures an enemy there, and
may never land on a teammate. Each time that it crosses the date line it earns a lap: 16 over 1 lands
on 5 with one, and 8 over 7 goes nearly twice around the world, to land on 6 with two. `G2` is a
green frog with two laps. Each frog has its own, and they're lost with it.

**To win, leave the enemy with one frog, or earn five laps with one of yours.**

## Playing

    stet build
    tmp/main                                      # you're Green, and the computer is Red
    tmp/main --level tadpole                      # or frog (the default), or bullfrog
    tmp/main --level tadpole --gentle             # for a beginner: no two captures running
    tmp/main --computer green --opening 3         # there are eight openings
    tmp/main --computer off                       # for two people
    tmp/main --position "1 2 / 17 18+4"           # Green's frogs / Red's, and +4 is four laps

| Type | To |
|-|-|
| `1 5` or `1 over 5` | vault the frog on 1 over the frog on 5 |
| `moves` | list your vaults, with their landings, laps and captures |
| `hunt` | search for a forced win by either team, which takes a couple of seconds |
| `proof` | show the last forced win that was found, during the game or after it |
| `proof 1 5, 9 3` | show how that win answers these moves by the loser, from the same board |
| `undo` | take back your last vault, and the computer's answer |
| `review` | after a game, see which moves won or lost it, and where there were better ones |
| `review 3` | see the board before move 3, and a verdict on every vault that was open |
| `retry 3` | go back to just before your move 3, during the game or after it |
| `new` or `new 3` | start again, or start from another opening |
| `board`, `rules`, `help`, `quit` | draw the ring, explain the game, list the commands, or leave |

The computer hunts forced wins by proof-number search, through 300, 20,000 or 2,000,000 positions
according to its level. If that doesn't finish, it says "unknown" and just looks a few moves ahead.
Once it finds a win, it announces it, and plays the plan that `proof` shows. Your own `hunt` always
gets the largest search. If that finds a win for the computer's team, the computer announces it and
plays it too, at every level. The move that's named is a limit, and need not be the soonest.

As long as the winner keeps to a plan, `proof` shows the rest of it, from the board as it stands. A
poor defense can bring its move forward. Once the game is over, or the winner has played some other
move, it starts where the win was found. A newly found win replaces the old one, unless the game has
kept to that and its rest wins sooner. Then `hunt` names the old one's move.

With `--gentle`, at any level, the computer follows a capture with a vault to an empty meridian, so
you get a move to recover in. It holds back even when a second capture would win. So it only
announces a win if its plan never captures twice running. If the plan that it finds would, it and
`hunt` spend the rest of their budget looking for a gentle one, and otherwise say "unknown".

A review says `wins by move 12`, `loses by move 12` or `unknown` of each vault. It looks six moves
ahead, and knows of a longer win only if the computer announced it. With `--gentle`, it supposes that
the computer never captures twice running, and neither lists nor counts the captures that it wasn't
allowed.

To watch it announce a win and show it:

    echo proof | tmp/main --computer green --position "2 5 9 / 3 6 18"

## How far you can trust it

Proved, of the rules:
- A frog lands on the exact reflection of its starting point, with exactly the laps that it flew. It
  replaces an enemy there, and disturbs no other frog.
- A frog never lands on a teammate. Until the game ends, every other vault by the team to move is
  allowed.
- A game is won just when a frog has five laps or a team is down to one frog, and by the right team.
  Nobody loses by their own vault.
- When a frog wins on laps, the result gives the number that it has, which may be six.
- Every game ends, and nobody is left without a move before someone has won.

Proved, of forced wins:
- A search reports a real forced win, or else "unknown". It always ends, at most 361 positions past
  its limit.
- It says "unknown" only when it has reached that limit, or when the computer is gentle and has no
  gentle win of any length.
- When the computer announces a win, it wins by the move that it names, against any defense. Only
  `undo`, `retry` or `new` can take that back.
- When `hunt` names a team and a move, that team can force a win by then, from where the game stands.
  If it's the computer's team, that win is announced, and later hunts name the same move.
- When the computer says that you have a forced win, you had one before its move.
- `proof` starts from a position of this game, and numbers its moves as the game did. It shows a win
  for the computer only if it's the announced one, and no other win after an announcement.
- Whatever defense you try, `proof` shows only allowed moves, one after another. They don't go past
  the named move, or end in a win for the other team.
- While an unfinished game has kept to a plan, `proof` starts from the board as it stands. A winner
  who plays its first move at each turn wins by the move that it names. No defense, hunt or search
  by the computer makes that move later.
- After an announcement, the computer's moves come from the very plan that `proof` shows.

Proved, of a gentle computer:
- It never captures on two of its moves in a row, in the game as it stands. So you never lose two
  frogs within four moves, counting both teams'.
- After a capture, it always has a vault to an empty meridian.
- It delivers the wins that it announces, like any other computer.
- When the computer chooses a move by looking ahead, it leaves out captures only if it's gentle and
  its own last move was one.

Proved, of reviews:
- A verdict that names a win or a loss is true against any defense, by the move that it names. That
  includes those that come from an announcement.
- That and the next rule are for the opponent that was really played. A gentle computer never
  captures twice running, counting its last move before the vault that's judged.
- A win or a loss that can be forced within the six moves is never called unknown, and is given its
  soonest move. The only later move that a verdict can name is the announced one.
- The moves that are reviewed are all allowed, and lead one after another to the final position.

Proved, of a session:
- Whatever you type, the reply gets finished, and then it's a person's turn or the game is over.
- Working out a reply doesn't crash, apart from the cases under "Where the proofs stop".
- An allowed vault is played, and nothing else moves but the computer's answer. A refused one
  changes nothing.
- `undo` restores the game, and the win that `proof` shows, as they were before your last move.
- `retry` goes back to just before any move that a person made, and leaves and prints just what
  `undo` would on getting there. A refused one changes nothing.
- `review` changes nothing.
- `hunt` moves no frog, and doesn't change what `undo` goes back to.
- No command changes the computer's level, its team or whether it's gentle.

Where the proofs stop:
- A win that `hunt` or the computer finds for you beats every capture, even with `--gentle`. So they
  can miss a win of yours that depends on the computer's holding back, though `review` sees those
  within its six moves.
- The proofs don't say how long a reply takes, or that there's enough memory and stack for it.
- Two crashes are left out: a miswritten opening (all eight are tested), and a proof with more lines
  of play than 64 bits can count. Both are checked at run time.
- What's proved of the program's words is proved of single sentences. Putting them together into a
  reply and printing it is only tested, by playing whole games from the printed text.

Only tested:
- That the search finds wins at all. Given 50,000 positions, it finds the quickest win of up to four
  moves in the tests. The tadpole and the frog search less, and can miss even those. Any search can
  miss a longer win, or name a later move than it needs to, so "unknown" doesn't mean that you're safe.
- That you're told when a search has found a win for you.
- That the search for a gentle plan finds the quickest one when it has budget to spare, and that the
  positions of both searches are counted.
- That the computer's later winning moves are the ones that `proof` prints after its first.
- That a new win replaces one that's just as quick, and that `proof` goes back to where the win was
  found once the winner leaves the plan.
- That looking ahead picks the best-rated vault and the first of equals, also when a gentle computer
  may not capture. That the vault is allowed is proved.
- Which vaults an announcement covers in a review. That a review lists just the vaults that were
  open, each with its own verdict, with the right counts, and that 40 moves take less than five
  seconds.
- Which refusal `review` or `retry` gives.
- That each option reaches the game, and each level searches and looks ahead as far as it should.
- That each typed line is read as the right command or vault, and that `proof` plays the defense
  that you typed.
- That `new` starts from the right position and keeps nothing else of the old game.
- All other text, including the board, the teams' names, how a move is printed and a proof's heading.
- Reading the command line and the input, writing the output, and the exit codes.
