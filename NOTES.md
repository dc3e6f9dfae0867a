# Notes

## Rules that must always hold
1. A frog lands on the exact reflection of its starting point in its partner, around the ring, and
   never on a teammate. Every other vault over another frog is allowed.
2. A vault captures the enemy that it lands on, earns exactly the laps that it flew, and disturbs
   no other frog.
3. Every game ends, and has a winner. A win on laps is told with the number that the winning frog
   has, which may be six.
4. Whenever the program says that the computer's team can force a win, in a hunt or on its own turn,
   the computer wins by the move that was named, against any defense, unless the player takes that
   back by `undo` or `retry`, or starts again.
5. An unfinished search is reported as unknown, and never as a win or a loss.
6. While an unfinished game has kept to a plan, the winner can follow `proof` and win by the move
   that it names. A game has kept to a plan if all the winner's moves since it was found were the
   plan's.
7. A review's verdict that names a win or a loss is true against any defense, and no win or loss
   within its six moves is ever called unknown. That's for the opponent that was really played,
   gentle or not, counting its last move before the vault.
8. A hunt moves no frog, and never changes what `undo` goes back to. A review changes nothing at all.
9. A retry leaves everything just as that many undos would.
10. A gentle computer doesn't capture on two of its moves in a row, even to win, and announces only
    the wins that it can deliver that way. Only its own moves in the game as it now stands count.
    Nothing holds back a person, or a computer that isn't gentle.

## Other rules that a player would notice

### The computer and its hunts
- Nothing is random. The same moves at the same level always get the same answers.
- The computer hunts before each move until it has announced a win, and then follows that plan, even
  if a poor defense allows a quicker one. From then on, `hunt` doesn't search, and only names that
  team and that move again.
- If the computer proves that its opponent can win, it says so and plays on.
- A search finishes the position that it's expanding, so it may go a few over its budget.
- A new win replaces the one that `proof` shows, unless the game has kept to the old plan and its
  rest wins sooner. Then `hunt` names the old one's move. They're compared on the board that was
  searched, so before the computer's move. A hunt that finds nothing says "unknown", and `proof`
  keeps the old win.
- A poor defense can bring forward the move that `proof` names. Its "longest" defense is the one that
  holds out longest against that plan.

### A gentle computer
- After a capture, it plays the vault to an empty meridian that its lookahead rates best, and the
  first of equals, or its plan's vault if it has announced a win. The lookahead supposes that either
  team may capture on any later move. It makes no remark about holding back.
- It and `hunt` first search as if it weren't gentle, quicker wins included. If that ends in a plan of
  the computer's that captures twice running, they look for a gentle one with what's left of the
  budget, which may be nothing. If they find none, they say "unknown", and not that the player can
  win. That counts the positions of both searches, which is under the budget only if there's no
  gentle win.
- A review neither lists nor counts the captures that it wasn't allowed.

### Going back
- `undo` takes back any announcement or proof that came after the move, even from a `hunt`, and keeps
  one that came before it. `new` forgets them.
- `retry` works for either team when two people play. It's refused, in this order, if there's nothing
  to undo, if its word is no move's number, or if the move was the computer's.

### Reviews
- `review` waits until the game is over, whatever one word follows it. A reply that offers `new` and
  `undo` at a game's end closes by offering it. Reviewing 40 moves takes five seconds at most.
- A verdict on a vault at move N looks from N to N+5 at every level, and names the soonest move by
  which either team can force a win. It's no announcement, and doesn't bind the computer after a retry.
- Where that finds nothing, the computer's announcement counts, with its team and its move. It covers
  the last move before it, every move played since, and every other vault that the player had since.
  No other hunt counts, nor an announcement that was taken back.
- A move that isn't known to win gets a count of the vaults that are, if there were any. Otherwise a
  losing move gets a count of the unknown vaults, if there were any. Moves that were taken back
  aren't listed.

### Input and exit codes
- Commands ignore case, blank lines are skipped, and a line may be any size. A refused move costs no
  turn.
- The number of a move or an opening may be written `03` or `+3`. A bare `retry`, or `review` or
  `retry` with several words, gets the general hint.
- `--position` overrides `--opening`.
- `quit` or the end of the input exits with 0, a bad option with 2, and failed input or output with 1.
