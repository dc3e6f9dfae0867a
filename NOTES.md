# Notes

## Open questions about the spec
None.

## Rules that must always hold
1. A frog lands on the exact reflection of its starting point in its partner, around the ring.
2. A frog never lands on a teammate. Every other vault over another frog is allowed.
3. A vault captures the enemy that it lands on, earns exactly the laps that it flew, and disturbs
   no other frog.
4. Whenever the program says that the computer's team can force a win, in a hunt or on its own turn,
   the computer wins by the move that was named, against any defense, unless the player takes that
   back by `undo` or `retry`, or starts again.
5. An unfinished search is reported as unknown, and never as a win or a loss.
6. Every game ends, and has a winner.
7. A hunt moves no frog, and never changes what `undo` goes back to.
8. The number of laps in a result is the number that the winning frog has, which may be six.
9. A review's verdict that names a win or a loss is true against any defense, and no win or loss
   within its six moves is ever called unknown. That's for the opponent that was really played: a
   gentle computer never captures twice running, counting its last move before the vault.
10. A review changes nothing: not the game, nor `undo`, `proof` or the computer's later moves.
11. A retry leaves everything just as that many undos would.
12. A gentle computer doesn't capture on two of its moves in a row, even to win. Only its own moves
    in the game as it now stands count. It announces only the wins that it can deliver that way.
13. Without `--gentle`, nothing holds the computer back, and nothing ever holds a person back.
14. While an unfinished game has kept to a plan, the winner can follow `proof` and win by the move
    that it names. A game has kept to a plan if all the winner's moves since it was found were the
    plan's.

## Other rules that a player would notice
- No position can repeat, so there are no draws. The ring's size is prime, so a team always has a
  move.
- Nothing is random. The same moves at the same level always get the same answers.
- The computer hunts before each move until it has announced a win, and then follows that plan,
  even if a poor defense allows a quicker one. The move that it or `hunt` names is a limit, and need
  not be the soonest possible.
- A gentle computer that has just captured plays the vault to an empty meridian that its lookahead
  rates best, and the first of equals. The lookahead still supposes that either team may capture on
  any later move. Once it has announced a win, it plays that plan's vault instead, as rule 4 needs.
- A gentle computer makes no remark about holding back. It and `hunt` first search as usual, quicker
  wins included. Only if that ends in a plan of the computer's that captures twice running do they
  start again for a gentle one, on what's left of the budget, which may be nothing.
- "Unknown" counts the positions of both searches. That's fewer than the budget only if there's no
  gentle win. They don't then say that the player can win.
- If it proves that its opponent can win, it says so and plays on.
- A search finishes the position that it's expanding, so it may go a few over its budget.
- `hunt` always gets the bullfrog's budget. After an announcement, it doesn't search, and only
  names that team and that move again.
- A new win is compared with the rest of the old one on the board that was searched, so before the
  computer's move. It replaces the old one if they tie. A `hunt` that finds nothing says "unknown",
  and `proof` keeps the old one.
- The "longest" defense in a proof is the one that holds out longest against that plan.
- `undo` also takes back any announcement or proof that came after the move, even from a `hunt`, and
  keeps one that came before it. `new` forgets them.
- A verdict on a vault at move N looks from N to N+5 at every level, and names the soonest move by
  which either team can force a win.
- Where that finds nothing, the computer's announcement counts, with its team and its move. It covers
  the last move before it, every move played since, and every other vault that the player had since.
  No other hunt counts, nor an announcement that was taken back.
- A verdict is no announcement, and doesn't bind the computer after a retry.
- In `review`, a move that isn't known to win gets a count of the vaults that are, if there were any.
  Otherwise a losing move gets a count of the unknown vaults, if there were any. Moves that were taken
  back aren't listed.
- `review` waits until the game is over, whatever one word follows it. Reviewing 40 moves takes five
  seconds at most.
- `retry` works during the game too, and for either team when two people play. It's refused, in this
  order, if there's nothing to undo, if its word is no move's number, or if the move was the
  computer's. A move's number is read as an opening's is, so `03` and `+3` mean 3.
- A bare `retry`, or `review` or `retry` with several words, gets the general hint.
- A reply that offers `new` and `undo` at a game's end closes by offering `review`.
- Commands ignore case, blank lines are skipped, and a line may be any size.
- A refused move costs no turn.
- `--position` overrides `--opening`.
- `quit` or the end of the input exits with 0, a bad option with 2, and failed input or output with 1.
