# Reviews

## 2027-01-08, after `--gentle`

No wrong move, broken announcement, crash or slow reply was found. There's one very small bug, and
three things about `--gentle` for the owner to decide.

### What was tried
- 2,900 random sessions of the built program, with 8,700 finished games, against a separate model of
  the rules. They mixed every level, both teams, two people, `--gentle`, the openings and other
  positions with `hunt`, `proof`, `undo`, `retry`, `new` and `review`. Every board, move, result,
  lookahead choice and verdict agreed, and every announced win that was played out came in time.
- The 14 examples and the ticket's 7 cases, which all match.
- Bad positions and options, huge and signed numbers, odd spaces and control bytes, closed input and
  output, a full disk, and the program piped into itself.
- Reviews of 350 slow games. About 40 moves took 0.6 s at most, and games of up to 183 moves took
  1.3 s at most. No `hunt` or move by the computer took over 1.4 s.
- 75,000 positions with a win within four moves. The default level missed about 3% of the wins in
  three, as with `--computer green --position "6 10 15 16+2 / 1+3 2+2 5 12+1"`, and the tadpole
  missed some wins in two. The spec allows "unknown" there, but README.md suggested that only longer
  wins are missed. The largest search found every one that the default level missed or named late.

### Bugs
1. **`--help` exits with 101 if it can't be written.** This is very minor.
   - Input: `tmp/main --help > /dev/full`.
   - Right answer: exit with 1, which NOTES.md gives for failed output, and which a game does.
   - It printed "The program couldn't write its standard output." and exited with 101.

### For the owner to decide
NOTES.md names each of these, so they aren't counted as bugs.

1. **Should a review of a gentle game allow for the computer's being gentle?** Today it can tell a
   beginner that their winning move was a losing one. With `--gentle --opening 2`, type `8 0`,
   `18 11`, `11 9`, `7 5` and `review`. Green wins at move 7, and the review says:

       5. Green: 11 over 9 to 7, +2 laps  (loses by move 8)
          Vaults not known to lose: 3 of 13.
       6. Red: 4 over 5 to 6  (loses by move 7)
          Vaults known to win: 1 of 13.

   Red's one saving vault at move 6 is a capture, and it had captured at move 4. So move 5 wins
   against anything that this computer may play. The ticket does say that `review` judges as before,
   but nothing on the screen says that its verdicts suppose a computer that isn't gentle.
2. **Should a gentle computer and `hunt` look for a gentle plan before saying "unknown"?** This is
   the open question in NOTES.md. It comes up often, and it hides even the shortest wins.
   - With `--gentle --level tadpole`, type `8 7`, `1 6`, `11 18` and `hunt`. It says "unknown
     (stopped after 57 positions)", and `proof` has nothing to show. Yet whatever Green plays, Red
     wins at once by 6 over 3, which is no capture.
   - With `--gentle --opening 4`, type `15 8`, `0 10`, `4 1` and `1 17`. Red says "unknown (stopped
     after 2 positions)", and wins in the same reply.
   - In 105 of 226 games, a gentle bullfrog said "unknown" when it had a gentle win within seven
     moves. It can then lose: with `--gentle --level bullfrog --opening 2`, type `9 6`, `8 15`,
     `18 0`, `3 0`, `16 1`, `5 0` and `14 1`. It had such a win at move 4, and stopped after 7,603
     of its 2,000,000 positions.
3. **After a capture, may an announced plan choose the vault?** The ticket says, without exception,
   that it's the one that the lookahead rates best. With `--gentle --level tadpole --opening 7`, type
   `8 4`, `12 6`, `1 0` and `0 4`. Red captures at move 6, announces a win, and plays 18 over 8, where
   the lookahead's choice is 18 over 10. Keeping its word seems the better rule.

## 2027-01-08, a second look, at `proof` and the player's own wins

No new bug was found. There are three things about `proof` for the owner to decide. The code hasn't
changed since the review above, so its bug and its questions still stand.

### What was tried
- Every line of 377 announced plans, 135 of them gentle, at every level and for both teams. That's
  73,758 lines, each played out with `undo` and `retry` and checked by a separate model of the rules.
  The computer always played the very moves that `proof` showed. The counts of lines and defenses,
  the longest defense and the named move were all exact.
- 206 wins that `hunt` found for the player, played by asking `proof` at each turn, with the
  computer's real moves. All were won in time.
- 300 games after `new` or `new N`, whose replies all matched those of a fresh run.
- A pseudo-terminal, with an erased character, Ctrl-D within a line, stopping and resuming, a hangup,
  and signals during a hunt. Also non-blocking pipes, a slow reader, and CRLF sent a byte at a time.
- Repeated and misspelled options, and a game that the computer wins before the player has moved.
- Memory. It didn't grow over 15 full hunts (80 MB at the peak) or 3,000 undos. A line of 25 million
  words took 0.7 s and 550 MB, and a `proof` with five million defenses took 0.2 s.

### For the owner to decide
Each proof below is true, and starts where the last win was found, as README.md allows. So these
aren't counted as bugs. The counts are from games against the tadpole and the frog, by a player that
looks two moves ahead, and some of those games were the same.

1. **After "Can you?", should `proof` follow the move that the computer really played?** Today it
   shows the longest defense, and doesn't say that the game went another way. A player who copies its
   answer can turn a won game into a lost one. With `--opening 5`, type `15 11`, `7 11` and `15 2`:

       Red has found a forced win for Green. Can you?
       6. Red: 4 over 2 to 0, +2 laps

   Then `proof` shows a different move 6, which looks much the same:

       6. Red: 4 over 1 to 17, +1 lap  (longest of 20 defenses)
       7. Green: 1 over 12 to 4, +1 lap

   Type `1 12`, and "Red announces a forced win, by move 14 at the latest." `8 2` would have won by
   move 9, as `hunt` and then `proof` show. At a game's first "Can you?", the proof began with a move
   that wasn't played in 1,593 of 2,502 games. Its answer wasn't allowed on the real board in 595, and
   in 93 more the computer met it by announcing a win of its own.
2. **Should the computer's smaller search replace a quicker win that the player's `hunt` found?** With
   `--opening 6`, type `10 0`, `9 0`, `hunt` and `proof`. Green wins by move 11, starting with
   `0 18`. Type that and `proof`, and it now says "Green wins by move 15". The plan that the player was
   following is gone, though they kept to it, and another `hunt` still names move 11. The named move
   got later in 6 of the 206 games.
3. **Should a defense that's tried during the game start from the board as it stands?** With
   `--opening 2`, type `8 5`, `hunt`, `9 5` and `proof 1 14`. It answers "Green has no frog on 1.",
   though Green has one there now, and `moves` lists that vault. The proof is headed "Before move 3",
   so the player has to repeat their moves since then, as in `proof 9 5, 1 14`. Neither `help` nor
   README.md says to.
