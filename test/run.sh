#!/bin/sh
# Plays the built program, $PROGRAM, through a pipe.
set -eu

echo '1 4' | "$PROGRAM" --position '1 2 / 4 7' > out
grep -qx 'Green wins, since Red is down to one frog!' out

# Neither bytes that aren't text nor a huge line gets in the way of the next move.
{ printf '\377\376\n'; head -c 5000000 /dev/zero | tr '\0' '7'; printf '\n1 5\n'; } | "$PROGRAM" > out
grep -qx '1. Green: 1 over 5 to 9' out

# The largest search can't settle an opening, and says so.
for opening in 1 2 3 4 5 6 7 8; do
  echo hunt | "$PROGRAM" --opening "$opening" > out
  grep -q '^The hunt for a forced win: unknown (stopped after 2,000,0.. positions)' out
done

# The bullfrog hunts that far too.
"$PROGRAM" --computer green --level bullfrog < /dev/null > out
grep -q "^Green's hunt for a forced win: unknown (stopped after 2,000,0.. positions)" out

# It then looks six moves ahead. Every other depth from one to seven picks another vault here.
grep -qx '1. Green: 8 over 1 to 13, +1 lap' out

# Input that can't be read exits with 1.
status=0
"$PROGRAM" < . > out 2> err || status=$?
test "$status" -eq 1
grep -q '^leapfrog: ' err
