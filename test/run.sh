#!/bin/sh
# Plays the built program, $PROGRAM, through a pipe.
set -eu

echo '1 4' | "$PROGRAM" --position '1 2 / 4 7' > out
grep -qx 'Green wins, since Red is down to one frog!' out

# Neither bytes that aren't text nor a huge line gets in the way of the next move.
{ printf '\377\376\n'; head -c 5000000 /dev/zero | tr '\0' '7'; printf '\n1 5\n'; } | "$PROGRAM" > out
grep -qx '1. Green: 1 over 5 to 9' out

# The largest search can't settle an opening, and says so.
for opening in 1 2 3 4 5 6 7 8; do
  echo hunt | "$PROGRAM" --opening "$opening" > out
  grep -q '^The hunt for a forced win: unknown (stopped after 2,000,0.. positions)' out
done

# The bullfrog hunts that far too.
"$PROGRAM" --computer green --level bullfrog < /dev/null > out
grep -q "^Green's hunt for a forced win: unknown (stopped after 2,000,001 positions)" out

# It then looks six moves ahead. Every other depth from one to seven picks another vault here.
grep -qx '1. Green: 8 over 1 to 13, +1 lap' out

# A gentle bullfrog passes up a second capture too, though that one would win.
echo '16 11' | "$PROGRAM" --gentle --computer green --level bullfrog \
  --position '2+2 11+1 12+2 15+2 / 16+2 17+3 18+1' > out
grep -q '^1\. Green: .*, capture$' out
grep '^3\. Green: ' out | grep -qv 'capture$'

# A game of 40 moves is reviewed within five seconds. Both teams keep their frogs and many vaults
# open in this one, which was the slowest of those that were tried.
{
  echo '14 15,4 6,5 6,8 9,7 10,15 16,13 17,9 10,16 2,17 18,2 3,0 4,4 8,11 12'
  echo '3 7,18 7,6 11,15 16,12 13,10 11,16 17,13 14,11 12,15 18,7 8,8 9,9 12,17 18'
  echo '14 15,12 13,15 16,0 2,16 18,10 13,1 4,16 18,7 4,4 2,1 2,0 13'
  echo review
} | tr ',' '\n' > in
timeout 5 "$PROGRAM" --computer off --position '3 5 6 14 / 4 9 15 18' < in > out
test "$(grep -c '^[0-9]*\. .*)$' out)" -eq 40

# Input that can't be read exits with 1.
status=0
"$PROGRAM" < . > out 2> err || status=$?
test "$status" -eq 1
grep -q '^leapfrog: ' err

# So does output that can't be written, whether it's the game's or the help.
for arguments in '' --help -h; do
  status=0
  "$PROGRAM" $arguments < /dev/null > /dev/full 2> err || status=$?
  test "$status" -eq 1
  grep -q '^leapfrog: ' err
done
