#!/bin/sh
# Runs the built program, $PROGRAM.
set -eu

"$PROGRAM" < /dev/null > out
grep -q '1 over 5 to 9' out
