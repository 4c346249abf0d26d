#!/bin/sh
# Runs the built program, $PROGRAM, in an empty folder.
set -eu
unset NO_COLOR

# A trip in color, from lines on standard input.
printf 'low bridge\ntoll booth\n' | "$PROGRAM" --seed 1 > out
grep -qF 'The roof is now a quiff.' out
grep -qF 'The parlor is now upstairs.' out
grep -qF "$(printf '\033[38;2;')" out

# Order matters: the two houses in the last frame differ.
"$PROGRAM" --plain --seed 1 bridge toll | tail -n 23 | head -n 20 > one
"$PROGRAM" --plain --seed 1 toll bridge | tail -n 23 | head -n 20 > other
if cmp -s one other; then echo "the order made no difference"; exit 1; fi

code=0
"$PROGRAM" moat > out 2> err || code=$?
test "$code" = 2
grep -qF "there's no hazard called moat" err

# A thousand hazards wear the house down to its bedroom and door, and all of the clay still adds up.
awk 'BEGIN { for (n = 0; n < 1000; n++) print "any" }' | "$PROGRAM" --plain --seed 2 > out
grep -qF "There isn't a mark on him." out
awk '/lumps of clay/ { total = $6 + $10 } END { exit total != 316 }' out
