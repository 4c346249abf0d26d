#!/bin/sh
# Runs the built program, $PROGRAM, in an empty folder.
set -eu
unset NO_COLOR

# A trip in color, from lines on standard input.
printf 'low bridge\ntoll booth\n' | "$PROGRAM" --seed 1 > out
grep -qF 'The roof is now a quiff.' out
grep -qF 'The parlor is now upstairs.' out
grep -qF "$(printf '\033[38;2;')" out

# Order matters: the two houses in the last frame differ.
"$PROGRAM" --plain --seed 1 bridge toll | tail -n 23 | head -n 20 > one
"$PROGRAM" --plain --seed 1 toll bridge | tail -n 23 | head -n 20 > other
if cmp -s one other; then echo "the order made no difference"; exit 1; fi

code=0
"$PROGRAM" moat > out 2> err || code=$?
test "$code" = 2
grep -qF "there's no hazard called moat" err

# A thousand hazards wear the house down to its bedroom and door, and all of the clay still adds up.
awk 'BEGIN { for (n = 0; n < 1000; n++) print "any" }' | "$PROGRAM" --plain --seed 2 > out
grep -qF "There isn't a mark on him." out
awk '/lumps of clay/ { total = $6 + $10 } END { exit total != 316 }' out

# So does a thousand with hail as every other one, which leaves nine heaps in the mirror.
{
  echo bridge toll stop hay pothole roundabout goose thumb
  awk 'BEGIN { for (n = 0; n < 496; n++) print "hail any" }'
} | "$PROGRAM" --plain --seed 2 > out
grep -qF "There isn't a mark on him." out
grep -qE '^ *bridge +toll +stop +hay +pothole +roundabout +goose +thumb +hail$' out
awk '/lumps of clay/ { total = $6 + $10 } END { exit total != 316 }' out

# The longest search, on the slowest hazards, finds orders on both sides of the one that's given.
timeout 60 "$PROGRAM" --plain --survey bridge toll stop pothole roundabout thumb \
  versus mildest versus wildest > out
awk '/Places that differ/ { places[++n] = $4 }
  END { exit !(n == 3 && places[2] < places[1] && places[1] < places[3]) }' out

# Two hundred trucks meet the same hazards, and each delivers the same house.
awk 'BEGIN { for (n = 0; n < 199; n++) print "auto versus" }' | "$PROGRAM" --survey --seed 2 > out
test "$(grep -c ', 0 from house 1\.$' out)" = 199
test "$(grep -oF -e '-.-' out | wc -l)" -eq 200
