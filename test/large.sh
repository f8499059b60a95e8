#!/bin/sh
# Runs a highway of 2,000 sections of 8 lanes through the built program. An entrance and an exit
# take turns on the right, so there are 1,000 entrances, each with a journey, and 999 weaves.
set -e

awk 'BEGIN {
  for (at = 0; at < 2000; at++) {
    printf "section \"S%d\" 400m a : b : c : d : e : f : g : h\n", at
    if (at == 1999) break
    print "feed a b c d e f g h"
    if (at % 2 == 0) printf "entrance right \"E%d\" to h\n", at
    else printf "exit right \"X%d\" from h\n", at
  }
}' > plan

"$PROGRAM" plan --report > report
[ "$(grep -c ': through lane$' report)" = 16000 ]
[ "$(grep -c ': no lane changes$' report)" = 1008 ]
[ "$(grep -c ': 400 m weave$' report)" = 999 ]

"$PROGRAM" plan -o picture.svg
[ "$(grep -c "class='journey'" picture.svg)" = 1008 ]
[ "$(grep -c ', joins 8<' picture.svg)" = 1000 ]
[ "$(wc -c < picture.svg)" -lt 20000000 ]
[ "$(grep -c 'class="weave"' picture.svg)" = 999 ]
[ "$(tail -n 1 picture.svg)" = '</svg>' ]

# The same road, where every lane but the first also forks to the left. No journey takes a fork, so
# those from the start never meet, and each entrance's still joins the one in lane h.
sed 's/^feed .*/feed a b b c c d d e e f f g g h h to a a b b c c d d e e f f g g h/' plan > forks
for room in '' '--room 200'; do
  "$PROGRAM" forks $room -o picture.svg
  [ "$(grep -c ', joins ' picture.svg)" = 1000 ]
  [ "$(grep -c ', joins 8<' picture.svg)" = 1000 ]
done

# With room, 500 sections have to take only seconds. Each has an entrance on the left and an exit on
# the right, so there are 125,000 movements, and all those between two ramps take three changes.
awk 'BEGIN {
  for (at = 0; at < 500; at++) {
    printf "section \"S%d\" 250m a : b : c : d\n", at
    if (at == 499) break
    print "feed a b c d"
    printf "entrance left \"E%d\" to a\nexit right \"X%d\" from d\n", at, at
  }
}' > plan

timeout 20 "$PROGRAM" plan --report --room 200 > report
[ "$(grep -c ': 3 lane changes, too tight (83 m at most)$' report)" = 498 ]
[ "$(grep -c ': 3 lane changes, too tight (166 m at most)$' report)" = 497 ]
[ "$(grep -c 'too tight' report)" = 995 ]

timeout 20 "$PROGRAM" plan --room 200 -o picture.svg
[ "$(grep -c 'too tight' picture.svg)" = 995 ]
[ "$(grep -c 'class="caution"' picture.svg)" = 997 ]  # The key has one too.

# Every movement between two ramps is too tight for the most room that can be asked for.
timeout 60 "$PROGRAM" plan --report --room 1000000000 > report
[ "$(grep -c 'too tight' report)" = 124251 ]
grep -qx '  E0 → X498: 3 lane changes, too tight (41500 m at most)' report
