#!/bin/sh
# Runs a highway of 2,000 sections of 8 lanes through the built program. An entrance and an exit
# take turns on the right, so there are 1,000 entrances, each with a journey, and 999 weaves.
set -e

awk 'BEGIN {
  for (at = 0; at < 2000; at++) {
    printf "section \"S%d\" 400m a : b : c : d : e : f : g : h\n", at
    if (at == 1999) break
    print "feed a b c d e f g h"
    if (at % 2 == 0) printf "entrance right \"E%d\" to h\n", at
    else printf "exit right \"X%d\" from h\n", at
  }
}' > plan

"$PROGRAM" plan --report > report
[ "$(grep -c ': through lane$' report)" = 16000 ]
[ "$(grep -c ': no lane changes$' report)" = 1008 ]
[ "$(grep -c ': 400 m weave$' report)" = 999 ]

"$PROGRAM" plan -o picture.svg
[ "$(grep -c "class='journey'" picture.svg)" = 1008 ]
[ "$(grep -c ', joins 8<' picture.svg)" = 1000 ]
[ "$(wc -c < picture.svg)" -lt 20000000 ]
[ "$(grep -c 'class="weave"' picture.svg)" = 999 ]
[ "$(tail -n 1 picture.svg)" = '</svg>' ]
