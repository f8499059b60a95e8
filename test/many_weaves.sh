#!/bin/sh
# Runs a highway of 2,000 sections through the built program. Its ramps come in pairs, one on each
# side, and its solid line has nine gaps. Traffic from any of the 100 pairs before a gap must cross
# there for any of the 100 after it, which makes 180,000 weaves. Another 1,998 are between ramps
# that are one section apart.
set -e

awk 'BEGIN {
  for (at = 0; at < 2000; at++) {
    printf "section \"S%d\" 400m a : b %s c : d\n", at, at % 200 == 199 ? ":" : "|"
    if (at == 1999) break
    print "feed a b c d"
    if (at % 2 == 0) printf "entrance left \"L%d\" to a\nentrance right \"R%d\" to d\n", at, at
    else printf "exit left \"L%d\" from a\nexit right \"R%d\" from d\n", at, at
  }
}' > gaps

timeout 20 "$PROGRAM" gaps --report > report
grep -qx '  R0 → R397: 400 m weave' report
[ "$(grep -c 'weave$' report)" = 181998 ]
timeout 30 "$PROGRAM" gaps -o picture.svg
[ "$(grep -c 'class="weave"' picture.svg)" = 181998 ]
