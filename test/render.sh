#!/bin/sh
# Has Chromium lay out the pictures, and measures their text, which the other tests can't see.
set -e

. "$(dirname "$0")/browser.sh"
fc-match Helvetica | grep -qE 'Helvetica|Arial|Liberation|Nimbus' \
  || skip 'it needs a font with the widths of Helvetica'

# Draws two roads with names made of $1. One has a weave, and the other is shorter than its title.
draw() {
  "$PROGRAM" - <<END
title "$1"
section "$1" 1m $1 : b
feed $1 b
entrance right "$1" to c
section "$1" 1m $1 : b : c
feed $1 b
exit right "$1" from c
section "$1" 1m $1 : b
journey from "$1" to "$1"
journey from start lane $1 to "$1"
END
  "$PROGRAM" - <<END
title "$1$1$1"
section "A" 1m a : $1
feed a $1
section "B" 1m a : $1
feed a
section "C" 1m a
END
}

# Draws a road on which a journey and a movement are too tight, with the longest of distances.
draw_with_room() {
  "$PROGRAM" - --room 1000000000 <<END
section "A" 1000000000m a
feed a
entrance right "$1" to c
section "B" 1m a : b : c
feed a
exit left "$1" from a
entrance left "$1$1" to a bridge
section "C" 1m a | b
feed a
exit right "$1$1" from b
section "D" 1m a
END
}

# Prints a long name for each character that a lane can have from ASCII, and from the Latin-1, Greek
# and Cyrillic alphabets.
long_names() {
  LC_ALL=C awk '
    function name(letter, i) { for (i = 0; i < 40; i++) printf "%s", letter; print "" }
    function names(first, last, code) {
      for (code = first; code <= last; code++) name(sprintf("%c%c", 192 + code / 64, 128 + code % 64))
    }
    BEGIN {
      for (code = 36; code < 127; code++) if (code != 58 && code != 124) name(sprintf("%c", code))
      names(192, 255); names(945, 969); names(1024, 1119)
    }'
}

{
  long_names | while read -r name; do draw "$name"; done
  for name in i WWWWWWWWWWWWWWWWWWWWWWWWWWWWWWWWWWWWWWWW עכו; do draw_with_room "$name"; done

  # Hebrew, Arabic, Syriac, Thaana, N'Ko, and the presentation forms of the first two.
  for name in עכו عمان ܐܪܡ މލ ߒߞߏ שׁשׂ ﻣﺼﺮ; do draw "$name"; done
} > pictures

check_in_browser pictures 565 <<'END'
const inside = (a, b) =>
  b.x <= a.x && a.x + a.width <= b.x + b.width && b.y <= a.y && a.y + a.height <= b.y + b.height
const overlap = (a, b) =>
  a.x < b.x + b.width && b.x < a.x + a.width && a.y < b.y + b.height && b.y < a.y + a.height

// A word in another script runs in its own direction, but the text around it goes on to the right.
function isInOrder(text) {
  const parts = [...text.textContent.matchAll(/(?:(?![ -~])[\p{L}\p{M}])+|[!-~·→]/gu)]
  const places = parts.map(part => text.getExtentOfChar(part.index).x)
  return places.every((x, i) => i == 0 || places[i - 1] <= x)
}

function checkText(svg) {
  const all = selector => [...svg.querySelectorAll(selector)]
  const check = (text, holds, fault) => holds || faults.push(`${text.textContent}: ${fault}`)

  for (const text of all('text')) {
    check(text, inside(text.getBBox(), svg.viewBox.baseVal), 'runs off the page')
    check(text, isInOrder(text), 'is out of order')
    const others = all('text, .change, .caution').filter(other => other != text)
    check(text, !others.some(other => overlap(text.getBBox(), other.getBBox())), 'is overlapped')
  }

  for (const text of all('.entrance text, .exit text')) {
    const sign = text.previousElementSibling
    check(text, inside(text.getBBox(), sign.getBBox()), 'runs off its sign')
  }

  for (const text of all('text.heading.middle, text.note.middle, text.lane')) {
    const fits = all('.column').some(column => inside(text.getBBox(), column.getBBox()))
    check(text, fits, 'runs out of its section')
  }
}

checkOnLoad(() => pictures.forEach(checkText))
END
