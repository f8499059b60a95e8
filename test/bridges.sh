#!/bin/sh
# Has Chromium paint journeys that pass under bridges, and follows each one pixel by pixel.
set -e

. "$(dirname "$0")/browser.sh"

# Draws the road on standard input with the journey $1 in each of the eight colours.
draw() {
  journey=$1
  shift
  { cat; for _ in 1 2 3 4 5 6 7 8; do echo "journey $journey"; done; } | "$PROGRAM" - "$@"
}

{
  draw 'from start lane a to end lane b' <<'END'
section "A" 500m a | b
feed a b bridge
feed a to b
section "B" 500m a | b
END

  # Here it passes under two levels and their parapets, and then rides a bridge under a higher one.
  draw 'from start lane a to end lane a' <<'END'
section "A" 100m a | b | c
feed a to c
feed b bridge
feed c to a bridge 2
section "B" 100m a | b | c
feed c to a bridge
exit right "Out" from a bridge 3
section "C" 100m a | b | c
END

  # This one is too tight.
  draw 'from start lane a to end lane c' --room 900 <<'END'
section "A" 500m a | b
feed a b bridge
feed a to b
section "B" 100m a | b : c
END
} > pictures

check_in_browser pictures 3 <<'END'
// Paints the road with only the lines of one colour on it.
function snapshotInColour(svg, colour) {
  const copy = svg.cloneNode(true)
  for (const each of copy.querySelectorAll(`path[stroke]:not([stroke='${colour}']), .mark, text`)) {
    each.remove()
  }
  return snapshot(copy)
}

// Returns a function that gives the red, green and blue at a point.
function painted(image) {
  const all = pixels(image)
  return ({ x, y }) => {
    const at = 4 * (Math.floor(y) * image.width + Math.floor(x))
    return [...all.slice(at, at + 3)]
  }
}

const contrast = (one, other) => Math.max(...one.map((value, i) => Math.abs(value - other[i])))
const pure = colour => colour.match(/\w\w/g).map(digits => parseInt(digits, 16))

// Returns points along a line, and how far each is from the start of its curve.
function* points(line) {
  const curve = line.cloneNode()
  for (const d of line.getAttribute('d').split(/(?=M)/)) {
    curve.setAttribute('d', d)
    for (let along = 0; along < curve.getTotalLength(); along++) {
      yield { point: curve.getPointAtLength(along), along, rest: curve.getTotalLength() - along }
    }
  }
}

const trials = pictures.flatMap(svg => {
  const bare = snapshotInColour(svg, 'none')
  return [...svg.querySelectorAll('.journey')].map(line => ({
    line,
    bare,
    image: snapshotInColour(svg, line.getAttribute('stroke')),
    decks: [...svg.querySelectorAll('.level path[d$=Z]')]
      .filter(deck => line.compareDocumentPosition(deck) & Node.DOCUMENT_POSITION_FOLLOWING),
  }))
})

checkOnLoad(() => {
  let covered = 0
  for (const { line, bare, image, decks } of trials) {
    const colour = line.getAttribute('stroke'), shown = painted(image), without = painted(bare)
    for (const { point, along, rest } of points(line)) {
      const check = (holds, fault) => holds || faults.push(`${colour} ${fault} at ${point.x}, ${point.y}`)
      const seen = contrast(shown(point), without(point))

      // A dot comes every 8.1 pixels, and the next curve starts with one.
      if (line.matches('.tight')) {
        const phase = along % 8.1
        if (3.7 < phase && phase < 4.5 && rest > 4) check(seen < 25, 'has no gap')
        if (phase > 0.6) continue
      }

      // Under a bridge, it has from a third to two thirds of the contrast that it would have on top.
      const share = seen / contrast(pure(colour), without(point))
      check(seen >= 25, "can't be seen")
      if (along > 3 && rest > 3 && decks.some(deck => deck.isPointInFill(point))) {
        covered++
        check(1 / 3 < share && share < 2 / 3, `has ${share} of its strength`)
      } else if (decks.length == 0) {
        check(share > 0.8, 'is faint on top')
      }
    }
  }

  if (covered < 2000) faults.push(`only ${covered} points are under a bridge`)
})
END
