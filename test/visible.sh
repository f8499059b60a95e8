#!/bin/sh
# Has Chromium paint a picture with and without each line, mark and highlight. Taking one away has
# to make a clear difference, so this notices one that's too thin, too faint or covered up.
set -e

. "$(dirname "$0")/browser.sh"

{
  "$PROGRAM" - <<'END'
section "Quay" 900m a : b
feed a b
entrance right "Mill Road" to c
section "Weir" 400m a | b : c
feed a b
exit right "Port" from c
section "Moor" 700m a : b
journey from "Mill Road" to end
END

  # This one has tapers, every surface, and a journey in every colour.
  "$PROGRAM" - <<'END'
section "A" 300m a | b : c : d : e : f : g | bus
feed a b c d e f g
entrance right "In" to x
section "B" 300m a | b : c : d : e : f : g : x
feed a b c d e f g
exit right "Out" from x
section "C" 300m a | b : c : d : e : f : g
feed a b c d e
entrance left "Late" to a bridge
section "D" 300m a : b : c : d : e
END

  # This one has a journey that's too tight, and warning marks.
  "$PROGRAM" - --room 300 <<'END' | sed 's/^<svg /<svg class="room" /'
section "Quay" 900m a : b
feed a b
entrance right "Mill Road" to c
section "Weir" 200m a | b : c
feed a b
exit right "Port" from c
section "Moor" 700m a : b
journey from "Mill Road" to end
journey from start lane a to end
END
} > pictures

check_in_browser pictures 3 <<'END'
// Counts the pixels in which red, green or blue differs by at least `contrast`, out of 255.
function differences(one, other, contrast) {
  let count = 0
  for (let at = 0; at < one.length; at += 4) {
    const differs = channel => Math.abs(one[at + channel] - other[at + channel]) >= contrast
    if (differs(0) || differs(1) || differs(2)) count++
  }
  return count
}

// Each kind of finding has a least contrast, and a least number of pixels that have to show it. A
// weave's highlight lies behind the road, so it only shows above and below that.
const findings = [
  ['.solid', 80, line => 2 * line.getTotalLength()],
  ['.dashed', 80, line => line.getTotalLength() / 4],
  ['.journey', 80, line => 1.5 * line.getTotalLength()],
  ['.weave', 25, area => area.getBBox().width * Math.min(40, area.getBBox().height - 1)],
  ['.bracket', 80, line => line.getTotalLength()],
  ['.mark', 80, () => 20],
]

const roomFindings = [
  ['.tight', 80, line => 1.5 * line.getTotalLength()],
  ['.caution', 80, () => 150],
  ['.exclamation', 80, () => 15],
]

// Journeys that join at the same place have their dots on top of each other.
const areOneDot = (a, b) => a.matches('.join') && b.matches('.join')
  && ['cx', 'cy'].every(name => a.getAttribute(name) == b.getAttribute(name))

const snapshots = pictures.map(svg => {
  const expected = svg.matches('.room') ? [...findings, ...roomFindings] : findings
  const trials = expected.flatMap(([selector, contrast, least]) => {
    const elements = [...svg.querySelectorAll(selector)]
    if (elements.length == 0) faults.push(`a picture has no ${selector}`)
    return elements.map(element => {
      const name = element.outerHTML.slice(1, 100), needed = Math.max(1, least(element))
      const taken = elements.filter(other => other == element || areOneDot(other, element))
      for (const each of taken) each.style.display = 'none'
      const without = snapshot(svg)
      for (const each of taken) each.style.display = ''
      return { name, needed, contrast, without }
    })
  })

  // A journey that's too tight has to differ from a plain line of the same colour.
  for (const line of svg.querySelectorAll('.journey.tight')) {
    line.classList.remove('tight')
    const without = snapshot(svg)
    line.classList.add('tight')
    trials.push({ name: 'the dots', needed: line.getTotalLength() / 2, contrast: 80, without })
  }

  return { image: snapshot(svg), trials }
})

checkOnLoad(() => {
  for (const { image, trials } of snapshots) {
    const whole = pixels(image)
    for (const { name, needed, contrast, without } of trials) {
      const shown = differences(whole, pixels(without), contrast)
      if (shown < needed) faults.push(`${name}: shows in ${shown} pixels, and needs ${needed}`)
    }
  }
})
END
