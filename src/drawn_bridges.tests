// Checks in the SVG that a journey can be followed under a bridge. test/bridges.sh has the pixels.
import ./drawings

test "a journey shows through a bridge that covers all of its feed" {
  drawing = drawings.of_plan("""
    section "A" 500m a | b
    feed a b bridge
    feed a to b
    section "B" 500m a | b
    journey from start lane a to end lane b
    """)
  [line] = drawing.all("path", "journey") else panic("there's one journey")
  [faint] = drawing.all("path", "faint") else panic("it should show through")
  expect faint.get("stroke") == line.get("stroke")
  expect faint.sweeps() == line.sweeps().filter(sweep => sweep.spans(drawing.joint(0)))
  expect drawing.bands.all(band => band.order < faint.order)
  expect drawing.lines.all(marking => marking.order < faint.order)
}
