// Checks in the SVG that a journey can be followed under a bridge. test/bridges.sh has the pixels.
import ./drawings { Drawing }
import ./samples
import ./traces { Piece }

test "a journey shows through a bridge that covers all of its feed" {
  drawing = drawings.of_plan("""
    section "A" 500m a | b
    feed a b bridge
    feed a to b
    section "B" 500m a | b
    journey from start lane a to end lane b
    """)
  [line] = drawing.all("path", "journey") else panic("there's one journey")
  [faint] = drawing.all("path", "faint") else panic("it should show through")
  expect faint.get("stroke") == line.get("stroke")
  expect faint.sweeps() == line.sweeps().filter(sweep => sweep.spans(drawing.joint(0)))
  expect drawing.bands.all(band => band.order < faint.order)
  expect drawing.lines.all(marking => marking.order < faint.order)
}

fn look_alike(one: Piece, other: Piece) -> Bool {
  one.sweep == other.sweep and one.colour == other.colour and one.is_dotted == other.is_dotted
}

// Says whether pavement or a line is painted after a piece, anywhere along its length.
fn is_painted_over(drawing: Drawing, piece: Piece) -> Bool {
  painted = drawing.bands.map(band => (band.top, band.order))
    + drawing.lines.map(line => (line.sweep, line.order))
  painted.any(((sweep, order)) => {
    order > piece.order and sweep.left < piece.sweep.right and piece.sweep.left < sweep.right
  })
}

// This looks at the picture alone.
test "whatever could be painted over a journey, one faint copy of its line lies on top" (
  seed: u64,
) {
  all = samples.batch(seed).map(sketch => drawings.of(sketch)) + [
    drawings.of(samples.random_corridor(seed)),
    drawings.of(samples.cramped_sketch(seed), room: 1 + Int(seed % 8)),
  ]
  for drawing in all {
    var faint = traces.pieces_of(drawing, "faint")
    expect faint.all(piece => not is_painted_over(drawing, piece))
    for piece in traces.pieces_of(drawing, "journey")
        .filter(each => is_painted_over(drawing, each)) {
      at = faint.find_where(each => look_alike(each, piece)) else panic("a journey is hidden")
      _ = faint.remove(at)
    }

    expect faint.is_empty()
  }
}
