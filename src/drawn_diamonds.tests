// Checks in the SVG that each diamond is on a dashed line, and on its own journey's alone.
import random
import ./drawings { Drawing }
import ./samples
import ./sketches { Errand, Sketch, Stretch }
import ./traces

test "with five journeys in a lane, a diamond is on the dashed line and not on another journey" {
  drawing = drawings.of_plan("""
    section "A" 500m a : b
    feed a b
    entrance right "On 1" to b
    section "B" 900m a : b
    feed a b
    entrance right "On 2" to b
    section "C" 900m a : b
    feed a b
    exit right "Off" from b
    section "D" 500m a : b
    journey from start lane b to end
    journey from "On 1" to end
    journey from "On 2" to end
    journey from start lane b to "Off"
    journey from start lane a to "Off"
    """)
  all = traces.of(drawing)
  [(_, y)] = traces.marks(drawing, "mark change", all[4].colour) else panic("it changes lanes once")
  expect all[0].pieces.all(piece => piece.sweep.start != y)
  expect y == drawing.lanes(2)[0].bottom.start
}

// This looks at the picture alone. A diamond reaches 8 pixels from its centre.
fn expect_diamonds_on_their_own_lines(drawing: Drawing) {
  pieces = traces.pieces_of(drawing, "journey")
  for colour in Set.of(pieces.map(piece => piece.colour)) {
    for (x, y) in traces.marks(drawing, "mark change", colour) {
      expect drawing.lines.any(line => line.class == "dashed" and line.sweep.passes(x, y, 0.0))
      near = pieces.filter(piece => piece.sweep.passes(x, y, 8.0))
      expect near.map(piece => (piece.colour, piece.sweep.passes(x, y, 0.6))) == [(colour, true)]
    }
  }
}

test "a diamond is where its journey crosses a dashed line, and no other passes its centre" (
  seed: u64,
) {
  for sketch in samples.batch_with_usual(seed) {
    expect_diamonds_on_their_own_lines(drawings.of(sketch))
  }

  expect_diamonds_on_their_own_lines(
    drawings.of(samples.cramped_sketch(seed), room: 1 + Int(seed % 8))
  )
}

test "diamonds keep to their own lines when up to 40 journeys cross in either direction" (
  seed: u64,
) {
  var rng = random.new(seed)
  section = Stretch { name: "S", length: 1, lanes: ["a", "b", "c", "d"], markings: [":", ":", ":"] }
  errands = List.filled_by(1 + rng.below(40), _ => {
    Errand { from: :lane(section.lanes[rng.below(4)]), to: :lane(section.lanes[rng.below(4)]) }
  })

  drawing = drawings.of(Sketch { sections: [section], joints: [], errands })
  expect_diamonds_on_their_own_lines(drawing)
  expect traces.of(drawing).size == errands.size
}
