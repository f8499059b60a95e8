// Checks in the SVG which branch of a fork a journey takes.
import ./drawings
import ./routing { Leg }
import ./samples
import ./sketches { Sketch }
import ./traces

test "a journey runs level past an express lane, which stays empty, with or without a bridge" {
  room: Int? = each(none, 200)
  fork =
    each("feed a a b to e a b", "feed a b to e b\nfeed a bridge", "feed a b\nfeed a to e bridge")
  drawing = drawings.of_plan(
    """
      section "Approach" 900m a : b
      {fork}
      section "Express" 2000m e || a : b
      feed e a b
      entrance right "Mill" to x
      section "Mill merge" 400m e || a : b : x
      feed e a b
      section "Beyond" 900m e || a : b
      """,
    room: room,
  )
  all = traces.of(drawing)
  height = all[0].pieces[0].sweep.start
  expect all[0].pieces.all(piece => piece.sweep.start == height and piece.sweep.end == height)
  expect traces.leg_in(drawing, all[0], 3) == Leg { enter: 1, leave: 1 }
  express = drawing.lanes(1)[0].rect()
  expect all.all(trace => trace.pieces.all(piece => piece.sweep.end > express.bottom))
  expect all.map(trace => trace.host else 0) == [0, 0, 2]
  expect traces.dots(drawing).map(dot => dot.number("cx")) == [drawing.columns[3].left]
}

test "where a lane forks into an exit's lanes, a journey takes the straight one, or else the left" {
  (second, connection, taken) = each(
    ("a", "from d d", 1),
    ("a", "from d d d bridge", 1),
    ("a : b", "from d d", 0),
    ("a : b : c", "from d d", 0),
    ("a : b", "from c d d", 1),
  )
  drawing = drawings.of_plan("""
    section "A" 500m a : b : c : d
    feed a
    exit right "Port" {connection}
    section "B" 500m {second}
    journey from start lane d to "Port"
    """)
  ramp = drawing.leading_out(0)[drawing.lanes(1).size..]
  last = traces.of(drawing)[0].pieces.last() else panic("a journey has a line")
  expect traces.holding(ramp, last.sweep.end) == taken
}

// Adds an exit that the first section's outer lane feeds four times, on a bridge of its own.
fn with_forking_exit(sketch: Sketch, side: Str) -> Sketch {
  var forked = copy sketch
  all = sketch.sections[0].lanes
  lanes = List.filled(4, all[if side == "left" { 0 } else { all.size - 1 }])
  forked.joints[0].push(sketches.ramp(:exit, side, "Fork", lanes, 9))
  forked
}

// This looks at the picture alone.
test "a journey never bends onto an exit that its lane also feeds straight on" (seed: u64) {
  for plain in samples.batch(seed).filter(each => not each.joints.is_empty()) {
    sketch = with_forking_exit(plain, if seed % 2 == 0 { "left" } else { "right" })
    errands = samples.possible_errands(sketch).filter(errand => errand.to is :ramp(_))
    drawing = drawings.of(Sketch { ..sketch, errands })
    for trace in traces.of(drawing) {
      ramp = traces.ramp_lanes(sketch, drawing, errands[trace.number - 1].to, :exit)
        else panic("it's an exit")
      taken = trace.pieces[trace.pieces.size - 2].sweep
      has_straight_branch = drawing.bands.any(band => {
        band.top.left == taken.left
          and band.top.start == band.top.end
          and band.bottom.start == band.bottom.end
          and band.top.start < taken.start < band.bottom.start
          and ramp.any(lane => lane.left == band.top.right and lane.top == band.top.end)
      })

      expect (taken.start == taken.end) == has_straight_branch
    }
  }
}
