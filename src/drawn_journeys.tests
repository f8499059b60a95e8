// Checks the course of each journey's line in the SVG.
import ./drawings { Sweep }
import ./models
import ./samples
import ./sketches { Errand, Sketch, Stretch }
import ./traces

test "each journey that has a way can be followed along the best one, between its ends" (
  seed: u64,
) {
  for sketch in samples.batch_with_usual(seed) {
    drawing = drawings.of(sketch)
    road = samples.road_of(sketch)
    all = traces.of(drawing)
    var remaining = all.map(trace => traces.followed(all, trace))
    for index, errand in sketch.journeys() {
      trip = models.trip_of(sketch, errand)
      legs = models.chosen_way(road, trip) else continue
      trace = remaining.remove(0)
      expect trace.number == index + 1
      traces.expect_ends(sketch, drawing, errand, trace)
      for at in 0..sketch.sections.size {
        expect traces.leg_in(drawing, trace, at) == legs.get(at - trip.first)
      }
    }

    expect remaining.is_empty()
  }
}

// If the two have different spans, the line is a straight one.
fn touches(piece: Sweep, line: Sweep) -> Bool {
  piece.left < line.right
    and line.left < piece.right
    and (piece.start - line.start) * (piece.end - line.end) <= 0
}

// This looks at the picture alone, and not at the plan or the way that was found.
test "a journey keeps to the pavement, and only crosses dashed lines, at a diamond" (seed: u64) {
  plain = samples.batch_with_usual(seed).map(sketch => drawings.of(sketch))
  for drawing in plain + [drawings.of(samples.cramped_sketch(seed), room: 1 + Int(seed % 8))] {
    var diamonds = 0
    for trace in traces.of(drawing) {
      for piece in trace.pieces.filter(each => each.sweep.right > drawing.columns[0].left) {
        Sweep { left, right, start, end } = piece.sweep
        crossed = drawing.lines.filter(
          line => line.layer == piece.layer and touches(piece.sweep, line.sweep)
        )
        if crossed.is_empty() {
          expect drawing.bands.any(band => {
            band.layer == piece.layer
              and band.top.left <= left
              and right <= band.top.right
              and band.top.start < start < band.bottom.start
              and band.top.end < end < band.bottom.end
          })
        } else {
          expect crossed.map(line => line.class) == ["dashed"] and (start - end).abs() == 48
          expect drawing.columns.any(column => column.left < left and right < column.right)
          expect traces.diamonds_on(drawing, piece) == 1
          diamonds += 1
        }
      }
    }

    expect drawing.all("polygon", "mark change").size == diamonds + 1  // The key has one too.
  }
}

test "up to nine journeys never hide each other where they run side by side" (seed: u64) {
  for sketch in samples.batch(seed) {
    drawing = drawings.of(Sketch { ..sketch, errands: sketch.journeys().first_items(9) })
    sweeps = drawing.all("path", "journey").flat_map(path => path.sweeps())
    for column in drawing.columns {
      entering = sweeps.filter(sweep => sweep.left == column.left).map(sweep => sweep.start)
      leaving = sweeps.filter(sweep => sweep.right == column.right).map(sweep => sweep.end)
      for heights in [entering.sorted(), leaving.sorted()] {
        for i in 1..heights.size { expect heights[i - 1] + 3 <= heights[i] }
      }
    }
  }
}

test "a hundred journeys in one lane all stay inside it" {
  section = Stretch { name: "S", length: 1, lanes: ["a", "b", "c"], markings: ["|", "|"] }
  errands = List.filled(100, Errand { from: :lane("b"), to: :highway })
  drawing = drawings.of(Sketch { sections: [section], joints: [], errands })
  lane = drawing.lanes(0)[1].rect()
  sweeps = drawing.all("path", "journey").flat_map(path => path.sweeps())
  expect sweeps.size == 200
  expect sweeps.all(
    sweep => sweep.start == sweep.end and lane.top + 4 < sweep.end < lane.bottom - 4
  )
}
