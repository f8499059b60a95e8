// Checks in the SVG where the usual journeys join each other.
import ./drawings { Drawing }
import ./models { PlainJoin }
import ./picture
import ./plan
import ./room_models
import ./samples
import ./sketches { Sketch }
import ./study { Study }
import ./traces

fn expect_joins(drawing: Drawing, joins: [PlainJoin?]) {
  expect traces.legend_endings(drawing)
    == joins.map(join => join.map(found => ", joins {found.number}") else "")
  for trace in traces.of(drawing) {
    expect trace.host == joins[trace.number - 1]?.number
    if joins[trace.number - 1] is some(join) {
      expect trace.pieces.last()?.sweep.right == drawing.columns[join.at].left
    }
  }
}

test "a usual journey ends where it first enters a lane with a lower one, and says so" (seed: u64) {
  for sketch in samples.batch_with_usual(seed) {
    expect_joins(drawings.of(sketch), models.joins(sketch, samples.road_of(sketch)))
  }
}

// This looks at the picture alone.
test "however many usual journeys there are, a lane carries one line into a section" (seed: u64) {
  for sketch in samples.batch(seed) {
    drawing = drawings.of(Sketch { ..sketch, errands: [] })
    sweeps = drawing.all("path", "journey").flat_map(path => path.sweeps())
    for at, column in drawing.columns {
      for lane in drawing.lanes(at).map(band => band.rect()) {
        expect sweeps.count(
          sweep => sweep.left == lane.left and lane.top < sweep.start < lane.bottom
        ) <= 1
      }

      leaving =
        sweeps.filter(sweep => sweep.left == column.right).map(sweep => sweep.start).sorted()
      for i in 1..leaving.size { expect leaving[i - 1] + 3 <= leaving[i] }
    }
  }
}

test "with room, a journey joins one with the same way, and passes just its own changes" (
  seed: u64,
) {
  for room in 1..=8 {
    var sketch = samples.cramped_sketch(seed +% u64(room))
    if room == 4 {
      sketch.errands = samples.possible_errands(sketch).first_items(9)
    }

    drawing = drawings.of(sketch, room: room)
    road = samples.road_of(sketch)
    expect_joins(drawing, room_models.joins(sketch, road, room))

    all = traces.of(drawing)
    var remaining = all.map(trace => traces.followed(all, trace))
    for index, errand in sketch.journeys() {
      trip = models.trip_of(sketch, errand)
      legs = room_models.shown_way(road, trip, room) else continue
      trace = remaining.remove(0)
      expect trace.number == index + 1
      traces.expect_ends(sketch, drawing, errand, trace)
      for at in 0..sketch.sections.size {
        leg = legs.get(at - trip.first)
        expect traces.leg_in(drawing, trace, at) == leg
        expect traces.diamonds_in(drawing, trace, at)
          == (leg.map(one => models.lines_crossed([one])) else 0)
      }
    }

    expect remaining.is_empty()
  }
}

test "a journey can join one that joins another, and each keeps its whole count" {
  drawing = drawings.of_plan("""
    section "A" 900m a : b : c
    feed a b c
    entrance right "Mill" to x
    section "B" 700m a : b : c : x
    feed a b c
    section "C" 800m a : b : c
    feed a b
    section "D" 500m a : b
    feed a b
    section "E" 500m a : b
    """)
  expect traces.dots(drawing).map(dot => dot.number("cx"))
    == [drawing.columns[3].left, drawing.columns[2].left]
  expect drawing.all("tspan", "heading").map(count => count.text + count.after)
    == ["no lane changes", "no lane changes", "1 lane change, joins 2", "2 lane changes, joins 3"]
  expect drawing.all("polygon", "mark change").size == 2 + 1  // The key has one too.
}

test "two usual journeys that enter in one lane keep their own lines until their ways agree" {
  drawing = drawings.of_plan(
    """
      section "A" 900m a : b
      feed a b
      entrance right "Mill" to b
      section "B" 120m a : b
      feed a b
      section "C" 500m a | b
      feed a b
      section "D" 800m a : m : b
      feed a
      section "E" 300m a
      """,
    room: 200,
  )
  [_, second, third] = traces.of(drawing) else panic("there are three journeys")
  expect List.filled_by(5, at => traces.diamonds_in(drawing, second, at)) == [0, 1, 0, 0, 0]
  expect List.filled_by(5, at => traces.diamonds_in(drawing, third, at)) == [0, 0, 0, 2, 0]
  expect traces.legend_endings(drawing) == ["", ", joins 1", ", joins 1"]
  expect traces.dots(drawing).map(dot => dot.number("cx"))
    == [drawing.columns[2].left, drawing.columns[4].left]
}

// Returns a road of three lanes. Each entrance adds a fourth, which leaves at the next exit.
fn ordinary_road(entrances: Int) -> Text {
  var text = "section \"S0\" 900m a : b : c\n"
  for n in 1..=entrances {
    text.add("""
      feed a b c
      entrance right "On {n}" to x
      section "W{n}" 700m a : b : c : x
      feed a b c
      exit right "Off {n}" from x
      section "S{n}" 400m a : b : c

      """)
  }

  text
}

test "three arrowheads reach the end of a road of three lanes and twelve entrances" {
  drawing = drawings.of_plan(ordinary_road(12))
  expect drawing.all("polygon", "mark").size == 3
  expect traces.of(drawing)[3..].map(trace => trace.host else 0) == List.filled(12, 3)
  expect traces.legend_endings(drawing)[3..] == List<Text>.filled(12, ", joins 3")
}

test "a road that's twice as long makes a picture that's about twice as large" {
  [short, long] = [50, 100].map(n => picture.draw(Study(plan.parse(ordinary_road(n)), 600)).size)
    else panic("there are two roads")
  expect long * 10 < short * 21
}
