// Follows each journey across the SVG, from its number to an arrowhead.
import random
import ./drawings { Drawing, Element, Rect, Sweep }
import ./models { PlainJoin }
import ./picture
import ./plan
import ./room_models
import ./routing { Leg }
import ./samples
import ./sketches { End, Errand, LinkKind, Sketch, Stretch }
import ./study { Study }

data Piece { sweep: Sweep, layer: Int, colour: Text, is_dotted: Bool }

// One journey's own line. If it ends at a dot, `host` is the number of the one that it runs into.
data Trace { number: Int, colour: Text, pieces: List<Piece>, host: Int? = none }

// The legend has marks too, but it's below the road.
fn is_on_road(drawing: Drawing, y: Int) -> Bool { y < drawing.columns[0].bottom }

// Every piece of a journey's line has to be reached from one number, with no gap on the way.
fn traces(drawing: Drawing) -> List<Trace> {
  paths = drawing.all("path", "journey") + drawing.all("path", "journey tight")
  var loose = paths.flat_map(path => {
    is_dotted = path.get("class") == "journey tight"
    path.sweeps()
      .map(sweep => Piece { sweep, layer: path.layer, colour: path.get("stroke"), is_dotted })
  })

  var found = List<Trace>()
  for i, badge in drawing.elements {
    if not badge.is_a("circle", "mark") or not is_on_road(drawing, badge.number("cy")) { continue }
    colour = badge.get("fill")
    var pieces = List<Piece>(), reached = (badge.number("cx"), badge.number("cy"))
    while loose.find_where(
      each => each.colour == colour and (each.sweep.left, each.sweep.start) == reached
    ) is some(next) {
      piece = loose.remove(next)
      expect piece.sweep.left < piece.sweep.right
      reached = (piece.sweep.right, piece.sweep.end)
      pieces.push(piece)
    }

    host = found.first_where(other => {
      other.pieces.any(piece => (piece.sweep.left, piece.sweep.start) == reached)
    })?.number

    if host is none {
      expect marks(drawing, "mark", colour).has((reached.0 - 2, reached.1))
    } else {
      expect dots(drawing).any(dot => {
        dot.get("fill") == colour and (dot.number("cx"), dot.number("cy")) == reached
      })
    }

    number = drawings.to_number(drawing.elements[i + 1].text)
    found.push(Trace { number, colour, pieces, host })
  }

  expect loose.is_empty()
  expect drawing.all("polygon", "mark").size == found.count(trace => trace.host is none)
  expect dots(drawing).size == found.count(trace => trace.host is not none)
  found
}

fn dots(drawing: Drawing) -> List<Element> {
  drawing.all("circle", "mark join").filter(dot => is_on_road(drawing, dot.number("cy")))
}

// Follows a journey along its own line, and then along those that it joins.
fn followed(all: [Trace], trace: Trace) -> Trace {
  host = all.first_where(each => each.number == trace.host) else return trace
  joined_at = trace.pieces[trace.pieces.size - 1].sweep.right
  rest = followed(all, host).pieces.filter(piece => piece.sweep.left >= joined_at)
  Trace { ..trace, pieces: trace.pieces + rest, host: none }
}

// Most random plans list their journeys, so this adds one that has the usual ones.
fn with_usual(batch: [Sketch]) -> List<Sketch> { batch + [Sketch { ..batch[0], errands: [] }] }

// Returns where each arrowhead or diamond of one colour is, by the middle of its upright line.
fn marks(drawing: Drawing, class: Str, colour: Str) -> List<(Int, Int)> {
  drawing.all("polygon", class).filter(each => each.get("fill") == colour).map(polygon => {
    corners = polygon.get("points").words().map(corner => {
      [x, y] = corner.split(',').map(word => drawings.to_number(word)) else panic("not a point")
      (x, y)
    })

    top = corners.min_by(corner => corner.1) else panic("a mark has corners")
    bottom = corners.max_by(corner => corner.1) else panic("a mark has corners")
    (top.0, (top.1 + bottom.1) / 2)
  })
}

// Counts the diamonds of a piece's colour that are centred on it, to the nearest pixel.
fn diamonds_on(drawing: Drawing, piece: Piece) -> Int {
  marks(drawing, "mark change", piece.colour).count(((x, y)) => piece.sweep.passes(x, y, 0.6))
}

fn holding(rects: [Rect], y: Int) -> Int {
  rects.find_where(rect => rect.top < y < rect.bottom) else panic("a journey is off the pavement")
}

// Returns the lanes by which a trace enters and leaves section `at`, if it drives through it.
fn leg_in(drawing: Drawing, trace: Trace, at: Int) -> Leg? {
  first = try trace.pieces.first_where(piece => piece.sweep.left == drawing.columns[at].left)
  last = try trace.pieces.first_where(piece => piece.sweep.right == drawing.columns[at].right)
  lanes = drawing.lanes(at).map(band => band.rect())
  Leg { enter: holding(lanes, first.sweep.start), leave: holding(lanes, last.sweep.end) }
}

// Returns the lanes of the ramp that `end` names, if it names one.
fn ramp_lanes(sketch: Sketch, drawing: Drawing, end: End, kind: LinkKind) -> List<Rect>? {
  :ramp(name) = end else return none
  section = sketch.locate(end, kind).0
  at = if kind is :entrance { section - 1 } else { section }
  link = sketch.links(at, kind).first_where(each => each.name == name) else panic("it's listed")
  if kind is :entrance {
    link.from.map(lane => drawing.leading_in(at)[sketches.index_in(sketch.leading_in(at), lane)])
  } else {
    link.to.map(lane => drawing.leading_out(at)[sketches.index_in(sketch.leading_out(at), lane)])
  }
}

fn is_inside(lanes: [Rect], x: Int, y: Int) -> Bool {
  lanes.any(lane => lane.left < x < lane.right and lane.top < y < lane.bottom)
}

fn expect_ends(sketch: Sketch, drawing: Drawing, errand: Errand, trace: Trace) {
  first = trace.pieces[0].sweep
  match ramp_lanes(sketch, drawing, errand.from, :entrance) {
    some(lanes) => expect is_inside(lanes, first.left, first.start)
    none => expect first.right == drawing.columns[0].left
  }

  last = trace.pieces[trace.pieces.size - 1].sweep
  match ramp_lanes(sketch, drawing, errand.to, :exit) {
    some(lanes) => expect is_inside(lanes, last.right, last.end)
    none => expect last.right == drawing.columns[sketch.joints.size].right
  }
}

test "each journey that has a way can be followed along the best one, between its ends" (
  seed: u64,
) {
  for sketch in with_usual(samples.batch(seed)) {
    drawing = drawings.of(sketch)
    road = samples.road_of(sketch)
    all = traces(drawing)
    var remaining = all.map(trace => followed(all, trace))
    for index, errand in sketch.journeys() {
      trip = models.trip_of(sketch, errand)
      legs = models.chosen_way(road, trip) else continue
      trace = remaining.remove(0)
      expect trace.number == index + 1
      expect_ends(sketch, drawing, errand, trace)
      for at in 0..sketch.sections.size {
        expect leg_in(drawing, trace, at) == legs.get(at - trip.first)
      }
    }

    expect remaining.is_empty()
  }
}

// If the two have different spans, the line is a straight one.
fn touches(piece: Sweep, line: Sweep) -> Bool {
  piece.left < line.right
    and line.left < piece.right
    and (piece.start - line.start) * (piece.end - line.end) <= 0
}

// This looks at the picture alone, and not at the plan or the way that was found.
test "a journey keeps to the pavement, and only crosses dashed lines, at a diamond" (seed: u64) {
  plain = with_usual(samples.batch(seed)).map(sketch => drawings.of(sketch))
  for drawing in plain + [drawings.of(samples.cramped_sketch(seed), room: 1 + Int(seed % 8))] {
    var diamonds = 0
    for trace in traces(drawing) {
      for piece in trace.pieces.filter(each => each.sweep.right > drawing.columns[0].left) {
        Sweep { left, right, start, end } = piece.sweep
        crossed = drawing.lines.filter(
          line => line.layer == piece.layer and touches(piece.sweep, line.sweep)
        )
        if crossed.is_empty() {
          expect drawing.bands.any(band => {
            band.layer == piece.layer
              and band.top.left <= left
              and right <= band.top.right
              and band.top.start < start < band.bottom.start
              and band.top.end < end < band.bottom.end
          })
        } else {
          expect crossed.map(line => line.class) == ["dashed"] and (start - end).abs() == 48
          expect drawing.columns.any(column => column.left < left and right < column.right)
          expect diamonds_on(drawing, piece) == 1
          diamonds += 1
        }
      }
    }

    expect drawing.all("polygon", "mark change").size == diamonds + 1  // The key has one too.
  }
}

test "the legend gives each journey's number, colour, ends and lane changes" (seed: u64) {
  sketch = samples.random_sketch(seed)
  drawing = drawings.of(sketch)
  road = samples.road_of(sketch)
  badges = drawing.all("circle", "mark").filter(each => not is_on_road(drawing, each.number("cy")))
  expect badges.size == sketch.journeys().size
  for index, errand in sketch.journeys() {
    row: List<Element> = drawing.elements.filter(each => each.order > badges[index].order)
    way = models.chosen_way(road, models.trip_of(sketch, errand))
    expect row[..3].map(each => each.text)
      == ["{index + 1}", "{errand.label()}: ", models.summary(way)]
    expect row[1].number("y") == badges[index].number("cy") + 4
  }

  for trace in traces(drawing) { expect trace.colour == badges[trace.number - 1].get("fill") }
}

// Returns what the legend says after each journey's lane changes.
fn legend_endings(drawing: Drawing) -> List<Text> {
  drawing.elements.filter(each => each.tag == "tspan").map(each => each.after)
}

fn expect_joins(drawing: Drawing, joins: [PlainJoin?]) {
  expect legend_endings(drawing)
    == joins.map(join => join.map(found => ", joins {found.number}") else "")
  for trace in traces(drawing) {
    expect trace.host == joins[trace.number - 1]?.number
    if joins[trace.number - 1] is some(join) {
      expect trace.pieces.last()?.sweep.right == drawing.columns[join.at].left
    }
  }
}

test "a usual journey ends where it first enters a lane with a lower one, and says so" (seed: u64) {
  for sketch in with_usual(samples.batch(seed)) {
    expect_joins(drawings.of(sketch), models.joins(sketch, samples.road_of(sketch)))
  }
}

// This looks at the picture alone.
test "however many usual journeys there are, a lane carries one line into a section" (seed: u64) {
  for sketch in samples.batch(seed) {
    drawing = drawings.of(Sketch { ..sketch, errands: [] })
    sweeps = drawing.all("path", "journey").flat_map(path => path.sweeps())
    for at, column in drawing.columns {
      for lane in drawing.lanes(at).map(band => band.rect()) {
        expect sweeps.count(
          sweep => sweep.left == lane.left and lane.top < sweep.start < lane.bottom
        ) <= 1
      }

      leaving =
        sweeps.filter(sweep => sweep.left == column.right).map(sweep => sweep.start).sorted()
      for i in 1..leaving.size { expect leaving[i - 1] + 3 <= leaving[i] }
    }
  }
}

test "up to nine journeys never hide each other where they run side by side" (seed: u64) {
  for sketch in samples.batch(seed) {
    drawing = drawings.of(Sketch { ..sketch, errands: sketch.journeys().first_items(9) })
    sweeps = drawing.all("path", "journey").flat_map(path => path.sweeps())
    for column in drawing.columns {
      entering = sweeps.filter(sweep => sweep.left == column.left).map(sweep => sweep.start)
      leaving = sweeps.filter(sweep => sweep.right == column.right).map(sweep => sweep.end)
      for heights in [entering.sorted(), leaving.sorted()] {
        for i in 1..heights.size { expect heights[i - 1] + 3 <= heights[i] }
      }
    }
  }
}

test "a hundred journeys in one lane all stay inside it" {
  section = Stretch { name: "S", length: 1, lanes: ["a", "b", "c"], markings: ["|", "|"] }
  errands = List.filled(100, Errand { from: :lane("b"), to: :highway })
  drawing = drawings.of(Sketch { sections: [section], joints: [], errands })
  lane = drawing.lanes(0)[1].rect()
  sweeps = drawing.all("path", "journey").flat_map(path => path.sweeps())
  expect sweeps.size == 200
  expect sweeps.all(
    sweep => sweep.start == sweep.end and lane.top + 4 < sweep.end < lane.bottom - 4
  )
}

// Returns a road of three lanes. Each entrance adds a fourth, which leaves at the next exit.
fn ordinary_road(entrances: Int) -> Text {
  var text = "section \"S0\" 900m a : b : c\n"
  for n in 1..=entrances {
    text.add("""
      feed a b c
      entrance right "On {n}" to x
      section "W{n}" 700m a : b : c : x
      feed a b c
      exit right "Off {n}" from x
      section "S{n}" 400m a : b : c

      """)
  }

  text
}

test "three arrowheads reach the end of a road of three lanes and twelve entrances" {
  drawing = drawings.of_plan(ordinary_road(12))
  expect drawing.all("polygon", "mark").size == 3
  expect traces(drawing)[3..].map(trace => trace.host else 0) == List.filled(12, 3)
  expect legend_endings(drawing)[3..] == List<Text>.filled(12, ", joins 3")
}

test "a journey can join one that joins another, and each keeps its whole count" {
  drawing = drawings.of_plan("""
    section "A" 900m a : b : c
    feed a b c
    entrance right "Mill" to x
    section "B" 700m a : b : c : x
    feed a b c
    section "C" 800m a : b : c
    feed a b
    section "D" 500m a : b
    feed a b
    section "E" 500m a : b
    """)
  expect dots(drawing).map(dot => dot.number("cx"))
    == [drawing.columns[3].left, drawing.columns[2].left]
  expect drawing.all("tspan", "heading").map(count => count.text + count.after)
    == ["no lane changes", "no lane changes", "1 lane change, joins 2", "2 lane changes, joins 3"]
  expect drawing.all("polygon", "mark change").size == 2 + 1  // The key has one too.
}

test "a road that's twice as long makes a picture that's about twice as large" {
  [short, long] = [50, 100].map(n => picture.draw(Study(plan.parse(ordinary_road(n)), 600)).size)
    else panic("there are two roads")
  expect long * 10 < short * 21
}

// Counts the diamonds that a trace passes in section `at`.
fn diamonds_in(drawing: Drawing, trace: Trace, at: Int) -> Int {
  column = drawing.columns[at]
  trace.pieces
    .filter(piece => column.left <= piece.sweep.left and piece.sweep.right <= column.right)
    .sum(piece => diamonds_on(drawing, piece))
}

test "with room, a journey joins one with the same way, and passes just its own changes" (
  seed: u64,
) {
  for room in 1..=8 {
    var sketch = samples.cramped_sketch(seed +% u64(room))
    if room == 4 {
      sketch.errands = samples.possible_errands(sketch).first_items(9)
    }

    drawing = drawings.of(sketch, room: room)
    road = samples.road_of(sketch)
    expect_joins(drawing, room_models.joins(sketch, road, room))

    all = traces(drawing)
    var remaining = all.map(trace => followed(all, trace))
    for index, errand in sketch.journeys() {
      trip = models.trip_of(sketch, errand)
      legs = room_models.shown_way(road, trip, room) else continue
      trace = remaining.remove(0)
      expect trace.number == index + 1
      expect_ends(sketch, drawing, errand, trace)
      for at in 0..sketch.sections.size {
        leg = legs.get(at - trip.first)
        expect leg_in(drawing, trace, at) == leg
        expect diamonds_in(drawing, trace, at)
          == (leg.map(one => models.lines_crossed([one])) else 0)
      }
    }

    expect remaining.is_empty()
  }
}

test "two usual journeys that enter in one lane keep their own lines until their ways agree" {
  drawing = drawings.of_plan(
    """
      section "A" 900m a : b
      feed a b
      entrance right "Mill" to b
      section "B" 120m a : b
      feed a b
      section "C" 500m a | b
      feed a b
      section "D" 800m a : m : b
      feed a
      section "E" 300m a
      """,
    room: 200,
  )
  [_, second, third] = traces(drawing) else panic("there are three journeys")
  expect List.filled_by(5, at => diamonds_in(drawing, second, at)) == [0, 1, 0, 0, 0]
  expect List.filled_by(5, at => diamonds_in(drawing, third, at)) == [0, 0, 0, 2, 0]
  expect legend_endings(drawing) == ["", ", joins 1", ", joins 1"]
  expect dots(drawing).map(dot => dot.number("cx"))
    == [drawing.columns[2].left, drawing.columns[4].left]
}

test "just the journeys that are too tight are dotted, and the legend words them as the report does" (
  seed: u64,
) {
  for room in 1..=8 {
    sketch = samples.cramped_sketch(seed +% u64(room))
    drawing = drawings.of(sketch, room: room)
    road = samples.road_of(sketch)
    trips = sketch.journeys().map(errand => models.trip_of(sketch, errand))
    expect drawing.elements.filter(each => each.tag == "tspan").map(each => each.text)
      == trips.map(trip => room_models.summary(road, trip, room))
    for trace in traces(drawing) {
      is_too_tight = room_models.is_too_tight(road, trips[trace.number - 1], room)
      expect trace.pieces.all(piece => piece.is_dotted == is_too_tight)
    }
  }
}

test "a journey runs level past an express lane, which stays empty, with or without a bridge" {
  room: Int? = each(none, 200)
  fork =
    each("feed a a b to e a b", "feed a b to e b\nfeed a bridge", "feed a b\nfeed a to e bridge")
  drawing = drawings.of_plan(
    """
      section "Approach" 900m a : b
      {fork}
      section "Express" 2000m e || a : b
      feed e a b
      entrance right "Mill" to x
      section "Mill merge" 400m e || a : b : x
      feed e a b
      section "Beyond" 900m e || a : b
      """,
    room: room,
  )
  all = traces(drawing)
  height = all[0].pieces[0].sweep.start
  expect all[0].pieces.all(piece => piece.sweep.start == height and piece.sweep.end == height)
  expect leg_in(drawing, all[0], 3) == Leg { enter: 1, leave: 1 }
  express = drawing.lanes(1)[0].rect()
  expect all.all(trace => trace.pieces.all(piece => piece.sweep.end > express.bottom))
  expect all.map(trace => trace.host else 0) == [0, 0, 2]
  expect dots(drawing).map(dot => dot.number("cx")) == [drawing.columns[3].left]
}

test "where a lane forks into an exit's lanes, a journey takes the straight one, or else the left" {
  (second, connection, taken) = each(
    ("a", "from d d", 1),
    ("a", "from d d d bridge", 1),
    ("a : b", "from d d", 0),
    ("a : b : c", "from d d", 0),
    ("a : b", "from c d d", 1),
  )
  drawing = drawings.of_plan("""
    section "A" 500m a : b : c : d
    feed a
    exit right "Port" {connection}
    section "B" 500m {second}
    journey from start lane d to "Port"
    """)
  ramp = drawing.leading_out(0)[drawing.lanes(1).size..]
  last = traces(drawing)[0].pieces.last() else panic("a journey has a line")
  expect holding(ramp, last.sweep.end) == taken
}

// Adds an exit that the first section's outer lane feeds four times, on a bridge of its own.
fn with_forking_exit(sketch: Sketch, side: Str) -> Sketch {
  var forked = copy sketch
  all = sketch.sections[0].lanes
  lanes = List.filled(4, all[if side == "left" { 0 } else { all.size - 1 }])
  forked.joints[0].push(sketches.ramp(:exit, side, "Fork", lanes, 9))
  forked
}

// This looks at the picture alone.
test "a journey never bends onto an exit that its lane also feeds straight on" (seed: u64) {
  for plain in samples.batch(seed).filter(each => not each.joints.is_empty()) {
    sketch = with_forking_exit(plain, if seed % 2 == 0 { "left" } else { "right" })
    errands = samples.possible_errands(sketch).filter(errand => errand.to is :ramp(_))
    drawing = drawings.of(Sketch { ..sketch, errands })
    for trace in traces(drawing) {
      ramp =
        ramp_lanes(sketch, drawing, errands[trace.number - 1].to, :exit) else panic("it's an exit")
      taken = trace.pieces[trace.pieces.size - 2].sweep
      has_straight_branch = drawing.bands.any(band => {
        band.top.left == taken.left
          and band.top.start == band.top.end
          and band.bottom.start == band.bottom.end
          and band.top.start < taken.start < band.bottom.start
          and ramp.any(lane => lane.left == band.top.right and lane.top == band.top.end)
      })

      expect (taken.start == taken.end) == has_straight_branch
    }
  }
}

test "with five journeys in a lane, a diamond is on the dashed line and not on another journey" {
  drawing = drawings.of_plan("""
    section "A" 500m a : b
    feed a b
    entrance right "On 1" to b
    section "B" 900m a : b
    feed a b
    entrance right "On 2" to b
    section "C" 900m a : b
    feed a b
    exit right "Off" from b
    section "D" 500m a : b
    journey from start lane b to end
    journey from "On 1" to end
    journey from "On 2" to end
    journey from start lane b to "Off"
    journey from start lane a to "Off"
    """)
  all = traces(drawing)
  [(_, y)] = marks(drawing, "mark change", all[4].colour) else panic("it changes lanes once")
  expect all[0].pieces.all(piece => piece.sweep.start != y)
  expect y == drawing.lanes(2)[0].bottom.start
}

// This looks at the picture alone. A diamond reaches 8 pixels from its centre.
fn expect_diamonds_on_their_own_lines(drawing: Drawing) {
  paths = drawing.all("path", "journey") + drawing.all("path", "journey tight")
  sweeps = paths.flat_map(path => path.sweeps().map(sweep => (path.get("stroke"), sweep)))
  for colour in Set.of(paths.map(path => path.get("stroke"))) {
    for (x, y) in marks(drawing, "mark change", colour) {
      expect drawing.lines.any(line => line.class == "dashed" and line.sweep.passes(x, y, 0.0))
      near = sweeps.filter(((_, sweep)) => sweep.passes(x, y, 8.0))
      expect near.map(((stroke, sweep)) => (stroke, sweep.passes(x, y, 0.6))) == [(colour, true)]
    }
  }
}

test "a diamond is where its journey crosses a dashed line, and no other passes its centre" (
  seed: u64,
) {
  for sketch in with_usual(samples.batch(seed)) {
    expect_diamonds_on_their_own_lines(drawings.of(sketch))
  }

  expect_diamonds_on_their_own_lines(
    drawings.of(samples.cramped_sketch(seed), room: 1 + Int(seed % 8))
  )
}

test "that holds however many journeys cross the same lines, in either direction" (seed: u64) {
  var rng = random.new(seed)
  section = Stretch { name: "S", length: 1, lanes: ["a", "b", "c", "d"], markings: [":", ":", ":"] }
  errands = List.filled_by(1 + rng.below(40), _ => {
    Errand { from: :lane(section.lanes[rng.below(4)]), to: :lane(section.lanes[rng.below(4)]) }
  })

  drawing = drawings.of(Sketch { sections: [section], joints: [], errands })
  expect_diamonds_on_their_own_lines(drawing)
  expect traces(drawing).size == errands.size
}
