// Compares the ramps, connections and tapers in the SVG with the plan as it was written.
import ./drawings { Band, Course, Drawing, Rect, Sweep }
import ./models
import ./samples
import ./sketches { Sketch, Stretch, Wire }

fn for_each_joint(seed: u64, check: fn(Sketch, Drawing, Int)) {
  for sketch in samples.batch(seed) {
    drawing = drawings.of(sketch)
    for at in 0..sketch.joints.size { check(sketch, drawing, at) }
  }
}

// `rects` are drawn for `names`, of which the section's own lanes run the whole of `column`.
fn expect_line_up(rects: [Rect], names: [Text], section: Stretch, column: Rect) {
  expect rects.map(rect => rect.right - rect.left == column.right - column.left)
    == names.map(name => section.lanes.has(name))
  for i, rect in rects {
    expect rect.bottom - rect.top == 48
    if i > 0 { expect rects[i - 1].bottom <= rect.top }
  }
}

// A ramp has a dashed line between each two of its lanes, and none along its edges.
fn expect_dashes_between(drawing: Drawing, lanes: [Rect]) {
  (top, bottom) = (lanes[0].top, lanes[lanes.size - 1].bottom)
  lines =
    drawing.lines.filter(line => line.sweep.spans(lanes[0]) and top <= line.sweep.start <= bottom)
  expect lines.map(line => line.sweep.start) == lanes[1..].map(lane => lane.top)
  expect lines.all(line => line.class == "dashed" and line.layer == 0)
}

test "ramps lie on their own sides, in order, each beside its sign" (seed: u64) {
  for_each_joint(seed, (sketch, drawing, at) => {
    (ins, outs) = (drawing.leading_in(at), drawing.leading_out(at))
    expect_line_up(ins, sketch.leading_in(at), sketch.sections[at], drawing.columns[at])
    expect_line_up(outs, sketch.leading_out(at), sketch.sections[at + 1], drawing.columns[at + 1])
    for link in sketch.joints[at].filter(each => each.kind is not :feed) {
      lanes = if link.kind is :entrance {
        link.from.map(name => ins[sketches.index_in(sketch.leading_in(at), name)])
      } else {
        link.to.map(name => outs[sketches.index_in(sketch.leading_out(at), name)])
      }

      expect_dashes_between(drawing, lanes)
      found = drawing.elements.find_where(
        each => each.group == link.kind.name and each.text == link.name
      ) else panic("a ramp has a sign")
      sign = drawing.elements[found - 1].rect()
      expect drawing.elements[found].is_in(sign)
      expect sign.top + sign.bottom == lanes[0].top + lanes[lanes.size - 1].bottom
      gap = if link.kind is :entrance {
        lanes[0].left - sign.right
      } else {
        sign.left - lanes[0].right
      }

      expect 0 <= gap <= 16
    }
  })
}

fn bands_in(drawing: Drawing, joint: Rect) -> List<Band> {
  drawing.bands.filter(band => joint.left <= band.top.left and band.top.right <= joint.right)
}

fn is_taper(band: Band) -> Bool {
  band.top.start == band.bottom.start or band.top.end == band.bottom.end
}

test "each connection joins its two lanes on its own level, and no other is drawn" (seed: u64) {
  for_each_joint(seed, (sketch, drawing, at) => {
    drawn = bands_in(drawing, drawing.joint(at)).filter(band => not is_taper(band))
    expect drawn.size == sketch.wires(at).size
    for link in sketch.joints[at] {
      for wire in link.wires() {
        course = drawing.course(sketch, at, wire)
        band = drawn.first_where(
          each => Course { top: each.top, bottom: each.bottom, layer: each.layer } == course
        ) else panic("{wire} isn't drawn")
        expect band.class
          == if link.kind is :feed {
            drawing.lanes(at + 1)[sketch.sections[at + 1].index(wire.to)].class
          } else {
            "ramp"
          }
      }
    }

    // Whatever the plan says, the picture shows no crossing on one level.
    for one in drawn {
      for other in drawn.filter(each => each.layer == one.layer) {
        expect (one.top.start - other.top.start) * (one.top.end - other.top.end) >= 0
      }
    }
  })
}

test "a lane tapers exactly where it has no connection" (seed: u64) {
  for_each_joint(seed, (sketch, drawing, at) => {
    tapers = bands_in(drawing, drawing.joint(at)).filter(band => is_taper(band))
    var expected = 0
    for lane, band in drawing.lanes(at) {
      if sketch.wires(at).any(wire => wire.from == sketch.sections[at].lanes[lane]) { continue }
      expected += 1
      expect tapers.any(taper => continues(band, taper) and taper.class == band.class)
    }

    for lane, band in drawing.lanes(at + 1) {
      if sketch.wires(at).any(wire => wire.to == sketch.sections[at + 1].lanes[lane]) { continue }
      expected += 1
      expect tapers.any(taper => continues(taper, band) and taper.class == band.class)
    }

    expect tapers.size == expected
  })
}

fn continues(before: Band, after: Band) -> Bool {
  (before.top.right, before.top.end, before.bottom.end)
    == (after.top.left, after.top.start, after.bottom.start)
}

// Returns the marking between two lanes of a section or of a ramp, if `right` is next to `left`.
fn marking_between(section: Stretch, ramps: [List<Text>], left: Text, right: Text) -> Text? {
  for i, marking in section.markings {
    if section.lanes[i] == left and section.lanes[i + 1] == right { return marking }
  }

  for lanes in ramps {
    if lanes.find(left) is some(i) and lanes.get(i + 1) == right { return ":" }
  }

  none
}

// Returns the class of the line between two wires, if they run side by side with no fork between.
fn line_between(sketch: Sketch, at: Int, left: Wire, right: Wire) -> Text? {
  entrances = sketch.links(at, :entrance).map(link => link.from)
  exits = sketch.links(at, :exit).map(link => link.to)
  ends = [
    try marking_between(sketch.sections[at], entrances, left.from, right.from),
    try marking_between(sketch.sections[at + 1], exits, left.to, right.to),
  ]
  wires = sketch.wires(at)
  is_forked =
    wires.has(Wire { ..left, to: right.to }) or wires.has(Wire { ..left, from: right.from })
  if left.level != right.level or is_forked or ends.has("||") { return none }
  if ends.has("|") { "solid" } else { "dashed" }
}

// Some traffic on the ground goes from one side of `edge` to the other.
fn is_driven_across(drawing: Drawing, edge: Sweep) -> Bool {
  drawing.bands.any(band => {
    band.layer == 0
      and (band.top.left, band.top.right) == (edge.left, edge.right)
      and not is_taper(band)
      and (band.top.start + 24 - edge.start) * (band.top.end + 24 - edge.end) < 0
  })
}

// Returns the lines beside the lanes that end at joint `at` if `is_ending`, and otherwise beside
// those that open there.
fn taper_lines(sketch: Sketch, drawing: Drawing, at: Int, is_ending: Bool) -> List<(Sweep, Text)> {
  section = sketch.sections[if is_ending { at } else { at + 1 }]
  wires = section.lanes.map(lane => {
    sketch.wires(at).filter(wire => lane == if is_ending { wire.from } else { wire.to })
  })

  var lines = List<(Sweep, Text)>()
  for left, marking in section.markings {
    if marking == "||" or wires[left].is_empty() == wires[left + 1].is_empty() { continue }
    on_ground = (wires[left] + wires[left + 1]).filter(wire => wire.level == 0)
    courses = on_ground.map(wire => drawing.course(sketch, at, wire))
    edges = courses.map(course => if wires[left].is_empty() { course.top } else { course.bottom })
    for edge in edges.filter(each => not is_driven_across(drawing, each)) {
      lines.push((edge, if marking == "|" { "solid" } else { "dashed" }))
    }
  }

  lines
}

test "a line goes on through a joint or along a taper, solid if it's solid at either end" (
  seed: u64,
) {
  for_each_joint(seed, (sketch, drawing, at) => {
    var expected = Set<(Sweep, Text, Int)>()
    for left in sketch.wires(at) {
      for right in sketch.wires(at) {
        class = line_between(sketch, at, left, right) else continue
        course = drawing.course(sketch, at, left)
        _ = expected.add((course.bottom, class, course.layer))
      }
    }

    beside = taper_lines(sketch, drawing, at, true) + taper_lines(sketch, drawing, at, false)
    for (edge, class) in beside {
      if class == "solid" or not beside.has((edge, "solid")) { _ = expected.add((edge, class, 0)) }
    }

    lines = drawing.lines.filter(line => line.sweep.spans(drawing.joint(at)))
    expect Set.of(lines.map(line => (line.sweep, line.class, line.layer))) == expected
    expect lines.size == expected.size
  })
}

// This looks at the picture alone.
test "a solid line between two lanes goes on as far as they touch, unless traffic crosses it" (
  seed: u64,
) {
  for_each_joint(seed, (_, drawing, at) => {
    solid = drawing.lines.filter(line => line.class == "solid" and line.layer == 0)
    ground = bands_in(drawing, drawing.joint(at)).filter(band => band.layer == 0)
    for above in ground {
      edge = above.bottom
      for below in ground.filter(band => band.top == edge) {
        if (is_taper(above) and is_taper(below)) or is_driven_across(drawing, edge) { continue }
        is_solid_before = above.top.start < edge.start < below.bottom.start
          and solid.any(line => (line.sweep.right, line.sweep.end) == (edge.left, edge.start))
        is_solid_after = above.top.end < edge.end < below.bottom.end
          and solid.any(line => (line.sweep.left, line.sweep.start) == (edge.right, edge.end))
        if is_solid_before or is_solid_after { expect solid.any(line => line.sweep == edge) }
      }
    }
  })
}

fn classes_along(drawing: Drawing, edge: Sweep) -> Text {
  drawing.lines.filter(line => line.sweep == edge).map(line => line.class).join(" and ")
}

test "the lines beside a car-pool lane and a bus lane have no gaps where lanes open and end" {
  drawing = drawings.of_plan("""
    section "A" 500m hov | a : b
    feed hov b
    section "B" 500m hov | b
    feed hov b
    section "C" 500m hov | a : b | bus
    feed hov a b
    section "D" 500m hov : a : b
    feed hov b
    section "E" 500m hov : b
    """)

  // Lane hov runs straight through the five sections and the four joints.
  hov = drawing.lanes(0)[0].rect()
  pieces = drawing.bands.filter(band => band.top.start == hov.top).sorted_by(band => band.top.left)
  expect pieces.map(band => classes_along(drawing, band.bottom))
    == List<Text>.filled(6, "solid") + List<Text>.filled(3, "dashed")

  bus = drawing.lanes(2)[3]
  tapers = drawing.bands.filter(band => continues(band, bus) or continues(bus, band))
  expect tapers.map(taper => classes_along(drawing, taper.top)) == ["solid", "solid"]
}

// `drop` is how far down the page it ends, from where it starts.
data Feed { from: Int, to: Int, drop: Int, is_through: Bool }

test "no other offset bends fewer through lanes, and ties go as NOTES.md says" (seed: u64) {
  for_each_joint(seed, (sketch, drawing, at) => {
    chains = models.unbroken_chains(samples.road_of(sketch))
    feeds = sketch.links(at, :feed).flat_map(link => link.wires()).map(wire => {
      (from, to) = (sketch.sections[at].index(wire.from), sketch.sections[at + 1].index(wire.to))
      top = drawing.course(sketch, at, wire).top
      is_through = chains.any(chain => chain[at] == from and chain[at + 1] == to)
      Feed { from, to, drop: top.end - top.start, is_through }
    })

    // Sliding the rest of the road up by a feed's drop would straighten that feed.
    best = feeds.min_by(straight => {
      bent = feeds.filter(feed => feed.drop != straight.drop)
      (bent.count(feed => feed.is_through), bent.size, straight.from, straight.to)
    })

    expect best?.drop == 0
  })
}
