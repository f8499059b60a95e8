import ./models
import ./plan
import ./room_models { PlainWay }
import ./samples { two_sections }
import ./sketches { Link, Sketch, Stretch }

// Returns the section, start and end of each change on the way from lane `from` to lane `to`.
fn changes(text: Str, from: Int, to: Int, room: Metres) -> List<(Int, Int, Int)>? {
  road = plan.parse(text).road
  trip = Trip { first: 0, last: road.joints.size, start_lanes: [from], end_lanes: [to] }
  way = try best_way(road, trip, room, models.straight_feeds(road))
  way.lane_changes(road.starts(), 0, room).map(change => (change.at, change.start, change.end))
}

test "one change may start where another finishes, but not a metre sooner" {
  road = `section "A" 400m a : b : c`
  expect changes(road, 0, 2, 200) == [(0, 0, 200), (0, 200, 400)]
  expect changes(road, 2, 0, 150) == [(0, 100, 250), (0, 250, 400)]
  expect changes(road, 0, 2, 201) is none
}

test "a change counts in the section that holds its last metre" {
  road = two_sections("a : b : c", "feed a b c", "a : b : c")
  expect changes(road, 0, 2, 100) == [(0, 0, 100), (1, 100, 200)]
  expect changes(road, 0, 2, 99) == [(1, 2, 101), (1, 101, 200)]
}

test "a change runs on where its lanes feed on side by side, in order and on one level" {
  (first, feeds, second, runs_on) = each(
    ("a : b", "feed a b", "a : b", true),
    ("a : b", "feed a b bridge", "a : b", true),
    ("a : b", "feed a b b to a a b", "a : b", true),
    ("a : b", "feed a\nfeed b bridge", "a : b", false),
    ("a : b", "feed a", "a : b", false),
    ("a | b", "feed a b", "a : b", false),
    ("a : b", "feed a b", "a | b", false),
    ("a : b", "feed a b to a c", "a : b : c", false),
  )
  expect (changes(two_sections(first, feeds, second), 0, 1, 101) is not none) == runs_on
}

test "a way with room is taken, even if a tighter one has fewer changes" {
  road = """
    section "A" 120m a : b
    feed a b
    section "B" 500m a | b
    feed a b
    section "C" 800m a : m : b
    """
  expect changes(road, 1, 0, 120) == [(0, 0, 120)]
  expect changes(road, 1, 0, 121) == [(2, 1178, 1299), (2, 1299, 1420)]
}

test "a fork's straight branch is only taken if it has room" {
  road = """
    section "A" 100m a | z
    feed a a z to e a z
    section "B" 300m e : m | a | z
    feed m a z
    section "C" 150m m | n : a | z
    feed m n z to m m z
    section "D" 100m m | z
    """
  expect changes(road, 0, 0, 150) == [(2, 400, 550)]
  expect changes(road, 0, 0, 151) == [(1, 249, 400)]
}

test "the way and its changes are those that the plain search chooses" (seed: u64) {
  sketch = samples.cramped_sketch(seed)
  road = samples.road_of(sketch)
  straight = models.straight_feeds(road)
  for errand in samples.possible_errands(sketch) {
    trip = models.trip_of(sketch, errand)
    for room in 1..=8 {
      found = best_way(road, trip, room, straight).map(way => {
        PlainWay { legs: way.legs, changes: way.lane_changes(road.starts(), trip.first, room) }
      })

      expect found == room_models.chosen_way(road, trip, room)
    }
  }
}

// Cuts each section into pieces of one metre.
fn minced(sketch: Sketch) -> Sketch {
  var pieces = Sketch { sections: [], joints: [] }
  for at, section in sketch.sections {
    straight_on: List<Link> = [Link { kind: :feed, from: section.lanes, to: section.lanes }]
    pieces.sections.grow_by(section.length, Stretch { ..section, length: 1 })
    pieces.joints.grow_by(section.length - 1, straight_on)
    if sketch.joints.get(at) is some(links) { pieces.joints.push(links) }
  }

  pieces
}

fn fewest_changes(sketch: Sketch, room: Metres) -> List<Int?> {
  road = samples.road_of(sketch)
  straight = models.straight_feeds(road)
  samples.possible_errands(sketch).map(errand => {
    best_way(road, models.trip_of(sketch, errand), room, straight)
      .map(way => models.lines_crossed(way.legs))
  })
}

test "cutting sections into pieces never changes what has room" (seed: u64) {
  sketch = samples.cramped_sketch(seed)
  for room in 1..=8 {
    expect fewest_changes(minced(sketch), room) == fewest_changes(sketch, room)
  }
}
