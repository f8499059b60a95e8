import ./models
import ./plan
import ./routing { Leg }
import ./samples
import ./sketches { End, Errand, Sketch }

fn weaves_on(road: Road, longest: Metres) -> List<Weave> {
  find_weaves(road, road.starts(), continuity.survey(road), longest)
}

// Puts a section of 400 m, with these lanes and connections, between two with lanes a and b.
fn kinds(entering: Str, lanes: Str, leaving: Str, longest: Metres = 600) -> List<Text> {
  road = plan.parse("""
    section "A" 900m a : b
    feed a b
    {entering}
    section "B" 400m {lanes}
    feed a b
    {leaving}
    section "C" 900m a : b
    """).road
  weaves_on(road, longest).map(weave => "{weave.kind()}")
}

const enters = `entrance right "In" to c`
const leaves = `exit right "Out" from c`

test "an entrance and then an exit make a weave, if they're close enough" {
  expect kinds(enters, "a : b : c", leaves, 400) == ["weave"]
  expect kinds(enters, "a : b : c", leaves, 399) == []
}

test "an exit and then an entrance make no weave" {
  expect kinds(`exit right "Out" from b`, "a : b", `entrance right "In" to b`) == []
}

test "traffic that a solid line keeps apart doesn't weave" {
  expect kinds(enters, "a : b | c", leaves) == []
}

test "a bridge that keeps two streams apart takes their weave away" {
  expect kinds(enters, "a : b : c", "feed c to b bridge\nexit right \"Out\" from b c") == []
  expect kinds(enters, "a : b : c", `exit right "Out" from b c`) == ["weave"]
}

test "cutting across to an exit on the other side is a weave" {
  expect kinds(enters, "a : b : c", `exit left "Out" from a`) == ["two-sided weave"]
}

fn summaries(text: Str) -> List<Text> {
  weaves_on(plan.parse(text).road, 600).map(weave => weave.summary())
}

test "traffic from two entrances can weave where the highway's own can't get at it" {
  expect summaries("""
    section "A" 900m a : b
    feed a b
    entrance right "P" to x
    entrance right "Q" to y
    section "B" 200m a : b || x : y
    feed a b x
    exit right "Out" from y
    section "C" 900m a : b : x
    """)
    == ["Q → Out: 200 m weave"]
}

test "traffic for two exits can weave though none of it stays on" {
  expect summaries("""
    section "A" 900m a : b : x
    feed a b x
    entrance right "In" to y
    section "B" 200m a : b || x : y
    feed a b
    exit right "P" from x
    exit right "Q" from y
    section "C" 900m a : b
    """)
    == ["In → Q: 200 m weave"]
}

test "a bridge that only helps those bound for a later exit leaves the weave" {
  expect summaries("""
    section "A" 500m a : b
    feed a b
    entrance right "On" to x
    section "B" 300m a : b : x
    feed a b x
    exit right "Off" from b bridge
    section "C" 2000m a : b || x
    feed a b
    exit right "Later" from x
    section "D" 300m a : b
    """)
    == ["On → Off: 300 m weave", "On → Later: 300 m weave"]
}

test "a bridge that only helps those from an earlier entrance leaves the weave" {
  expect summaries("""
    section "A" 300m a : b
    feed a b
    entrance right "Earlier" to x
    section "B" 2000m a : b || x
    feed a b x
    entrance right "On" to b bridge
    section "C" 300m a : b : x
    feed a b
    exit right "Off" from x
    section "D" 500m a : b
    """)
    == ["Earlier → Off: 300 m weave", "On → Off: 300 m weave"]
}

test "a bridge that serves everyone avoids the weave" {
  expect summaries("""
    section "A" 500m a : b
    feed a b
    entrance right "On" to x
    section "B" 300m a : b : x
    feed a b x
    exit right "Off" from b bridge
    section "C" 2000m a : b || x
    feed a b x
    section "D" 700m a : b : x
    feed a b
    section "E" 300m a : b
    """)
    == []
}

test "traffic weaves on a collector road that never leads back to the highway" {
  expect summaries("""
    section "A" 500m a : b
    feed a b b to a b x
    section "B" 700m a : b || x
    feed a b x
    entrance right "Loop in" to y
    section "C" 250m a : b || x : y
    feed a b x
    exit right "Loop out" from y
    section "D" 700m a : b || x
    feed a b
    exit right "Town" from x
    section "E" 500m a : b
    """)
    == ["Loop in → Loop out: 250 m weave"]
}

// Many random roads have no weave, so each run tries a batch of them.
fn random_roads(seed: u64) -> List<Road> {
  List.filled_by(20, extra => samples.random_road(seed +% u64(extra))) + interchanges(seed)
}

fn interchanges(seed: u64) -> List<Road> {
  List.filled_by(5, extra => samples.road_of(samples.random_interchange(seed +% u64(extra))))
}

fn expect_plain_weaves(road: Road, longest: Metres) {
  found = weaves_on(road, longest).map(weave => {
    (Int(weave.stretch.first), Int(weave.stretch.last), weave.summary())
  })

  expect found == models.weaves(road, longest).map(weave => (weave.first, weave.last, weave.label))
}

test "the weaves are those where every pair of permitted ways meets" (seed: u64) {
  for road in random_roads(seed) { expect_plain_weaves(road, 800) }
}

test "between solid lines, a weave is the shortest stretch over which two streams meet" (
  seed: u64,
) {
  road = samples.road_of(samples.random_corridor(seed))
  for longest in [100, 300, 600, 1500] { expect_plain_weaves(road, longest) }
}

// This knows nothing of where two streams meet.
test "a weave lies between its ramps, so it's never lost if they're close enough" (seed: u64) {
  road = samples.road_of(samples.random_corridor(seed))
  starts = road.starts()
  for weave in weaves_on(road, 10_000) {
    first = joint_of(road, weave.entrance) + 1
    last = joint_of(road, weave.exit)
    expect first <= weave.stretch.first <= weave.stretch.last <= last
    expect weaves_on(road, starts[last + 1] - starts[first]).has(weave)
  }
}

fn joint_of(road: Road, ramp: Ramp) -> Int {
  road.joints.find_where(joint => joint.ramps.has(ramp)) else panic("it's on the road")
}

test "with only dashed lines, every weave runs from its entrance to its exit" (seed: u64) {
  for sketch in samples.batch(seed) {
    road = plan.parse(sketch.text().replace("||", ":").replace("|", ":")).road
    weaves = weaves_on(road, 600)
    expect weaves.map(weave => weave.summary())
      == models.weaves(road, 10_000)
        .filter(each => each.between_ramps <= 600)
        .map(each => each.label)
    for weave in weaves {
      expect weave.stretch.first == joint_of(road, weave.entrance) + 1
      expect weave.stretch.last == joint_of(road, weave.exit)
    }
  }
}

test "two joints' ramps have a weave exactly if some two streams can't keep apart" (seed: u64) {
  for road in random_roads(seed) {
    weaves = weaves_on(road, 10_000)
    for first in 1..road.joints.size {
      for last in first..road.joints.size {
        (before, after) = (road.joints[first - 1].ramps, road.joints[last].ramps)
        expect weaves.any(weave => before.has(weave.entrance) and after.has(weave.exit))
          == models.has_forced_meeting(road, first, last)
      }
    }
  }
}

// Lists the ways through an interchange's middle section that a whole journey can take.
fn ways_through_middle(sketch: Sketch, road: Road, from: End, to: End) -> List<List<Leg>> {
  trip = models.trip_of(sketch, Errand { from, to })
  middles = Set.of(models.every_way(road, trip).map(legs => legs[2 - trip.first])).keys()
  middles.map(leg => List.filled(1, leg))
}

// This follows drivers along the whole highway, and knows nothing of the rule for a weave.
test "no two whole journeys have to cross between two ramps with no weave to warn of it" (
  seed: u64,
) {
  for extra in 0..u64(5) {
    sketch = samples.random_interchange(seed +% extra)
    road = samples.road_of(sketch)
    for (one, other) in [(End.highway, End.ramp("R")), (End.ramp("R"), End.highway)] {
      entering = ways_through_middle(sketch, road, :ramp("R"), one)
      if models.all_meet(entering, ways_through_middle(sketch, road, :highway, other)) {
        expect weaves_on(road, 600).size == 1
      }
    }
  }
}
