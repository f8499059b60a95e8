import ./plan
import ./samples
import ./sketches { End, Sketch }

const road_text = """
  section "A" 100m a : b
  feed a b
  entrance right "Mill" to b c
  exit left "Early" from a
  section "B" 100m a : b : c
  feed b c to a b
  exit left "Mill" from a
  section "C" 100m a : b
  """

fn journeys_of(line: Str) -> List<Journey> { plan.parse("{line}\n{road_text}").journeys }

test "a journey runs between the ends of the highway, single lanes or ramps" {
  expect journeys_of("journey from start to end")[0].trip
    == Trip { first: 0, last: 2, start_lanes: [0, 1], end_lanes: [0, 1] }
  expect journeys_of("journey from start lane b to end lane a")[0].trip
    == Trip { first: 0, last: 2, start_lanes: [1], end_lanes: [0] }
  expect journeys_of(`journey from "Mill" to "Mill"`)[0].trip
    == Trip { first: 1, last: 1, start_lanes: [1, 2], end_lanes: [0] }
}

test "a plan with no journeys gets one from each lane and entrance" {
  expect journeys_of("").map(journey => journey.label)
    == ["Start, lane a → End", "Start, lane b → End", "Mill → End"]
}

test "a journey's ends have to exist, in order" {
  expect journeys_of(`journey from "Early" to end`) fails Mistake {
    line_number: 1,
    message: `there's no entrance "Early"`,
  }

  expect journeys_of(`journey from "Mill" to "Early"`) fails Mistake {
    message: `exit "Early" doesn't come after entrance "Mill"`,
    ..,
  }

  expect journeys_of("journey from start to end lane c") fails Mistake {
    message: `section "C" has no lane c`,
    ..,
  }

  expect journeys_of("journey from end to start") fails Mistake {
    message: "expected `start` or a ramp's name in quotes, but found end",
    ..,
  }
}

fn names(road: Road, at: Int, lanes: [Int]) -> (Int, List<Text>) {
  (at, lanes.map(lane => road.sections[at].lanes[lane]))
}

fn ramp_name(end: End) -> Text? {
  if end is :ramp(name) { name } else { none }
}

test "any two ends make the trip that was written, unless the exit comes first" (seed: u64) {
  sketch = samples.random_sketch(seed)
  for errand in samples.every_errand(sketch) {
    parsed = plan.parse(Sketch { ..sketch, errands: [errand] }.text()) catch mistake {
      expect not sketch.runs_forward(errand) and mistake.message.contains("doesn't come after")
      continue
    }

    [journey] = parsed.journeys else panic("expected one journey")
    trip = journey.trip
    expect sketch.runs_forward(errand) and journey.label == errand.label()
    expect names(parsed.road, trip.first, trip.start_lanes) == sketch.locate(errand.from, :entrance)
    expect names(parsed.road, trip.last, trip.end_lanes) == sketch.locate(errand.to, :exit)
    expect journey.entrance?.name == ramp_name(errand.from)
    expect journey.exit?.name == ramp_name(errand.to)
  }
}

test "a plan has the journeys that it asks for, in order, or else the usual ones" (seed: u64) {
  sketch = samples.random_sketch(seed)
  expect plan.parse(sketch.text()).journeys.map(journey => journey.label)
    == sketch.journeys().map(errand => errand.label())
}
