import ./plan

const road_text = """
  section "A" 100m a : b
  feed a b
  entrance right "Mill" to b c
  exit left "Early" from a
  section "B" 100m a : b : c
  feed b c to a b
  exit left "Mill" from a
  section "C" 100m a : b
  """

fn journeys_of(line: Str) -> List<Journey> { plan.parse("{line}\n{road_text}").journeys }

test "a journey runs between the ends of the highway, single lanes or ramps" {
  expect journeys_of("journey from start to end")[0].trip
    == Trip { first: 0, last: 2, start_lanes: [0, 1], end_lanes: [0, 1] }
  expect journeys_of("journey from start lane b to end lane a")[0].trip
    == Trip { first: 0, last: 2, start_lanes: [1], end_lanes: [0] }
  expect journeys_of(`journey from "Mill" to "Mill"`)[0].trip
    == Trip { first: 1, last: 1, start_lanes: [1, 2], end_lanes: [0] }
}

test "a plan with no journeys gets one from each lane and entrance" {
  expect journeys_of("").map(journey => journey.label)
    == ["Start, lane a → End", "Start, lane b → End", "Mill → End"]
}

test "a journey's ends have to exist, in order" {
  expect journeys_of(`journey from "Early" to end`) fails Mistake {
    line_number: 1,
    message: `there's no entrance "Early"`,
  }

  expect journeys_of(`journey from "Mill" to "Early"`) fails Mistake {
    message: `exit "Early" doesn't come after entrance "Mill"`,
    ..,
  }

  expect journeys_of("journey from start to end lane c") fails Mistake {
    message: `section "C" has no lane c`,
    ..,
  }

  expect journeys_of("journey from end to start") fails Mistake {
    message: "expected `start` or a ramp's name in quotes, but found end",
    ..,
  }
}
