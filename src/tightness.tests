import ./models
import ./plan
import ./room_models
import ./samples

fn most_across(text: Str, room: Metres) -> Int {
  road = plan.parse(text).road
  end_lanes: List<Int> = [road.sections[road.joints.size].lines.size]
  most_room(road, [Trip { first: 0, last: road.joints.size, start_lanes: [0], end_lanes }], room)[0]
}

test "the most room is rounded down, and may be nothing" {
  (length, most) = each((550, 183), (549, 183), (548, 182), (3, 1), (2, 0))
  expect most_across("section \"A\" {length}m a : b : c : d", 200) == most
}

test "the longest sections and the most room are measured exactly" {
  two = "section \"A\" 1000000000m a : b : c\nfeed a b c\nsection \"B\" 999999999m a : b : c"
  expect most_across(two, 1_000_000_000) == 999_999_999
  expect most_across(two, 999_999_998) == 999_999_998
}

test "the most room may be on a way with more lane changes" {
  road = """
    section "A" 120m a : b
    feed a b
    section "B" 500m a | b
    feed a b
    section "C" 300m a : m : b
    """
  expect most_across(road, 200) == 150
}

test "the most room from every origin is what the plain search finds" (seed: u64, limit: u8) {
  sketch = samples.cramped_sketch(seed)
  road = samples.road_of(sketch)
  room = 1 + Int(limit) % 32
  for to in sketch.ends(:exit) {
    errands = samples.possible_errands(sketch).filter(errand => errand.to == to)
    trips = errands.map(errand => models.trip_of(sketch, errand)).sorted_by(trip => trip.first)
    expect most_room(road, trips, room) == trips.map(trip => {
      is_enough = room_models.chosen_way(road, trip, room) is not none
      if is_enough { room } else { room_models.most_room(road, trip) }
    })
  }
}
