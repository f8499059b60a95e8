import ./models { lines_crossed }
import ./plan
import ./samples { two_sections }

fn way_through(text: Str, start_lanes: [Int], end_lanes: [Int]) -> List<(Int, Int)>? {
  road = plan.parse(text).road
  trip = Trip { first: 0, last: road.joints.size, start_lanes, end_lanes }
  legs = try best_way(road, trip, models.straight_feeds(road))
  legs.map(leg => (leg.enter, leg.leave))
}

test "a change is made as late as the lines allow" {
  expect way_through(two_sections("a : b", "feed a b", "a : b"), [0], [1]) == [(0, 0), (0, 1)]
  expect way_through(two_sections("a : b", "feed a b", "a | b"), [0], [1]) == [(0, 1), (1, 1)]
}

test "solid lines and dividers can make a trip impossible" {
  expect way_through(two_sections("a || b", "feed a b", "a | b"), [0], [1]) is none
  expect way_through(two_sections("a : b", "feed a b", "a : b"), [], [1]) is none
}

test "of two lanes that are as near and as good, the left one is taken" {
  expect way_through(two_sections("a : b : c", "feed a c", "a | c"), [1], [0, 1])
    == [(1, 0), (0, 0)]
}

test "following a fork isn't a lane change" {
  expect way_through(two_sections("a", "feed a a to a b", "a | b"), [0], [1]) == [(0, 0), (1, 1)]
}

// Lane a forks three ways, and lane z keeps the branch to r straight.
fn fork_into(second: Str) -> Text { two_sections("a | z", "feed a a a z to p q r z", second) }

test "of equally good branches the straight one is taken, or else the left one" {
  road = fork_into("p | q | r | z")
  expect way_through(road, [0], [0, 1, 2]) == [(0, 0), (2, 2)]
  expect way_through(road, [0], [0, 1]) == [(0, 0), (0, 0)]
}

test "keeping straight on is never worth a lane change" {
  expect way_through(fork_into("p : q : r : z"), [0], [1]) == [(0, 0), (1, 1)]
}

test "a journey starts in the leftmost lane, even if only another runs straight" {
  expect way_through(two_sections("a | b | c", "feed a b c", "a || b | c"), [0, 1], [0, 1])
    == [(0, 0), (0, 0)]
}

test "a change is put off, even if that means taking a branch that bends" {
  road = two_sections("a : b | c", "feed a a b c to e a b c", "e : m : n | a | b | c")
  expect way_through(road, [0], [1, 4]) == [(0, 0), (0, 1)]
}

test "the way that's found is the best of all the permitted ones" (
  seed: u64,
  skip: u8,
  starts: u8,
  ends: u8,
) {
  road = samples.random_road(seed)
  first = Int(skip) % road.sections.size
  last = max(first, road.joints.size - Int(skip) / 128)
  start_lanes = lanes_in_mask(road.sections[first], starts)
  trip = Trip { first, last, start_lanes, end_lanes: lanes_in_mask(road.sections[last], ends) }

  ways = models.every_way(road, trip)
  found = best_way(road, trip, models.straight_feeds(road))
  expect found.map(legs => lines_crossed(legs)) == ways.map(legs => lines_crossed(legs)).min()
  if found is some(legs) { expect ways.has(legs) }
  expect found == models.chosen_way(road, trip)
}

// Picks at least one lane.
fn lanes_in_mask(section: Section, mask: u8) -> List<Int> {
  bits = 1 + Int(mask) % ((1 << section.lanes.size) - 1)
  section.all_lanes().filter(lane => ((bits >> lane) & 1) == 1)
}
