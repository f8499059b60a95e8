// Builds small random plans, and lists their ways, for the tests of other modules.
import random
import ./plan
import ./road { Road }
import ./routing { Leg, Trip }

const markings: List<Text> = [":", ":", ":", ":", "|", "||"]

// Returns the text of a valid plan with up to five sections of up to four lanes.
pub fn random_plan(seed: u64) -> Text {
  var rng = random.new(seed), lanes = 1 + rng.below(4)
  var text = section_line(edit rng, 0, lanes)
  for at in 1..=rng.below(5) {
    next_lanes = 1 + rng.below(4)
    next = section_line(edit rng, at, next_lanes)
    text.add("feed {rng.below(lanes)} to {rng.below(next_lanes)}\n")

    // A line that would be refused, as for a crossing, is left out.
    for attempt in 0..rng.below(14) {
      line = connection_line(edit rng, "{at}.{attempt}", lanes, next_lanes)
      _ = plan.parse(text + line + next) catch _ { continue }
      text.add(line)
    }

    text.add(next)
    lanes = next_lanes
  }

  text
}

pub fn random_road(seed: u64) -> Road { plan.parse(random_plan(seed)).road }

fn section_line(edit rng: random.Rng, at: Int, lanes: Int) -> Text {
  var line = "section \"S{at}\" {100 + 100 * rng.below(5)}m 0"
  for lane in 1..lanes { line.add(" {markings[rng.below(markings.size)]} {lane}") }
  line + "\n"
}

fn connection_line(edit rng: random.Rng, name: Str, before: Int, after: Int) -> Text {
  side = if rng.below(2) == 0 { "left" } else { "right" }
  bridge: Text = if rng.below(5) == 0 { " bridge {1 + rng.below(2)}" } else { "" }
  match rng.below(6) {
    0 => "entrance {side} \"E{name}\" to {ramp_lanes(edit rng, after)}{bridge}\n"
    1 => "exit {side} \"X{name}\" from {ramp_lanes(edit rng, before)}{bridge}\n"
    else => "feed {rng.below(before)} to {rng.below(after)}{bridge}\n"
  }
}

fn ramp_lanes(edit rng: random.Rng, lanes: Int) -> Text {
  if rng.below(4) == 0 { "{rng.below(lanes)} {rng.below(lanes)}" } else { "{rng.below(lanes)}" }
}

// The plain model of routing: it lists every permitted way to make a trip.
pub fn every_way(road: Road, trip: Trip) -> List<List<Leg>> {
  trip.start_lanes.flat_map(lane => ways_onward(road, trip, trip.first, lane))
}

// Lists every permitted way to finish the trip, for a driver who enters section `at` in `enter`.
fn ways_onward(road: Road, trip: Trip, at: Int, enter: Int) -> List<List<Leg>> {
  var ways = List<List<Leg>>()
  section = road.sections[at]
  for leave in 0..section.lanes.size {
    if section.lines[min(enter, leave)..max(enter, leave)].any(line => line != :dashed) { continue }
    leg: List<Leg> = [Leg { enter, leave }]
    if at == trip.last {
      if trip.end_lanes.has(leave) { ways.push(leg) }
      continue
    }

    for feed in road.joints[at].feeds.filter(each => each.from == leave) {
      for rest in ways_onward(road, trip, at + 1, feed.to) { ways.push(leg + rest) }
    }
  }

  ways
}
