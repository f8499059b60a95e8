// Slow, plain searches that say what should be found on a road, for the tests of other modules.
import ./road { Road }
import ./routing { Leg, Trip }

// The plain model of routing: it lists every permitted way to make a trip.
pub fn every_way(road: Road, trip: Trip) -> List<List<Leg>> {
  trip.start_lanes.flat_map(lane => ways_onward(road, trip, trip.first, lane))
}

// Lists every permitted way to finish the trip, for a driver who enters section `at` in `enter`.
fn ways_onward(road: Road, trip: Trip, at: Int, enter: Int) -> List<List<Leg>> {
  var ways = List<List<Leg>>()
  section = road.sections[at]
  for leave in 0..section.lanes.size {
    if section.lines[min(enter, leave)..max(enter, leave)].any(line => line != :dashed) { continue }
    leg: List<Leg> = [Leg { enter, leave }]
    if at == trip.last {
      if trip.end_lanes.has(leave) { ways.push(leg) }
      continue
    }

    for feed in road.joints[at].feeds.filter(each => each.from == leave) {
      for rest in ways_onward(road, trip, at + 1, feed.to) { ways.push(leg + rest) }
    }
  }

  ways
}

pub fn lines_crossed(legs: [Leg]) -> Int {
  legs.sum(leg => max(leg.enter, leg.leave) - min(leg.enter, leg.leave))
}

// Returns the way with the fewest lane changes, and settles ties as NOTES.md says.
pub fn chosen_way(road: Road, trip: Trip) -> List<Leg>? {
  ways = every_way(road, trip)
  ways.min_by(legs => {
    (lines_crossed(legs), legs.map(leg => (leg.enter, lines_crossed([leg]), leg.leave)))
  })
}

// Lists every chain of lanes that feed each other from the first section to the last.
pub fn unbroken_chains(road: Road) -> List<List<Int>> {
  var chains = road.sections[0].all_lanes().map(lane => List.filled(1, lane))
  for at, joint in road.joints {
    chains = chains.flat_map(chain => {
      joint.feeds.filter(feed => feed.from == chain[at]).map(feed => chain + [feed.to])
    })
  }

  chains
}

fn ways(
  road: Road,
  first: Size,
  last: Size,
  start_lanes: [Int],
  end_lanes: [Int],
) -> List<List<Leg>> {
  every_way(road, Trip { first, last, start_lanes, end_lanes })
}

fn all_meet(ours: [List<Leg>], theirs: [List<Leg>]) -> Bool {
  ours.size > 0 and theirs.size > 0 and ours.all(one => theirs.all(other => meet(one, other)))
}

fn meet(one: [Leg], other: [Leg]) -> Bool {
  for i, leg in one {
    if (leg.enter - other[i].enter) * (leg.leave - other[i].leave) <= 0 { return true }
  }

  false
}

pub data PlainWeave { first: Int, last: Int, label: Text }

pub fn weaves(road: Road, longest: Int) -> List<PlainWeave> {
  var expected = List<PlainWeave>()
  for at, joint in road.joints {
    for entrance in joint.ramps.filter(ramp => ramp.kind is :entrance) {
      on_ramp = entrance.connections.map(each => each.to)
      upstream = joint.feeds.map(feed => feed.to)
      for last in at + 1..road.joints.size {
        length = road.sections[at + 1..=last].sum(section => Int(section.length))
        onward = road.joints[last].feeds.map(feed => feed.from)
        for exit in road.joints[last].ramps.filter(
          ramp => ramp.kind is :exit and length <= longest
        ) {
          off_ramp = exit.connections.map(each => each.from)
          if all_meet(
            ways(road, at + 1, last, on_ramp, onward),
            ways(road, at + 1, last, upstream, off_ramp),
          )
              or all_meet(
                ways(road, at + 1, last, on_ramp, off_ramp),
                ways(road, at + 1, last, upstream, onward),
              ) {
            kind = if entrance.side == exit.side { "weave" } else { "two-sided weave" }
            label = "{entrance.name} → {exit.name}: {length} m {kind}"
            expected.push(PlainWeave { first: at + 1, last, label })
          }
        }
      }
    }
  }

  expected
}
