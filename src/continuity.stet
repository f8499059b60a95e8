// Finds which lanes really continue.
import ./road { Joint, Road }
import ./routing { Trip }

// What becomes of a lane at the end of its section.
pub type Fate = goes_on | exit_only | ends

pub data Prospect {
  // The fewest lane changes from here to the highway's end, or none if there's no permitted way.
  changes: Int?,
  // Some driver can use this lane on the way from the start to the end, and never change lanes.
  is_through: Bool,
  fate: Fate,
}

// Feeds alone lead from the first section to this lane of section `at`.
pub spec fn comes_from_start(road: Road, at: Int, lane: Int) -> Bool {
  decreases at

  if not (0 < at <= road.joints.size) { return true }
  any feed in road.joints[at - 1].feeds {
    feed.to == lane and comes_from_start(road, at - 1, feed.from)
  }
}

// Feeds alone lead from this lane of section `at` to the last section.
pub spec fn runs_to_end(road: Road, at: Int, lane: Int) -> Bool {
  decreases road.joints.size - at

  if not (0 <= at < road.joints.size) { return true }
  any feed in road.joints[at].feeds { feed.from == lane and runs_to_end(road, at + 1, feed.to) }
}

pub spec fn marks_through_lanes(road: Road, at: Int, prospects: [Prospect]) -> Bool {
  0 <= at < road.sections.size
    and prospects.size == road.sections[at].lanes.size
    and every lane, prospect in prospects {
      (prospect.changes == 0) == runs_to_end(road, at, lane)
        and prospect.is_through
          == (comes_from_start(road, at, lane) and runs_to_end(road, at, lane))
    }
}

proof fn whole_road_runs_to_end(road: Road, trip: Trip, at: Int) {
  require trip.last == road.joints.size, 0 <= at <= trip.last
  require every lane in 0..road.sections[trip.last].lanes.size { trip.end_lanes.has(lane) }
  claim every lane in 0..road.sections[at].lanes.size {
    routing.needs_no_change(road, trip, at, lane) == runs_to_end(road, at, lane)
  }

  decreases trip.last - at

  if at < trip.last { whole_road_runs_to_end(road, trip, at + 1) }
}

// Returns a prospect for each lane of each section.
pub fn survey(road: Road) -> List<List<Prospect>> {
  claim result.size == road.sections.size
  claim every at, lanes in result { marks_through_lanes(road, at, lanes) }

  last = road.joints.size
  whole_road = Trip {
    first: 0,
    last,
    start_lanes: road.sections[0].all_lanes(),
    end_lanes: road.sections[last].all_lanes(),
  }

  var prospects = List<List<Prospect>>()
  for at, choices in routing.best_choices(road, whole_road) {
    invariant prospects.size == at
      and every done in 0..at { marks_through_lanes(road, done, prospects[done]) }

    proof whole_road_runs_to_end(road, whole_road, at)
    prove choices.entering.size == road.sections[at].lanes.size
    prove every lane, choice in choices.entering {
      (choice?.changes == 0) == runs_to_end(road, at, lane)
    }

    lanes = List.filled_by(choices.entering.size, lane => {
      changes = choices.entering[lane]?.changes
      is_from_start =
        at == 0 or is_fed_by_through_lane(road.joints[at - 1], prospects[at - 1], lane)
      fate = if at == last { Fate.goes_on } else { fate_at(road.joints[at], lane) }
      Prospect { changes, is_through: is_from_start and changes == 0, fate }
    })

    prove marks_through_lanes(road, at, lanes)
    prospects.push(lanes)
  }

  prospects
}

// Says for each lane of each section whether a permitted way leads there from the first section.
pub fn reached_from_start(road: Road) -> List<List<Bool>> {
  var reached: List<List<Bool>> = [List.filled(road.sections[0].lanes.size, true)]
  for at, joint in road.joints {
    section = road.sections[at + 1]
    var lanes = List.filled(section.lanes.size, false)
    for feed in joint.feeds {
      if not reached[at][feed.from] or lanes[feed.to] { continue }
      (left, right) = routing.reach(section, feed.to)
      for lane in left..=right { lanes[lane] = true }
    }

    reached.push(lanes)
  }

  reached
}

fn is_fed_by_through_lane(joint: Joint, before: [Prospect], lane: Int) -> Bool {
  joint.feeds.any(feed => feed.to == lane and before[feed.from].is_through)
}

fn fate_at(joint: Joint, lane: Int) -> Fate {
  if joint.feeds.any(feed => feed.from == lane) { return :goes_on }
  is_exit = joint.ramps.any(ramp => ramp.kind is :exit and ramp.highway_lanes().has(lane))
  if is_exit { :exit_only } else { :ends }
}
