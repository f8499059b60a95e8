// Finds which lanes really continue.
import ./road { Joint, Road }
import ./routing { Trip }

// What becomes of a lane at the end of its section.
pub type Fate = goes_on | exit_only | ends

pub data Prospect {
  // The fewest lane changes from here to the highway's end, or none if there's no permitted way.
  changes: Int?,
  // Some driver can use this lane on the way from the start to the end, and never change lanes.
  is_through: Bool,
  fate: Fate,
}

// Returns a prospect for each lane of each section.
pub fn survey(road: Road) -> List<List<Prospect>> {
  last = road.joints.size
  whole_road = Trip {
    first: 0,
    last,
    start_lanes: road.sections[0].all_lanes(),
    end_lanes: road.sections[last].all_lanes(),
  }

  var prospects = List<List<Prospect>>()
  for at, choices in routing.best_choices(road, whole_road) {
    lanes = List.filled_by(choices.entering.size, lane => {
      changes = choices.entering[lane]?.changes
      is_from_start =
        at == 0 or is_fed_by_through_lane(road.joints[at - 1], prospects[at - 1], lane)
      fate = if at == last { Fate.goes_on } else { fate_at(road.joints[at], lane) }
      Prospect { changes, is_through: is_from_start and changes == 0, fate }
    })

    prospects.push(lanes)
  }

  prospects
}

fn is_fed_by_through_lane(joint: Joint, before: [Prospect], lane: Int) -> Bool {
  joint.feeds.any(feed => feed.to == lane and before[feed.from].is_through)
}

fn fate_at(joint: Joint, lane: Int) -> Fate {
  if joint.feeds.any(feed => feed.from == lane) { return :goes_on }
  is_exit = joint.ramps.any(ramp => ramp.kind is :exit and ramp.highway_lanes().has(lane))
  if is_exit { :exit_only } else { :ends }
}
