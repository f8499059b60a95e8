// Finds how much room each lane change can have on a trip.
//
// That takes many passes over the road, one for each length that's tried. So a pass only asks
// whether there's a way, and serves all the trips that have the same destination.
import ./road { Metres, Road, Section }
import ./routing { Leg, Trip }
import ./spacing

// The least of a change that a driver in some lane must have begun, to the left or else to the
// right, to finish the trip. Each is none if no amount will do. If nothing is needed, `left` is 0.
data Need { left: Int? = none, right: Int? = none }

// Notes that the trip can be finished with `begun`.
fn Need.allow(edit self, begun: Int) {
  if begun <= 0 {
    @left = max(@left else begun, begun)
  } else {
    @right = min(@right else begun, begun)
  }
}

fn need_on_entering(section: Section, room: Metres, enter: Int, leaving: [Need]) -> Need {
  (left, right) = routing.reach(section, enter)
  var need = Need {}
  for leave in left..right + 1 {
    leg = Leg { enter, leave }
    for after in [leaving[leave].left, leaving[leave].right] {
      begun = spacing.begun_before(section.length, room, leg, after else continue) else continue
      if begun == 0 { return Need { left: 0 } }
      need.allow(begun)
    }
  }

  need
}

fn needs_on_leaving(road: Road, at: Int, entering: [Need]) -> List<Need> {
  var needs = List.filled(road.sections[at].lanes.size, Need {})
  for feed in road.joints[at].feeds {
    for each in [entering[feed.to].left, entering[feed.to].right] {
      if each is some(begun) and spacing.can_follow(road, at, feed, begun) {
        needs[feed.from].allow(begun)
      }
    }
  }

  needs
}

// Returns each lane's need on entering each section of the trip.
fn needs_along(road: Road, trip: Trip, room: Metres) -> List<List<Need>> {
  count = trip.last - trip.first + 1
  var all = List.filled(count, List<Need>())
  for step in reverse 0..count {
    at = trip.first + step
    section = road.sections[at]
    leaving = if at == trip.last {
      List.filled_by(section.lanes.size, lane => {
        if trip.end_lanes.has(lane) { Need { left: 0 } } else { Need {} }
      })
    } else {
      needs_on_leaving(road, at, all[step + 1])
    }

    all[step] =
      List.filled_by(section.lanes.size, lane => need_on_entering(section, room, lane, leaving))
  }

  all
}

// Says whether each trip has a way with room. Those before `trips[from]` aren't tried.
fn try_room(road: Road, trips: [Trip], from: Int, room: Metres) -> List<Bool> {
  all = needs_along(road, trips[from], room)
  List.filled_by(trips.size, index => {
    if index < from { return false }
    needs = all[trips[index].first - trips[from].first]
    trips[index].start_lanes.any(lane => needs.get(lane)?.left == 0)
  })
}

// Returns for each trip the greatest length up to `room` at which it has a way with room, or 0. The
// trips have one destination, and are in the order of their first sections.
pub fn most_room(road: Road, trips: [Trip], room: Metres) -> List<Int> {
  var answers = List<Int>(), tried = Map<Int, List<Bool>>()
  for index in 0..trips.size {
    // Every trip halves the same range, so most of the lengths have been tried for an earlier one.
    var enough = 0, too_much = room + 1, length = Int(room)
    while enough < length {
      if not tried.has(length) { tried[length] = try_room(road, trips, index, length) }
      if tried[length][index] { enough = length } else { too_much = length }
      length = (enough + too_much) / 2
    }

    answers.push(enough)
  }

  answers
}
