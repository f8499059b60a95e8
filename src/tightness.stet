// Finds how much room each lane change can have on a trip.
//
// That takes many passes over the road, one for each length that's tried. So a pass only asks
// whether there's a way, and serves all the trips that have the same destination.
part proofs/tightness

import ./road { Connection, Metres, Road, Section }
import ./routing { Leg, Trip }
import ./spacing { AnyWay, asks_no_more, can_cross, goes_on, has_room, some_way_has_room }

// The least of a change that a driver in some lane must have begun, to the left or else to the
// right, to finish the trip. Each is none if no amount will do. If nothing is needed, `left` is 0.
data Need { left: Int? = none, right: Int? = none } where (left else 0) <= 0, (right else 1) > 0

// Notes that the trip can be finished with `begun`.
fn Need.allow(edit self, begun: Int) {
  claim every other: Int {
    @serves(other) == ((old self).serves(other) or asks_no_more(begun, other))
  }

  claim every other: Int {
    if @holds(other) { (old self).holds(other) or other == begun }
  }

  if begun <= 0 {
    @left = max(@left else begun, begun)
  } else {
    @right = min(@right else begun, begun)
  }
}

fn need_on_entering(section: Section, room: Metres, enter: Int, leaving: [Need]) -> Need {
  proved require leaving.size == section.lanes.size
    and every rest in leaving { rest.is_within(room) }
  claim is_sound_on_entering(section, room, enter, leaving, result)
  claim is_least_on_entering(section, room, enter, leaving, result, leaving.size)

  (left, right) = routing.reach(section, enter)
  var need = Need {}
  for leave in left..right + 1 {
    invariant is_least_on_entering(section, room, enter, leaving, need, leave)

    leg = Leg { enter, leave }
    for after in [leaving[leave].left, leaving[leave].right] {
      begun = spacing.begun_before(section.length, room, leg, after else continue) else continue
      if begun == 0 { return Need { left: 0 } }
      need.allow(begun)
    }
  }

  need
}

fn needs_on_leaving(road: Road, at: Int, entering: [Need]) -> List<Need> {
  proved require 0 <= at < road.joints.size and entering.size == road.sections[at + 1].lanes.size
  claim result.size == road.sections[at].lanes.size
  claim is_sound_on_leaving(road, at, result, entering)
  claim every feed in road.joints[at].feeds { has_weighed(road, at, result, entering, feed) }

  var needs = List.filled(road.sections[at].lanes.size, Need {})
  for feed in road.joints[at].feeds {
    Need { left, right } = entering[feed.to]
    if left is some(begun) and spacing.can_follow(road, at, feed, begun) {
      needs[feed.from].allow(begun)
    }

    if right is some(begun) and spacing.can_follow(road, at, feed, begun) {
      needs[feed.from].allow(begun)
    }
  }

  needs
}

// Returns each lane's need on entering each section of the trip.
fn needs_along(road: Road, trip: Trip, room: Metres) -> List<List<Need>> {
  require trip.last < road.sections.size
  claim is_solved(road, trip, room, result, 0)

  count = trip.last - trip.first + 1
  var all = List.filled(count, List<Need>())
  for step in reverse 0..count {
    invariant is_solved(road, trip, room, all, step)

    at = trip.first + step
    section = road.sections[at]
    leaving = if at == trip.last {
      List.filled_by(section.lanes.size, lane => {
        if trip.end_lanes.has(lane) { Need { left: 0 } } else { Need {} }
      })
    } else {
      needs_on_leaving(road, at, all[step + 1])
    }

    prove are_leaving_needs(road, trip, room, at, leaving) by {
      if at < trip.last { crosses_joint(road, trip, room, at, leaving, all[step + 1]) }
    }

    all[step] =
      List.filled_by(section.lanes.size, lane => need_on_entering(section, room, lane, leaving))
    proof crosses_section(road, trip, room, at, all[step], leaving)
  }

  all
}

// Says whether each trip has a way with room. Those before `trips[from]` aren't tried.
fn try_room(road: Road, trips: [Trip], from: Int, room: Metres) -> List<Bool> {
  proved require routing.share_destination(trips)
  claim are_verdicts(road, trips, from, room, result)

  all = needs_along(road, trips[from], room)
  List.filled_by(trips.size, index => {
    if index < from { return false }
    needs = all[trips[index].first - trips[from].first]
    proof shows_room(road, trips[from], room, all, trips[index])
    trips[index].start_lanes.any(lane => needs.get(lane)?.left == 0)
  })
}

// `most` is the greatest length up to `room` at which some way has room, or 0.
pub spec fn is_most_room(road: Road, trip: Trip, room: Int, most: Int) -> Bool {
  0 <= most <= room
    and every length in 1..room + 1 { some_way_has_room(road, trip, length) == (length <= most) }
}

// Returns for each trip the greatest length up to `room` at which it has a way with room, or 0. The
// trips have one destination, and are in the order of their first sections.
pub fn most_room(road: Road, trips: [Trip], room: Metres) -> List<Int> {
  proved require routing.share_destination(trips)
  claim result.size == trips.size
  claim every index, most in result { is_most_room(road, trips[index], room, most) }

  var answers = List<Int>(), tried = Map<Int, List<Bool>>()
  for index in 0..trips.size {
    invariant answers.size == index
    invariant every length, verdicts in tried { are_verdicts(road, trips, index, length, verdicts) }

    // Every trip halves the same range, so most of the lengths have been tried for an earlier one.
    var enough = 0, too_much = room + 1, length = Int(room)
    while enough < length {
      invariant 0 <= enough <= length < too_much <= room + 1
        and (enough < length or too_much == enough + 1)

      // The answer is at least `enough`, and less than `too_much`.
      invariant enough == 0 or some_way_has_room(road, trips[index], enough)
      invariant too_much > room or not some_way_has_room(road, trips[index], too_much)
      invariant every known, verdicts in tried { are_verdicts(road, trips, index, known, verdicts) }

      if not tried.has(length) { tried[length] = try_room(road, trips, index, length) }
      if tried[length][index] { enough = length } else { too_much = length }
      length = (enough + too_much) / 2
    }

    proof brackets_most_room(road, trips[index], room, enough)
    answers.push(enough)
  }

  answers
}
