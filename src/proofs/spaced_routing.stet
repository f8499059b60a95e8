// What the table of choices has to hold, and why no way with room can beat it.
part of spaced_routing

// One of the choices serves a driver in `lane` with `begun` behind them, in at most `changes`.
spec fn offers(choices: [Choice], lane: Int, begun: Int, changes: Int) -> Bool {
  any choice in choices {
    choice.lane == lane and choice.changes <= changes and asks_no_more(choice.begun, begun)
  }
}

spec fn can_enter(section: Section, room: Int, choice: Choice, leaving: [Choice]) -> Bool {
  rest = leaving.get(choice.next) else return false
  can_cross(section, room, Leg { enter: choice.lane, leave: rest.lane }, choice.begun, rest.begun)
    and choice.changes == distance(choice.lane, rest.lane) + rest.changes
}

// Every leg that could lead to `rest` has been weighed.
spec fn has_weighed(section: Section, room: Int, entering: [Choice], rest: Choice) -> Bool {
  every leg: Leg, before: Int, after: Int {
    if leg.leave == rest.lane
        and asks_no_more(rest.begun, after)
        and can_cross(section, room, leg, before, after) {
      offers(entering, leg.enter, before, distance(leg.enter, leg.leave) + rest.changes)
    }
  }
}

spec fn crosses_best(section: Section, room: Int, entering: [Choice], leaving: [Choice]) -> Bool {
  (every choice in entering { can_enter(section, room, choice, leaving) })
    and every rest in leaving { has_weighed(section, room, entering, rest) }
}

spec fn can_leave(road: Road, at: Int, choice: Choice, entering: [Choice]) -> Bool {
  rest = entering.get(choice.next) else return false
  goes_on(road, at, choice.lane, rest.lane, rest.begun)
    and choice.begun == rest.begun
    and choice.changes == rest.changes
}

spec fn leaves_best(road: Road, at: Int, leaving: [Choice], entering: [Choice]) -> Bool {
  (every choice in leaving { can_leave(road, at, choice, entering) }) and every rest in entering {
    every lane: Int {
      if goes_on(road, at, lane, rest.lane, rest.begun) {
        offers(leaving, lane, rest.begun, rest.changes)
      }
    }
  }
}

spec fn arrives_best(road: Road, trip: Trip, leaving: [Choice]) -> Bool {
  trip.last < road.sections.size
    and (every choice in leaving {
      trip.end_lanes.has(choice.lane) and choice.begun == 0 and choice.changes == 0
    })
    and every lane in 0..road.sections[trip.last].lanes.size {
      if trip.end_lanes.has(lane) { offers(leaving, lane, 0, 0) }
    }
}

// The choices are the best ones, from step `done` of the trip to its end.
spec fn is_solved(road: Road, trip: Trip, room: Int, all: [Choices], done: Int) -> Bool {
  trip.last < road.sections.size
    and all.size == trip.last - trip.first + 1
    and 0 <= done
    and (every step in done..all.size {
      crosses_best(road.sections[trip.first + step], room, all[step].entering, all[step].leaving)
    })
    and (every step in done..all.size - 1 {
      leaves_best(road, trip.first + step, all[step].leaving, all[step + 1].entering)
    })
    and if done < all.size { arrives_best(road, trip, all[all.size - 1].leaving) }
}

// From any step on, the table has a choice that's as good as the rest of a way with room.
proof fn no_way_beats(
  road: Road,
  trip: Trip,
  room: Metres,
  all: [Choices],
  way: AnyWay,
  step: Int,
) {
  require is_solved(road, trip, room, all, 0), has_room(road, trip, room, way.legs, way.begun)
  require 0 <= step < way.legs.size
  claim offers(
    all[step].entering,
    way.legs[step].enter,
    way.begun[step],
    total_changes(way.legs[step..]),
  )
  decreases way.legs.size - step

  leg = way.legs[step]
  if step + 1 < way.legs.size {
    no_way_beats(road, trip, room, all, way, step + 1)
    prove leaves_best(road, trip.first + step, all[step].leaving, all[step + 1].entering)
  }

  prove offers(
    all[step].leaving,
    leg.leave,
    way.begun[step + 1],
    total_changes(way.legs[step + 1..]),
  )
  prove can_cross(road.sections[trip.first + step], room, leg, way.begun[step], way.begun[step + 1])
  prove crosses_best(road.sections[trip.first + step], room, all[step].entering, all[step].leaving)
}
