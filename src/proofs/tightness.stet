// What the table of needs has to hold, and why it shows exactly which trips have room.
part of tightness

spec fn Need.holds(self, begun: Int) -> Bool { @left == begun or @right == begun }

// A driver who can have `begun` behind them meets this need.
spec fn Need.serves(self, begun: Int) -> Bool {
  (@left is some(left) and asks_no_more(left, begun))
    or (@right is some(right) and asks_no_more(right, begun))
}

spec fn Need.is_within(self, room: Int) -> Bool {
  -room < (@left else 0) and (@right else 0) < room
}

spec fn is_sound_on_entering(
  section: Section,
  room: Int,
  enter: Int,
  leaving: [Need],
  need: Need,
) -> Bool {
  need.is_within(room) and every before: Int {
    if need.holds(before) {
      any leave in 0..leaving.size {
        any after: Int {
          leaving[leave].holds(after)
            and can_cross(section, room, Leg { enter, leave }, before, after)
        }
      }
    }
  }
}

// Every leg that leaves by a lane before `limit` has been weighed.
spec fn is_least_on_entering(
  section: Section,
  room: Int,
  enter: Int,
  leaving: [Need],
  need: Need,
  limit: Int,
) -> Bool {
  every leg: Leg, before: Int, after: Int {
    if leg.enter == enter
        and 0 <= leg.leave < min(limit, leaving.size)
        and leaving[leg.leave].serves(after)
        and can_cross(section, room, leg, before, after) {
      need.serves(before)
    }
  }
}

spec fn is_sound_on_leaving(road: Road, at: Int, leaving: [Need], entering: [Need]) -> Bool {
  every from in 0..leaving.size {
    every begun: Int {
      if leaving[from].holds(begun) {
        any to in 0..entering.size {
          entering[to].holds(begun) and goes_on(road, at, from, to, begun)
        }
      }
    }
  }
}

spec fn has_weighed(
  road: Road,
  at: Int,
  leaving: [Need],
  entering: [Need],
  feed: Connection,
) -> Bool {
  0 <= feed.from < leaving.size and 0 <= feed.to < entering.size and every begun: Int {
    if entering[feed.to].serves(begun) and spacing.carries(road, at, feed, begun) {
      leaving[feed.from].serves(begun)
    }
  }
}

// A driver who enters section `at` in lane `enter`, with `before` behind them, can finish the trip.
spec fn can_finish(road: Road, trip: Trip, room: Int, at: Int, enter: Int, before: Int) -> Bool {
  decreases trip.last - at

  0 <= at <= trip.last
    and trip.last < road.sections.size
    and any leave in 0..road.sections[at].lanes.size {
      any after: Int {
        can_cross(road.sections[at], room, Leg { enter, leave }, before, after)
          and if at == trip.last {
            after == 0 and trip.end_lanes.has(leave)
          } else {
            any to in 0..road.sections[at + 1].lanes.size {
              goes_on(road, at, leave, to, after)
                and can_finish(road, trip, room, at + 1, to, after)
            }
          }
      }
    }
}

// The same, for one who leaves section `at` by lane `leave`.
spec fn can_finish_after(
  road: Road,
  trip: Trip,
  room: Int,
  at: Int,
  leave: Int,
  after: Int,
) -> Bool {
  0 <= at <= trip.last
    and trip.last < road.sections.size
    and if at == trip.last {
      after == 0 and trip.end_lanes.has(leave)
    } else {
      any to in 0..road.sections[at + 1].lanes.size {
        goes_on(road, at, leave, to, after) and can_finish(road, trip, room, at + 1, to, after)
      }
    }
}

spec fn are_entering_needs(road: Road, trip: Trip, room: Int, at: Int, needs: [Need]) -> Bool {
  0 <= at < road.sections.size
    and needs.size == road.sections[at].lanes.size
    and every lane in 0..needs.size {
      needs[lane].is_within(room) and every begun: Int {
        (if needs[lane].holds(begun) { can_finish(road, trip, room, at, lane, begun) })
          and if can_finish(road, trip, room, at, lane, begun) { needs[lane].serves(begun) }
      }
    }
}

spec fn are_leaving_needs(road: Road, trip: Trip, room: Int, at: Int, needs: [Need]) -> Bool {
  0 <= at < road.sections.size
    and needs.size == road.sections[at].lanes.size
    and every lane in 0..needs.size {
      needs[lane].is_within(room) and every begun: Int {
        (if needs[lane].holds(begun) { can_finish_after(road, trip, room, at, lane, begun) })
          and if can_finish_after(road, trip, room, at, lane, begun) { needs[lane].serves(begun) }
      }
    }
}

// The needs are right from step `done` of the trip to its end.
spec fn is_solved(road: Road, trip: Trip, room: Int, all: [List<Need>], done: Int) -> Bool {
  trip.last < road.sections.size
    and all.size == trip.last - trip.first + 1
    and 0 <= done
    and every step in done..all.size {
      are_entering_needs(road, trip, room, trip.first + step, all[step])
    }
}

proof fn crosses_joint(
  road: Road,
  trip: Trip,
  room: Metres,
  at: Int,
  leaving: [Need],
  entering: [Need],
) {
  require 0 <= at < trip.last,
    trip.last < road.sections.size,
    are_entering_needs(road, trip, room, at + 1, entering)
  require leaving.size == road.sections[at].lanes.size,
    is_sound_on_leaving(road, at, leaving, entering)
  require every feed in road.joints[at].feeds { has_weighed(road, at, leaving, entering, feed) }
  claim are_leaving_needs(road, trip, room, at, leaving)

  prove every lane in 0..leaving.size { leaving[lane].is_within(room) } by {
    prove if leaving[lane].left is some(left) { leaving[lane].holds(left) }
    prove if leaving[lane].right is some(right) { leaving[lane].holds(right) }
  }
}

proof fn crosses_section(
  road: Road,
  trip: Trip,
  room: Metres,
  at: Int,
  entering: [Need],
  leaving: [Need],
) {
  require 0 <= at <= trip.last,
    trip.last < road.sections.size,
    are_leaving_needs(road, trip, room, at, leaving)
  require entering.size == leaving.size
  require every lane in 0..entering.size {
    is_sound_on_entering(road.sections[at], room, lane, leaving, entering[lane])
      and is_least_on_entering(road.sections[at], room, lane, leaving, entering[lane], leaving.size)
  }

  claim are_entering_needs(road, trip, room, at, entering)
}

// The way has room from section `at` to the trip's end, and its first leg is in that section.
spec fn is_rest(road: Road, trip: Trip, room: Int, at: Int, way: AnyWay) -> Bool {
  0 <= at <= trip.last
    and trip.last < road.sections.size
    and way.legs.size == trip.last - at + 1
    and way.begun.size == way.legs.size + 1
    and way.begun[way.legs.size] == 0
    and trip.end_lanes.has(way.legs[way.legs.size - 1].leave)
    and (every i in 0..way.legs.size {
      can_cross(road.sections[at + i], room, way.legs[i], way.begun[i], way.begun[i + 1])
    })
    and every i in 0..way.legs.size - 1 {
      goes_on(road, at + i, way.legs[i].leave, way.legs[i + 1].enter, way.begun[i + 1])
    }
}

spec fn has_rest(road: Road, trip: Trip, room: Int, at: Int, enter: Int, before: Int) -> Bool {
  any way: AnyWay {
    is_rest(road, trip, room, at, way) and way.legs[0].enter == enter and way.begun[0] == before
  }
}

proof fn add_first_leg(
  road: Road,
  trip: Trip,
  room: Metres,
  at: Int,
  leg: Leg,
  before: Int,
  rest: AnyWay,
) {
  require 0 <= at, is_rest(road, trip, room, at + 1, rest)
  require can_cross(road.sections[at], room, leg, before, rest.begun[0])
  require goes_on(road, at, leg.leave, rest.legs[0].enter, rest.begun[0])
  claim has_rest(road, trip, room, at, leg.enter, before)

  prove is_rest(road, trip, room, at, AnyWay {
    legs: [leg] + rest.legs,
    begun: [before] + rest.begun,
  })
}

proof fn finishing_makes_a_way(
  road: Road,
  trip: Trip,
  room: Metres,
  at: Int,
  enter: Int,
  before: Int,
) {
  require can_finish(road, trip, room, at, enter, before)
  claim has_rest(road, trip, room, at, enter, before)
  decreases trip.last - at

  section = road.sections[at]
  if at == trip.last {
    prove every leave in 0..section.lanes.size {
      if can_cross(section, room, Leg { enter, leave }, before, 0) and trip.end_lanes.has(leave) {
        has_rest(road, trip, room, at, enter, before)
      }
    } by {
      prove is_rest(road, trip, room, at, AnyWay {
        legs: [Leg { enter, leave }],
        begun: [before, 0],
      })
    }
  } else {
    prove every leg: Leg, after: Int, to: Int {
      if can_cross(section, room, leg, before, after)
          and goes_on(road, at, leg.leave, to, after)
          and can_finish(road, trip, room, at + 1, to, after) {
        has_rest(road, trip, room, at, leg.enter, before)
      }
    } by {
      finishing_makes_a_way(road, trip, room, at + 1, to, after)
      prove every rest: AnyWay {
        if is_rest(road, trip, room, at + 1, rest)
            and rest.legs[0].enter == to
            and rest.begun[0] == after {
          has_rest(road, trip, room, at, leg.enter, before)
        }
      } by {
        add_first_leg(road, trip, room, at, leg, before, rest)
      }
    }
  }
}

proof fn a_way_finishes(road: Road, whole: Trip, room: Metres, trip: Trip, way: AnyWay, step: Int) {
  require routing.is_tail_of(trip, whole),
    has_room(road, trip, room, way.legs, way.begun),
    0 <= step < way.legs.size
  claim can_finish(road, whole, room, trip.first + step, way.legs[step].enter, way.begun[step])
  decreases way.legs.size - step

  if step + 1 < way.legs.size { a_way_finishes(road, whole, room, trip, way, step + 1) }
}

spec fn needs_nothing(needs: [Need], lane: Int) -> Bool {
  0 <= lane < needs.size and needs[lane].left == 0
}

proof fn shows_room(road: Road, whole: Trip, room: Metres, all: [List<Need>], trip: Trip) {
  require is_solved(road, whole, room, all, 0), routing.is_tail_of(trip, whole)
  claim some_way_has_room(road, trip, room)
    == any lane in trip.start_lanes { needs_nothing(all[trip.first - whole.first], lane) }

  needs = all[trip.first - whole.first]
  prove every way: AnyWay {
    if has_room(road, trip, room, way.legs, way.begun) { needs_nothing(needs, way.legs[0].enter) }
  } by {
    a_way_finishes(road, whole, room, trip, way, 0)
  }

  prove every lane in trip.start_lanes {
    if needs_nothing(needs, lane) { some_way_has_room(road, trip, room) }
  } by {
    finishing_makes_a_way(road, whole, room, trip.first, lane, 0)
    prove every way: AnyWay {
      if is_rest(road, whole, room, trip.first, way)
          and way.legs[0].enter == lane
          and way.begun[0] == 0 {
        has_room(road, trip, room, way.legs, way.begun)
      }
    }
  }
}

spec fn are_verdicts(road: Road, trips: [Trip], from: Int, room: Int, verdicts: [Bool]) -> Bool {
  0 <= from and verdicts.size == trips.size and every index in from..trips.size {
    verdicts[index] == some_way_has_room(road, trips[index], room)
  }
}

spec fn shortened(begun: Int, by_metres: Int) -> Int {
  if begun < 0 { min(0, begun + by_metres) } else { max(0, begun - by_metres) }
}

// Each change can end where it did, and start later.
proof fn less_room_will_do(road: Road, trip: Trip, room: Int, less: Int) {
  require 1 <= less <= room, some_way_has_room(road, trip, room)
  claim some_way_has_room(road, trip, less)

  prove every way: AnyWay {
    if has_room(road, trip, room, way.legs, way.begun) { some_way_has_room(road, trip, less) }
  } by {
    shorter = AnyWay {
      legs: way.legs,
      begun: way.begun.map(begun => shortened(begun, room - less)),
    }

    // Each section still has room for its leg, once the changes are shortened.
    prove every i in 0..way.legs.size {
      can_cross(
        road.sections[trip.first + i],
        less,
        way.legs[i],
        shorter.begun[i],
        shorter.begun[i + 1],
      )
    }

    prove has_room(road, trip, less, shorter.legs, shorter.begun)
  }
}

proof fn brackets_most_room(road: Road, trip: Trip, room: Metres, most: Int) {
  require 0 <= most <= room, most == 0 or some_way_has_room(road, trip, most)
  require most == room or not some_way_has_room(road, trip, most + 1)
  claim is_most_room(road, trip, room, most)

  prove every length in 1..most + 1 { some_way_has_room(road, trip, length) } by {
    less_room_will_do(road, trip, most, length)
  }
}
