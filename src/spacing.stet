// Says what it takes for a way's lane changes to have room, and where each of them lies.
//
// A change counts in the section that holds its last metre, so a way's legs keep to the lane that
// it leaves until then. A change may be under way at a joint. The number `begun` is then how many
// of its metres lie before the joint, and is negative for a change to the left. Otherwise it's 0.
import ./road { Connection, Metres, Road, Section }
import ./routing { Leg, Trip, crosses_only_dashes, distance, is_permitted, total_changes }

// `begun[i]` is for the start of `legs[i]`, and there's one more for the end of the last leg.
pub data Way { legs: List<Leg>, begun: List<Int> }

// Leads from one lane of section `at` to the next. `start` and `end` are metres from the start of
// the highway.
pub data LaneChange { at: Int, from: Int, to: Int, start: Int, end: Int }

// A section of this length has room for a leg's changes, and for what it holds of an unfinished
// one.
pub spec fn fits(length: Int, room: Int, leg: Leg, before: Int, after: Int) -> Bool {
  -room < before < room
    and -room < after < room
    and if leg.enter != leg.leave {
      // A change that's under way is the leg's first.
      (if leg.enter < leg.leave { before >= 0 } else { before <= 0 })
        and distance(leg.enter, leg.leave) * room - distance(0, before) + distance(0, after)
          <= length
    } else if before == 0 {
      distance(0, after) <= length
    } else {
      // It runs on through the whole section.
      after == if before > 0 { before + length } else { before - length }
    }
}

pub spec fn can_cross(section: Section, room: Int, leg: Leg, before: Int, after: Int) -> Bool {
  crosses_only_dashes(section, leg.enter, leg.leave)
    and fits(section.length, room, leg, before, after)
}

// Another feed of joint `at` runs along this one's `side`, on its level, with a dashed line between
// them in both sections.
pub spec fn has_feed_beside(road: Road, at: Int, feed: Connection, side: Int) -> Bool {
  0 <= at < road.joints.size
    and crosses_only_dashes(road.sections[at], feed.from, feed.from + side)
    and crosses_only_dashes(road.sections[at + 1], feed.to, feed.to + side)
    and any other in road.joints[at].feeds {
      other.from == feed.from + side and other.to == feed.to + side and other.level == feed.level
    }
}

pub spec fn carries(road: Road, at: Int, feed: Connection, begun: Int) -> Bool {
  begun == 0 or has_feed_beside(road, at, feed, if begun < 0 { -1 } else { 1 })
}

// A driver can go from lane `from` to lane `to` across joint `at`, with `begun` behind them.
pub spec fn goes_on(road: Road, at: Int, from: Int, to: Int, begun: Int) -> Bool {
  0 <= at < road.joints.size and any feed in road.joints[at].feeds {
    feed.from == from and feed.to == to and carries(road, at, feed, begun)
  }
}

// The way is permitted, and each of its changes has `room` metres to itself within the trip.
pub spec fn has_room(road: Road, trip: Trip, room: Int, legs: [Leg], begun: [Int]) -> Bool {
  is_permitted(road, trip, legs)
    and begun.size == legs.size + 1
    and begun[0] == 0
    and begun[legs.size] == 0
    and (every i in 0..legs.size {
      can_cross(road.sections[trip.first + i], room, legs[i], begun[i], begun[i + 1])
    })
    and every i in 0..legs.size - 1 {
      goes_on(road, trip.first + i, legs[i].leave, legs[i + 1].enter, begun[i + 1])
    }
}

// A Way, for claims about all of them.
pub spec data AnyWay { legs: [Leg], begun: [Int] }

pub spec fn some_way_has_room(road: Road, trip: Trip, room: Int) -> Bool {
  any way: AnyWay { has_room(road, trip, room, way.legs, way.begun) }
}

// These legs have room, and no way with room has fewer lane changes.
pub spec fn is_best_with_room(road: Road, trip: Trip, room: Int, legs: [Leg]) -> Bool {
  (any way: AnyWay {
    way.legs == legs and has_room(road, trip, room, way.legs, way.begun)
  })
    and every other: AnyWay {
      if has_room(road, trip, room, other.legs, other.begun) {
        total_changes(legs) <= total_changes(other.legs)
      }
    }
}

// A driver who can have `other` of a change behind them can also have `begun`.
pub spec fn asks_no_more(begun: Int, other: Int) -> Bool { min(0, other) <= begun <= max(0, other) }

// Returns how much of a change has to be begun before a section, if each is as late as it can be
// and `after` is begun at its end. It's none if the leg's first change wouldn't reach the section.
pub fn begun_before(length: Metres, room: Metres, leg: Leg, after: Int) -> Int? {
  claim if -room < after < room and result is some(before) {
    fits(length, room, leg, before, after)
  }

  claim every before: Int, more: Int {
    if asks_no_more(after, more) and fits(length, room, leg, before, more) {
      result is some(least) and asks_no_more(least, before)
    }
  }

  lacking = leg.changes() * room + after.abs() - length
  if lacking <= 0 { return 0 }
  if lacking >= room { return none }
  is_leftward = if leg.enter == leg.leave { after < 0 } else { leg.leave < leg.enter }
  if is_leftward { -lacking } else { lacking }
}

// A driver can follow this feed of joint `at` with `begun` of a change behind them.
pub fn can_follow(road: Road, at: Int, feed: Connection, begun: Int) -> Bool {
  proved require 0 <= at < road.joints.size and road.joints[at].feeds.has(feed)
  claim result == carries(road, at, feed, begun)

  if begun == 0 { return true }
  beside = Connection { ..feed, from: feed.from + begun.sign(), to: feed.to + begun.sign() }
  road.sections[at].lines.get(min(feed.from, beside.from)) == :dashed
    and road.sections[at + 1].lines.get(min(feed.to, beside.to)) == :dashed
    and road.joints[at].feeds.has(beside)
}

// No driver is asked to make two changes at once, to hurry one, or to make one outside the metres
// from `low` to `high`. Each change's last metre is in the section that it counts in.
pub spec fn are_spaced(
  changes: [LaneChange],
  starts: [Int],
  room: Int,
  low: Int,
  high: Int,
) -> Bool {
  every i, change in changes {
    change.end - change.start == room
      and (if i == 0 { low } else { changes[i - 1].end }) <= change.start
      and change.end <= high
      and 0 <= change.at < starts.size - 1
      and starts[change.at] < change.end <= starts[change.at + 1]
  }
}

spec fn last_end(changes: [LaneChange], low: Int) -> Int { changes.last()?.end else low }

// Lists the changes of a way that begins in section `first`. `starts` has each section's distance
// from the start of the highway.
pub fn Way.lane_changes(self, starts: [Int], first: Int, room: Metres) -> List<LaneChange> {
  proved require 0 <= first and first + @legs.size < starts.size and @begun.size == @legs.size + 1
  proved require @begun[0] == 0 and every i in 0..@legs.size {
    starts[first + i] < starts[first + i + 1]
      and fits(starts[first + i + 1] - starts[first + i], room, @legs[i], @begun[i], @begun[i + 1])
  }

  claim result.size == total_changes(@legs)
  claim are_spaced(result, starts, room, starts[first], starts[first + @legs.size])

  var changes = List<LaneChange>()
  for step, leg in @legs {
    invariant changes.size == total_changes(@legs[..step])
    invariant are_spaced(changes, starts, room, starts[first], starts[first + step])

    at = first + step
    unfinished = @begun[step + 1].abs()
    side = (leg.leave - leg.enter).sign()
    for done in 0..leg.changes() {
      invariant are_spaced(changes, starts, room, starts[first], starts[at + 1])
      invariant last_end(changes, starts[first])
        <= starts[at + 1] - unfinished - (distance(leg.enter, leg.leave) - done) * room

      start = starts[at + 1] - unfinished - (leg.changes() - done) * room
      from = leg.enter + done * side
      changes.push(LaneChange { at, from, to: from + side, start, end: start + room })
    }
  }

  changes
}
