// Finds a way with the fewest lane changes among those that have room.
//
// Like routing, it works back from the trip's last section. But a lane has no single best choice
// here, since one with fewer changes may need a change to be begun earlier. So it keeps every
// choice that no other is as good as in both respects.
part proofs/spaced_routing

import ./road { Metres, Road, Section, StraightFeeds }
import ./routing { Leg, Trip, distance, total_changes }
import ./spacing { AnyWay, Way, asks_no_more, can_cross, goes_on, has_room }

// A driver in `lane` with `begun` of a change behind them can finish the trip in `changes` more.
// `next` is the index of the choice that they go on with.
data Choice { lane: Int, begun: Int, changes: Int, next: Size }

// A choice on entering a section goes on with one on leaving it, and that with one on entering the
// next section.
data Choices { entering: List<Choice>, leaving: List<Choice> }

fn Choice.is_as_good_as(self, other: Choice) -> Bool {
  @lane == other.lane
    and @changes <= other.changes
    and min(0, other.begun) <= @begun <= max(0, other.begun)
}

// Drops each choice that an earlier one is as good as.
fn thin_out(choices: [Choice]) -> List<Choice> {
  claim every choice in result { choices.has(choice) }
  claim every choice in choices { offers(result, choice.lane, choice.begun, choice.changes) }

  var kept = List<Choice>()
  for choice in choices {
    if not kept.any(earlier => earlier.is_as_good_as(choice)) { kept.push(choice) }
  }

  kept
}

// Adds a choice for each lane from which a driver can cross the section to `leaving[next]`.
fn add_crossings(
  edit choices: List<Choice>,
  section: Section,
  room: Metres,
  leaving: [Choice],
  next: Size,
) {
  proved require next < leaving.size and -room < leaving[next].begun < room
  proved require every choice in choices { can_enter(section, room, choice, leaving) }
  claim every choice in choices { can_enter(section, room, choice, leaving) }
  claim every choice in old choices { choices.has(choice) }
  claim has_weighed(section, room, choices, leaving[next])

  rest = leaving[next]
  (left, right) = routing.reach(section, rest.lane)
  for lane in left..right + 1 {
    invariant every other: Leg, before: Int, after: Int {
      if other.enter < lane
          and other.leave == rest.lane
          and asks_no_more(rest.begun, after)
          and can_cross(section, room, other, before, after) {
        offers(choices, other.enter, before, distance(other.enter, other.leave) + rest.changes)
      }
    }

    leg = Leg { enter: lane, leave: rest.lane }
    begun = spacing.begun_before(section.length, room, leg, rest.begun) else continue
    choices.push(Choice { lane, begun, changes: leg.changes() + rest.changes, next })
  }
}

fn choose_on_entering(section: Section, room: Metres, leaving: [Choice]) -> List<Choice> {
  proved require every rest in leaving { -room < rest.begun < room }
  claim crosses_best(section, room, result, leaving)

  var choices = List<Choice>()
  for next in 0..leaving.size {
    invariant every choice in choices { can_enter(section, room, choice, leaving) }
    invariant every done in 0..next { has_weighed(section, room, choices, leaving[done]) }

    add_crossings(edit choices, section, room, leaving, next)
  }

  // This order settles ties: the nearer lane to leave by, and then the left one. The sort is
  // stable, so after that it's the order of a fork's branches, and so on through the later
  // sections.
  thin_out(choices.sorted_by(choice => {
    leave = leaving[choice.next].lane
    (choice.lane, choice.changes, (choice.lane - leave).abs(), leave)
  }))
}

// A fork's straight branch comes first, and then the others from left to right.
fn choose_on_leaving(
  road: Road,
  straight: StraightFeeds,
  at: Int,
  entering: [Choice],
) -> List<Choice> {
  claim leaves_best(road, at, result, entering)

  var straight_on = List<Choice>(), bending = List<Choice>()
  for next, rest in entering {
    for feed in road.joints[at].feeds {
      if feed.to == rest.lane and spacing.can_follow(road, at, feed, rest.begun) {
        choice = Choice { ..rest, lane: feed.from, next }
        if straight.has((at, feed.from, feed.to)) {
          straight_on.push(choice)
        } else {
          bending.push(choice)
        }
      }
    }
  }

  straight_on + bending
}

fn choose_on_arriving(road: Road, trip: Trip) -> List<Choice> {
  claim arrives_best(road, trip, result)

  lanes = road.sections[trip.last].all_lanes().filter(lane => trip.end_lanes.has(lane))
  lanes.map(lane => Choice { lane, begun: 0, changes: 0, next: 0 })
}

// Returns the choices in each section of the trip, from its first to its last.
fn best_choices(road: Road, trip: Trip, room: Metres, straight: StraightFeeds) -> List<Choices> {
  require trip.last < road.sections.size
  claim is_solved(road, trip, room, result, 0)

  count = trip.last - trip.first + 1
  var all = List.filled(count, Choices { entering: [], leaving: [] })
  for step in reverse 0..count {
    invariant is_solved(road, trip, room, all, step)

    at = trip.first + step
    leaving = if at == trip.last {
      choose_on_arriving(road, trip)
    } else {
      choose_on_leaving(road, straight, at, all[step + 1].entering)
    }

    all[step] = Choices { entering: choose_on_entering(road.sections[at], room, leaving), leaving }
  }

  all
}

// Returns the index of the best choice to start with. No change can be begun before the trip is.
fn choose_start(trip: Trip, entering: [Choice]) -> Size? {
  claim if result is some(index) {
    index < entering.size
      and entering[index].begun == 0
      and trip.start_lanes.has(entering[index].lane)
  }

  claim every choice in entering {
    if choice.begun == 0 and trip.start_lanes.has(choice.lane) {
      result is some(index) and entering[index].changes <= choice.changes
    }
  }

  var best: Size? = none
  for index, choice in entering {
    if choice.begun != 0 or not trip.start_lanes.has(choice.lane) { continue }
    if best is some(known) and entering[known].changes <= choice.changes { continue }
    best = index
  }

  best
}

// Drives the trip from the choice `start`.
fn follow(road: Road, trip: Trip, room: Metres, all: [Choices], start: Size) -> Way {
  proved require is_solved(road, trip, room, all, 0) and start < all[0].entering.size
  spec first = all[0].entering[start]
  proved require first.begun == 0 and trip.start_lanes.has(first.lane)
  claim has_room(road, trip, room, result.legs, result.begun)
  claim total_changes(result.legs) == first.changes

  var legs = List<Leg>(), begun: List<Int> = [0], next = start
  for step, choices in all {
    invariant legs.size == step and begun.size == step + 1 and begun[0] == 0
    invariant if step == 0 { next == start } else { legs[0].enter == first.lane }
    invariant if step < all.size {
      next < all[step].entering.size
        and all[step].entering[next].begun == begun[step]
        and total_changes(legs) + all[step].entering[next].changes == first.changes
        and if step > 0 {
          goes_on(
            road,
            trip.first + step - 1,
            legs[step - 1].leave,
            all[step].entering[next].lane,
            begun[step],
          )
        }
    } else {
      total_changes(legs) == first.changes
        and begun[step] == 0
        and trip.end_lanes.has(legs[step - 1].leave)
    }

    invariant every i in 0..step {
      can_cross(road.sections[trip.first + i], room, legs[i], begun[i], begun[i + 1])
    }

    invariant every i in 0..step - 1 {
      goes_on(road, trip.first + i, legs[i].leave, legs[i + 1].enter, begun[i + 1])
    }

    entering = choices.entering[next]
    leaving = choices.leaving[entering.next]
    legs.push(Leg { enter: entering.lane, leave: leaving.lane })
    begun.push(leaving.begun)
    next = leaving.next
  }

  Way { legs, begun }
}

// Returns none if no permitted way has room. Each change is as late as it can be.
pub fn best_way(road: Road, trip: Trip, room: Metres, straight: StraightFeeds) -> Way? {
  require trip.last < road.sections.size
  claim if result is some(way) { has_room(road, trip, room, way.legs, way.begun) }
  claim every other: AnyWay {
    if has_room(road, trip, room, other.legs, other.begun) {
      result is some(way) and total_changes(way.legs) <= total_changes(other.legs)
    }
  }

  all = best_choices(road, trip, room, straight)
  start = choose_start(trip, all[0].entering)
  prove every other: AnyWay {
    if has_room(road, trip, room, other.legs, other.begun) {
      start is some(index) and all[0].entering[index].changes <= total_changes(other.legs)
    }
  } by {
    no_way_beats(road, trip, room, all, other, 0)
  }

  follow(road, trip, room, all, try start)
}
