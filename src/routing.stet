// Finds a way along the road with the fewest lane changes.
//
// It works back from the trip's last section, and notes the best choice in every lane on the way.
part proofs/routing

import ./road { Joint, Road, Section, StraightFeeds }

// Starts in one of `start_lanes` of section `first`, and ends in one of `end_lanes` of section
// `last`.
pub data Trip { first: Size, last: Size, start_lanes: List<Int>, end_lanes: List<Int> }
  where first <= last

// The trips have the same end, and are in the order of their first sections.
pub spec fn share_destination(trips: [Trip]) -> Bool {
  every later in 0..trips.size {
    every earlier in 0..later + 1 { is_tail_of(trips[later], trips[earlier]) }
  }
}

pub spec fn is_tail_of(trip: Trip, whole: Trip) -> Bool {
  whole.first <= trip.first and trip.last == whole.last and trip.end_lanes == whole.end_lanes
}

// The lanes in which a driver enters and leaves one section.
pub data Leg { enter: Int, leave: Int }

pub fn Leg.changes(self) -> Int {
  claim result == distance(@enter, @leave)

  (@enter - @leave).abs()
}

pub fn count_changes(legs: [Leg]) -> Int {
  claim result == total_changes(legs)

  legs.sum(leg => leg.changes())
}

// The best lane to head for next, and how many lane changes the rest of the trip then takes.
pub data Choice { lane: Int, changes: Int }

// Has a choice for each lane of a section, or none if the trip can't be finished from that lane. On
// entering, it's the lane to leave by. On leaving, it's the lane to follow in the next section.
pub data Choices { entering: List<Choice?>, leaving: List<Choice?> }

pub spec fn distance(a: Int, b: Int) -> Int { max(a, b) - min(a, b) }

pub spec fn total_changes(legs: [Leg]) -> Int { legs.sum(leg => distance(leg.enter, leg.leave)) }

pub spec fn crosses_only_dashes(section: Section, a: Int, b: Int) -> Bool {
  0 <= a < section.lanes.size
    and 0 <= b < section.lanes.size
    and every i in min(a, b)..max(a, b) { section.lines[i] is :dashed }
}

pub spec fn is_fed(joint: Joint, from: Int, to: Int) -> Bool {
  any feed in joint.feeds { feed.from == from and feed.to == to }
}

// The legs make the whole trip, cross no solid line or divider, and follow the listed feeds.
pub spec fn is_permitted(road: Road, trip: Trip, legs: [Leg]) -> Bool {
  trip.last < road.sections.size
    and legs.size == trip.last - trip.first + 1
    and trip.start_lanes.has(legs[0].enter)
    and trip.end_lanes.has(legs[legs.size - 1].leave)
    and (every i in 0..legs.size {
      crosses_only_dashes(road.sections[trip.first + i], legs[i].enter, legs[i].leave)
    })
    and every i in 0..legs.size - 1 {
      is_fed(road.joints[trip.first + i], legs[i].leave, legs[i + 1].enter)
    }
}

// `way` is a permitted one that no other beats, or none if there's no permitted way at all.
pub spec fn is_best(road: Road, trip: Trip, way: List<Leg>?) -> Bool {
  (if way is some(legs) { is_permitted(road, trip, legs) }) and every other: List<Leg> {
    if is_permitted(road, trip, other) {
      way is some(legs) and total_changes(legs) <= total_changes(other)
    }
  }
}

// A way goes straight on from its leg `step` to the next.
pub spec fn goes_straight(straight: StraightFeeds, trip: Trip, legs: [Leg], step: Int) -> Bool {
  0 <= step < legs.size - 1
    and straight.has((trip.first + step, legs[step].leave, legs[step + 1].enter))
}

// A way only bends at a fork if any that goes straight on there has more lane changes left to make.
pub spec fn keeps_straight(road: Road, trip: Trip, straight: StraightFeeds, legs: [Leg]) -> Bool {
  every other: List<Leg>, step: Int {
    if 0 <= step < legs.size - 1
        and is_permitted(road, trip, other)
        and goes_straight(straight, trip, other, step)
        and other[step].leave == legs[step].leave
        and not goes_straight(straight, trip, legs, step) {
      total_changes(legs[step + 1..]) < total_changes(other[step + 1..])
    }
  }
}

// From this lane of section `at`, feeds alone lead to the trip's end.
pub spec fn needs_no_change(road: Road, trip: Trip, at: Int, lane: Int) -> Bool {
  decreases road.joints.size - at

  if at >= trip.last or not (0 <= at < road.joints.size) { return trip.end_lanes.has(lane) }
  any feed in road.joints[at].feeds {
    feed.from == lane and needs_no_change(road, trip, at + 1, feed.to)
  }
}

// Returns the leftmost and rightmost lanes that can be reached from `lane` over dashed lines.
pub fn reach(section: Section, lane: Int) -> (Int, Int) {
  require 0 <= lane < section.lanes.size
  claim every other: Int {
    crosses_only_dashes(section, lane, other) == (result.0 <= other <= result.1)
  }

  var left = lane, right = lane
  while left > 0 and section.lines[left - 1] is :dashed { left -= 1 }
  while right < section.lines.size and section.lines[right] is :dashed { right += 1 }

  (left, right)
}

// Of two equally good choices it takes the nearer lane, so a change is put off for as long as it
// can be, and shows where it's forced.
fn choose_on_entering(section: Section, enter: Int, leaving: [Choice?]) -> Choice? {
  claim is_best_on_entering(section, enter, leaving, result)

  (left, right) = reach(section, enter)
  var best: Choice? = none
  for leave in left..right + 1 {
    rest = leaving[leave] else continue
    moves = (enter - leave).abs()
    changes = moves + rest.changes
    if best is some(known) and (known.changes, (enter - known.lane).abs()) <= (changes, moves) {
      continue
    }

    best = Choice { lane: leave, changes }
  }

  best
}

// Of two equally good branches of a fork it takes the straight one, or else the left one.
fn choose_on_leaving(
  road: Road,
  straight: StraightFeeds,
  at: Int,
  leave: Int,
  entering: [Choice?],
) -> Choice? {
  claim is_best_on_leaving(road.joints[at], leave, entering, result)
  claim bends_only_to_save(road, straight, at, leave, entering, result)

  var best: Choice? = none
  for feed in road.joints[at].feeds {
    if feed.from != leave { continue }
    rest = entering[feed.to] else continue
    if best is some(known)
        and (known.changes, not straight.has((at, leave, known.lane)), known.lane)
          <= (rest.changes, not straight.has((at, leave, feed.to)), feed.to) {
      continue
    }

    best = Choice { lane: feed.to, changes: rest.changes }
  }

  best
}

fn choose_on_arriving(trip: Trip, leave: Int) -> Choice? {
  claim is_best_on_arriving(trip, leave, result)

  if trip.end_lanes.has(leave) { Choice { lane: leave, changes: 0 } } else { none }
}

// Returns the choices in each section of the trip, from its first to its last. `straight` only
// settles ties, so a caller that just wants to count lane changes can leave it out.
pub fn best_choices(
  road: Road,
  trip: Trip,
  straight: StraightFeeds = StraightFeeds(),
) -> List<Choices> {
  require trip.last < road.sections.size
  claim is_solved(road, trip, result, 0)
  claim prefers_straight(road, trip, straight, result, 0)
  claim every step in 0..result.size { shows_free_lanes(road, trip, result, step) } by {
    zero_is_no_change(road, trip, result, step)
  }

  count = trip.last - trip.first + 1
  var all = List.filled(count, Choices { entering: [], leaving: [] })
  for step in reverse 0..count {
    // Each section builds on the best choices for the rest of the trip.
    invariant is_solved(road, trip, all, step)

    at = trip.first + step
    section = road.sections[at]
    leaving = if at == trip.last {
      List.filled_by(section.lanes.size, lane => choose_on_arriving(trip, lane))
    } else {
      List.filled_by(
        section.lanes.size,
        lane => choose_on_leaving(road, straight, at, lane, all[step + 1].entering),
      )
    }

    entering =
      List.filled_by(section.lanes.size, lane => choose_on_entering(section, lane, leaving))
    all[step] = Choices { entering, leaving }
  }

  all
}

fn choose_start(trip: Trip, entering: [Choice?]) -> Choice? {
  claim if result is some(start) {
    trip.start_lanes.has(start.lane) and needed(entering, start.lane) == start.changes
  }

  claim every lane in trip.start_lanes {
    if needed(entering, lane) is some(rest) { is_at_most(result, rest) }
  }

  var best: Choice? = none
  for lane, choice in entering {
    rest = choice else continue
    if not trip.start_lanes.has(lane) { continue }
    if best is some(known) and known.changes <= rest.changes { continue }
    best = Choice { lane, changes: rest.changes }
  }

  best
}

// Drives the trip from `start`, taking the best choice at every step.
fn follow(road: Road, trip: Trip, all: [Choices], start: Choice) -> List<Leg> {
  proved require is_solved(road, trip, all, 0)
  proved require trip.start_lanes.has(start.lane)
    and needed(all[0].entering, start.lane) == start.changes
  claim is_permitted(road, trip, result) and total_changes(result) == start.changes
  claim obeys(all, result)

  var legs = List<Leg>(), next = start
  for step, choices in all {
    invariant legs.size == step and total_changes(legs) + next.changes == start.changes
    invariant if step < all.size { needed(all[step].entering, next.lane) == next.changes }
    invariant if step == 0 { next == start } else { legs[0].enter == start.lane }

    invariant if step == all.size {
      next.changes == 0 and trip.end_lanes.has(legs[step - 1].leave)
    }

    invariant every i in 0..min(step, all.size - 1) {
      all[i].leaving.get(legs[i].leave) is some(some(choice))
        and choice.lane == (if i + 1 < step { legs[i + 1].enter } else { next.lane })
        and choice.changes == total_changes(legs[i + 1..]) + next.changes
    }

    across = choices.entering[next.lane] else panic("a chosen lane leads on")
    prove crosses_best(road.sections[trip.first + step], choices)
    legs.push(Leg { enter: next.lane, leave: across.lane })
    next = choices.leaving[across.lane] else panic("a chosen lane leads on")
  }

  legs
}

// Returns a leg for each section of the trip, or none if there's no permitted way.
pub fn best_way(road: Road, trip: Trip, straight: StraightFeeds) -> List<Leg>? {
  require trip.last < road.sections.size
  claim if result is some(legs) { is_permitted(road, trip, legs) }
  claim every other: List<Leg> {
    if is_permitted(road, trip, other) {
      result is some(legs) and total_changes(legs) <= total_changes(other)
    }
  }

  claim if result is some(legs) { keeps_straight(road, trip, straight, legs) }

  all = best_choices(road, trip, straight)
  legs = try best_way_by(road, trip, all, trip)
  proof obeying_keeps_straight(road, trip, straight, all, legs)
  legs
}

// Finds a trip's best way by the choices that are `known` for a `whole` one, which has the same
// destination and may start earlier.
pub fn best_way_by(road: Road, whole: Trip, known: [Choices], trip: Trip) -> List<Leg>? {
  proved require is_solved(road, whole, known, 0) and is_tail_of(trip, whole)
  claim is_best(road, trip, result)
  claim if result is some(legs) { obeys(known[trip.first - whole.first..], legs) }

  all = known[trip.first - whole.first..]
  start = choose_start(trip, all[0].entering)
  prove every other: List<Leg> {
    if is_permitted(road, trip, other) { is_at_most(start, total_changes(other)) }
  } by {
    no_way_beats(road, trip, all, other, 0)
  }

  follow(road, trip, all, try start)
}
