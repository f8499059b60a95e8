// What the table of choices has to hold, and why no permitted way can beat it.
part of routing

// The fewest changes that a driver in `lane` is known to need. It's none if there's no known way.
spec fn needed(choices: [Choice?], lane: Int) -> Int? {
  if 0 <= lane < choices.size and choices[lane] is some(choice) { choice.changes } else { none }
}

spec fn is_at_most(choice: Choice?, changes: Int) -> Bool {
  choice is some(known) and known.changes <= changes
}

spec fn is_best_on_entering(
  section: Section,
  enter: Int,
  leaving: [Choice?],
  choice: Choice?,
) -> Bool {
  (if choice is some(best) {
    crosses_only_dashes(section, enter, best.lane)
      and needed(leaving, best.lane) is some(rest)
      and best.changes == distance(enter, best.lane) + rest
  })
    and every leave in 0..leaving.size {
      if crosses_only_dashes(section, enter, leave) and leaving[leave] is some(rest) {
        is_at_most(choice, distance(enter, leave) + rest.changes)
      }
    }
}

spec fn is_best_on_leaving(joint: Joint, leave: Int, entering: [Choice?], choice: Choice?) -> Bool {
  (if choice is some(best) {
    is_fed(joint, leave, best.lane) and needed(entering, best.lane) == best.changes
  })
    and every feed in joint.feeds {
      if feed.from == leave and needed(entering, feed.to) is some(rest) { is_at_most(choice, rest) }
    }
}

spec fn is_best_on_arriving(trip: Trip, leave: Int, choice: Choice?) -> Bool {
  (choice is not none) == trip.end_lanes.has(leave)
    and if choice is some(best) { best.changes == 0 }
}

spec fn crosses_best(section: Section, choices: Choices) -> Bool {
  choices.entering.size == section.lanes.size
    and choices.leaving.size == section.lanes.size
    and every lane in 0..section.lanes.size {
      is_best_on_entering(section, lane, choices.leaving, choices.entering[lane])
    }
}

spec fn leaves_best(joint: Joint, leaving: [Choice?], entering: [Choice?]) -> Bool {
  every lane in 0..leaving.size { is_best_on_leaving(joint, lane, entering, leaving[lane]) }
}

spec fn arrives_best(trip: Trip, leaving: [Choice?]) -> Bool {
  every lane in 0..leaving.size { is_best_on_arriving(trip, lane, leaving[lane]) }
}

// The choices are the best ones, from step `done` of the trip to its end.
spec fn is_solved(road: Road, trip: Trip, all: [Choices], done: Int) -> Bool {
  trip.last < road.sections.size
    and all.size == trip.last - trip.first + 1
    and 0 <= done
    and (every step in done..all.size { crosses_best(road.sections[trip.first + step], all[step]) })
    and (every step in done..all.size - 1 {
      leaves_best(road.joints[trip.first + step], all[step].leaving, all[step + 1].entering)
    })
    and if done < all.size { arrives_best(trip, all[all.size - 1].leaving) }
}

// From any step on, a permitted way makes at least as many changes as the table says.
proof fn no_way_beats(road: Road, trip: Trip, all: [Choices], legs: [Leg], step: Int) {
  require is_solved(road, trip, all, 0), is_permitted(road, trip, legs), 0 <= step < legs.size
  claim needed(all[step].entering, legs[step].enter) is some(least)
    and least <= total_changes(legs[step..])
  decreases legs.size - step

  leg = legs[step]
  if step + 1 < legs.size {
    no_way_beats(road, trip, all, legs, step + 1)
    prove is_best_on_leaving(
      road.joints[trip.first + step],
      leg.leave,
      all[step + 1].entering,
      all[step].leaving[leg.leave],
    )
  }

  // The table is at least as good from where the leg leaves, and the leg is one of the moves that
  // were weighed on entering.
  prove is_at_most(all[step].leaving[leg.leave], total_changes(legs[step + 1..]))
}

spec fn shows_free_lanes(road: Road, trip: Trip, all: [Choices], step: Int) -> Bool {
  0 <= step < all.size and every lane in 0..all[step].entering.size {
    (needed(all[step].entering, lane) == 0) == needs_no_change(road, trip, trip.first + step, lane)
      and (needed(all[step].entering, lane) else 0) >= 0
  }
}

// No count is negative, so a count of 0 means no change in this section, and none after it.
proof fn zero_is_no_change(road: Road, trip: Trip, all: [Choices], step: Int) {
  require is_solved(road, trip, all, 0), 0 <= step < all.size
  claim shows_free_lanes(road, trip, all, step)
  decreases all.size - step

  if step + 1 < all.size { zero_is_no_change(road, trip, all, step + 1) }
}

// The choice on leaving by lane `leave` only bends if a straight branch would take more changes.
spec fn bends_only_to_save(
  road: Road,
  straight: StraightFeeds,
  at: Int,
  leave: Int,
  entering: [Choice?],
  choice: Choice?,
) -> Bool {
  0 <= at < road.joints.size and every feed in road.joints[at].feeds {
    if feed.from == leave
        and straight.has((at, leave, feed.to))
        and needed(entering, feed.to) is some(rest)
        and choice is some(best) {
      straight.has((at, leave, best.lane)) or best.changes < rest
    }
  }
}

// That holds for every lane, from step `done` of the trip to its end.
spec fn prefers_straight(
  road: Road,
  trip: Trip,
  straight: StraightFeeds,
  all: [Choices],
  done: Int,
) -> Bool {
  0 <= done and every step in done..all.size - 1 {
    every lane, choice in all[step].leaving {
      bends_only_to_save(road, straight, trip.first + step, lane, all[step + 1].entering, choice)
    }
  }
}

// At each joint, the way goes where the table says, and has as many changes left as it says.
spec fn obeys(all: [Choices], legs: [Leg]) -> Bool {
  legs.size == all.size and every step in 0..legs.size - 1 {
    all[step].leaving.get(legs[step].leave) is some(some(choice))
      and choice.lane == legs[step + 1].enter
      and choice.changes == total_changes(legs[step + 1..])
  }
}

// No way beats the table's count for the straight branch, and the table only bends for a lower one.
proof fn obeying_keeps_straight(
  road: Road,
  trip: Trip,
  straight: StraightFeeds,
  all: [Choices],
  legs: [Leg],
) {
  require is_solved(road, trip, all, 0),
    prefers_straight(road, trip, straight, all, 0),
    obeys(all, legs)
  claim keeps_straight(road, trip, straight, legs)

  prove every other: List<Leg>, step: Int {
    if 0 <= step < legs.size - 1 and is_permitted(road, trip, other) {
      needed(all[step + 1].entering, other[step + 1].enter) is some(least)
        and least <= total_changes(other[step + 1..])
    }
  } by {
    no_way_beats(road, trip, all, other, step + 1)
  }
}
