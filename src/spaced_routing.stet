// Finds a way with the fewest lane changes among those that have room.
//
// Like routing, it works back from the trip's last section. But a lane has no single best choice
// here, since one with fewer changes may need a change to be begun earlier. So it keeps every
// choice that no other is as good as in both respects.
import ./road { Metres, Road, Section }
import ./routing { Leg, Trip }
import ./spacing { Way }

// A driver in `lane` with `begun` of a change behind them can finish the trip in `changes` more.
// `next` is the index of the choice that they go on with.
data Choice { lane: Int, begun: Int, changes: Int, next: Size }

// A choice on entering a section goes on with one on leaving it, and that with one on entering the
// next section.
data Choices { entering: List<Choice>, leaving: List<Choice> }

fn Choice.is_as_good_as(self, other: Choice) -> Bool {
  @lane == other.lane
    and @changes <= other.changes
    and min(0, other.begun) <= @begun <= max(0, other.begun)
}

// Drops each choice that an earlier one is as good as.
fn thin_out(choices: [Choice]) -> List<Choice> {
  var kept = List<Choice>()
  for choice in choices {
    if not kept.any(earlier => earlier.is_as_good_as(choice)) { kept.push(choice) }
  }

  kept
}

fn choose_on_entering(section: Section, room: Metres, leaving: [Choice]) -> List<Choice> {
  var choices = List<Choice>()
  for next, rest in leaving {
    (left, right) = routing.reach(section, rest.lane)
    for lane in left..right + 1 {
      leg = Leg { enter: lane, leave: rest.lane }
      begun = spacing.begun_before(section.length, room, leg, rest.begun) else continue
      choices.push(Choice { lane, begun, changes: leg.changes() + rest.changes, next })
    }
  }

  // This order settles ties: the nearer lane to leave by, and then the left one. The sort is
  // stable, so after that it's the left branch of a fork, and so on through the later sections.
  thin_out(choices.sorted_by(choice => {
    leave = leaving[choice.next].lane
    (choice.lane, choice.changes, (choice.lane - leave).abs(), leave)
  }))
}

fn choose_on_leaving(road: Road, at: Int, entering: [Choice]) -> List<Choice> {
  var choices = List<Choice>()
  for next, rest in entering {
    for feed in road.joints[at].feeds {
      if feed.to == rest.lane and spacing.can_follow(road, at, feed, rest.begun) {
        choices.push(Choice { ..rest, lane: feed.from, next })
      }
    }
  }

  choices
}

fn choose_on_arriving(road: Road, trip: Trip) -> List<Choice> {
  lanes = road.sections[trip.last].all_lanes().filter(lane => trip.end_lanes.has(lane))
  lanes.map(lane => Choice { lane, begun: 0, changes: 0, next: 0 })
}

// Returns the choices in each section of the trip, from its first to its last.
fn best_choices(road: Road, trip: Trip, room: Metres) -> List<Choices> {
  count = trip.last - trip.first + 1
  var all = List.filled(count, Choices { entering: [], leaving: [] })
  for step in reverse 0..count {
    at = trip.first + step
    leaving = if at == trip.last {
      choose_on_arriving(road, trip)
    } else {
      choose_on_leaving(road, at, all[step + 1].entering)
    }

    all[step] = Choices { entering: choose_on_entering(road.sections[at], room, leaving), leaving }
  }

  all
}

// Returns the index of the best choice to start with. No change can be begun before the trip is.
fn choose_start(trip: Trip, entering: [Choice]) -> Size? {
  var best: Size? = none
  for index, choice in entering {
    if choice.begun != 0 or not trip.start_lanes.has(choice.lane) { continue }
    if best is some(known) and entering[known].changes <= choice.changes { continue }
    best = index
  }

  best
}

fn follow(all: [Choices], start: Size) -> Way {
  var legs = List<Leg>(), begun = List<Int>(), next = start
  for choices in all {
    entering = choices.entering[next]
    leaving = choices.leaving[entering.next]
    legs.push(Leg { enter: entering.lane, leave: leaving.lane })
    begun.push(entering.begun)
    next = leaving.next
  }

  Way { legs, begun }
}

// Returns none if no permitted way has room. Each change is as late as it can be.
pub fn best_way(road: Road, trip: Trip, room: Metres) -> Way? {
  require trip.last < road.sections.size

  all = best_choices(road, trip, room)
  follow(all, try choose_start(trip, all[0].entering))
}
