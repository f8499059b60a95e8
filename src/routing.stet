// Finds a way along the road with the fewest lane changes.
//
// It works back from the trip's last section, and notes the best choice in every lane on the way.
import ./road { Joint, Road, Section }

// Starts in one of `start_lanes` of section `first`, and ends in one of `end_lanes` of section
// `last`.
pub data Trip { first: Size, last: Size, start_lanes: List<Int>, end_lanes: List<Int> }
  where first <= last

// The lanes in which a driver enters and leaves one section.
pub data Leg { enter: Int, leave: Int }

pub fn Leg.changes(self) -> Int { (@enter - @leave).abs() }

// The best lane to head for next, and how many lane changes the rest of the trip then takes.
pub data Choice { lane: Int, changes: Int }

// Has a choice for each lane of a section, or none if the trip can't be finished from that lane. On
// entering, it's the lane to leave by. On leaving, it's the lane to follow in the next section.
pub data Choices { entering: List<Choice?>, leaving: List<Choice?> }

// Returns the leftmost and rightmost lanes that can be reached from `lane` over dashed lines.
pub fn reach(section: Section, lane: Int) -> (Int, Int) {
  require 0 <= lane < section.lanes.size

  var left = lane, right = lane
  while left > 0 and section.lines[left - 1] is :dashed { left -= 1 }
  while right < section.lines.size and section.lines[right] is :dashed { right += 1 }
  (left, right)
}

// Of two equally good choices it takes the nearer lane, so a change is put off for as long as it
// can be, and shows where it's forced.
fn choose_on_entering(section: Section, enter: Int, leaving: [Choice?]) -> Choice? {
  (left, right) = reach(section, enter)
  var best: Choice? = none
  for leave in left..right + 1 {
    rest = leaving[leave] else continue
    moves = (enter - leave).abs()
    changes = moves + rest.changes
    if best is some(known) and (known.changes, (enter - known.lane).abs()) <= (changes, moves) {
      continue
    }

    best = Choice { lane: leave, changes }
  }

  best
}

fn choose_on_leaving(joint: Joint, leave: Int, entering: [Choice?]) -> Choice? {
  var best: Choice? = none
  for feed in joint.feeds {
    if feed.from != leave { continue }
    rest = entering[feed.to] else continue
    if best is some(known) and (known.changes, known.lane) <= (rest.changes, feed.to) { continue }
    best = Choice { lane: feed.to, changes: rest.changes }
  }

  best
}

fn choose_on_arriving(trip: Trip, leave: Int) -> Choice? {
  if trip.end_lanes.has(leave) { Choice { lane: leave, changes: 0 } } else { none }
}

// Returns the choices in each section of the trip, from its first to its last.
pub fn best_choices(road: Road, trip: Trip) -> List<Choices> {
  require trip.last < road.sections.size

  count = trip.last - trip.first + 1
  var all = List.filled(count, Choices { entering: [], leaving: [] })
  for step in reverse 0..count {
    at = trip.first + step
    section = road.sections[at]
    leaving = if at == trip.last {
      List.filled_by(section.lanes.size, lane => choose_on_arriving(trip, lane))
    } else {
      List.filled_by(
        section.lanes.size,
        lane => choose_on_leaving(road.joints[at], lane, all[step + 1].entering),
      )
    }

    entering =
      List.filled_by(section.lanes.size, lane => choose_on_entering(section, lane, leaving))
    all[step] = Choices { entering, leaving }
  }

  all
}

fn choose_start(trip: Trip, entering: [Choice?]) -> Choice? {
  var best: Choice? = none
  for lane, choice in entering {
    rest = choice else continue
    if not trip.start_lanes.has(lane) { continue }
    if best is some(known) and known.changes <= rest.changes { continue }
    best = Choice { lane, changes: rest.changes }
  }

  best
}

// Returns a leg for each section of the trip, or none if there's no permitted way.
pub fn best_way(road: Road, trip: Trip) -> List<Leg>? {
  require trip.last < road.sections.size

  all = best_choices(road, trip)
  start = try choose_start(trip, all[0].entering)
  var legs = List<Leg>(), enter = start.lane
  for choices in all {
    across = choices.entering[enter] else panic("a chosen lane leads on")
    onward = choices.leaving[across.lane] else panic("a chosen lane leads on")
    legs.push(Leg { enter, leave: across.lane })
    enter = onward.lane
  }

  legs
}
