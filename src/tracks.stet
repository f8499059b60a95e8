// Keeps journeys that share a lane from hiding each other.
import ./routing { Leg }
import ./study { Route }

// A lane change is as long as this many slots, and a slot has room for one diamond.
pub const slots_per_change = 2

pub data Track {
  // Journeys that share a lane anywhere have different indexes, and are drawn side by side.
  index: Size,
  // How many earlier journeys start in the same lane. Their numbers are lined up before it.
  queue: Size,
  // For each leg that's drawn, the slot of its last lane change, counting back from the section's
  // end. No two journeys cross a line in the same slot.
  slots: List<Size>,
}

// Returns a track for each route. One with no permitted way isn't drawn, so it takes no room.
pub fn assign(routes: [Route]) -> List<Track> {
  var tracks = List<Track>()
  var users = Map<(Int, Int), Set<Size>>(), queues = Map<(Int, Int), Size>()
  var crossings = Set<Crossing>()
  for route in routes {
    used = lanes_used(route)
    var index: Size = 0
    while used.any(lane => users.get(lane) is some(taken) and taken.has(index)) { index += 1 }
    for lane in used { _ = users.get_or_insert(lane, Set()).add(index) }

    var queue: Size = 0
    if route.legs.first() is some(leg) {
      edit waiting = queues.get_or_insert((route.journey.trip.first, leg.enter), 0)
      queue = waiting
      waiting += 1
    }

    var slots = List<Size>()
    for step, leg in route.drawn_legs() {
      slots.push(take_slot(edit crossings, route.journey.trip.first + step, leg))
    }

    tracks.push(Track { index, queue, slots })
  }

  tracks
}

// A place where a journey crosses a line of section `at`.
data Crossing { at: Int, line: Int, slot: Int }

// Returns the slot nearest the section's end that leaves all of a leg's crossings free, and takes
// them.
fn take_slot(edit taken: Set<Crossing>, at: Int, leg: Leg) -> Size {
  var wanted = List.filled_by(leg.changes(), from_last => {
    line = if leg.enter < leg.leave { leg.leave - 1 - from_last } else { leg.leave + from_last }
    Crossing { at, line, slot: from_last * slots_per_change }
  })

  var slot: Size = 0
  while wanted.any(crossing => taken.has(crossing)) {
    slot += 1
    for edit crossing in wanted { crossing.slot += 1 }
  }

  taken.extend(wanted)
  slot
}

// Returns each section and lane that a route's own line passes through.
fn lanes_used(route: Route) -> List<(Int, Int)> {
  var used = List<(Int, Int)>()
  for step, leg in route.drawn_legs() {
    for lane in min(leg.enter, leg.leave)..=max(leg.enter, leg.leave) {
      used.push((route.journey.trip.first + step, lane))
    }
  }

  used
}
