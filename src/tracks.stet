// Keeps journeys that share a lane from hiding each other.
import ./study { Route }

pub data Track {
  // Journeys that share a lane anywhere have different indexes, and are drawn side by side.
  index: Size,
  // How many earlier journeys start in the same lane. Their numbers are lined up before it.
  queue: Size,
}

// Returns a track for each route. One with no permitted way isn't drawn, so it takes no space.
pub fn assign(routes: [Route]) -> List<Track> {
  var tracks = List<Track>()
  var users = Map<(Int, Int), Set<Size>>(), queues = Map<(Int, Int), Size>()
  for route in routes {
    used = lanes_used(route)
    var index: Size = 0
    while used.any(lane => users.get(lane) is some(taken) and taken.has(index)) { index += 1 }
    for lane in used { _ = users.get_or_insert(lane, Set()).add(index) }

    var queue: Size = 0
    if route.legs.first() is some(leg) {
      edit waiting = queues.get_or_insert((route.journey.trip.first, leg.enter), 0)
      queue = waiting
      waiting += 1
    }

    tracks.push(Track { index, queue })
  }

  tracks
}

// Returns each section and lane that a route's own line passes through.
fn lanes_used(route: Route) -> List<(Int, Int)> {
  var used = List<(Int, Int)>()
  for step, leg in route.drawn_legs() {
    for lane in min(leg.enter, leg.leave)..=max(leg.enter, leg.leave) {
      used.push((route.journey.trip.first + step, lane))
    }
  }

  used
}
