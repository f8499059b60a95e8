// Finds where the usual journeys run into each other, so that each shared stretch is drawn once.
//
// They all make for the highway's end. If lane changes need no room, a driver's choices only depend
// on the lane that they're in, so two that enter a section in the same lane have the same way from
// there. If they need room, it also matters how soon each could start a change.
import ./study { Route }

// A journey's line ends at the start of section `at`, and route `host` shows the rest of its way.
pub data Join { host: Size, at: Size }

// Returns the lane in which a route's way enters section `at`.
pub spec fn lane_into(route: Route, at: Int) -> Int? {
  legs = try route.legs
  step = at - route.journey.trip.first
  if 0 <= step < legs.size { legs[step].enter } else { none }
}

// The route's own line goes on into `lane` of section `at`.
pub spec fn is_drawn_into(route: Route, at: Int, lane: Int) -> Bool {
  lane_into(route, at) == lane and if route.join is some(join) { at < join.at }
}

// If route `index` has a join, an earlier one's own line goes on from there in the same lane.
pub spec fn is_carried_on(routes: [Route], index: Int) -> Bool {
  if routes[index].join is some(join) {
    join.host < index
      and lane_into(routes[index], join.at) is some(lane)
      and is_drawn_into(routes[join.host], join.at, lane)
  }
}

// No two routes' own lines go on into the same lane of a section.
pub spec fn are_drawn_once(routes: [Route]) -> Bool {
  every one in 0..routes.size {
    every other in 0..one {
      every at: Int, lane: Int {
        not (is_drawn_into(routes[one], at, lane) and is_drawn_into(routes[other], at, lane))
      }
    }
  }
}

// Has the routes whose own lines enter each section in each lane.
type Hosts = Map<(Int, Int), List<Size>>

// Gives each route the first join that it can make with an earlier one. If `may_part`, two that
// share a lane may go different ways, so their ways have to be compared.
pub fn add_joins(edit routes: [Route], may_part: Bool) {
  proved require every route in routes { route.join is none }
  claim every i, route in routes {
    route.journey == (old routes)[i].journey and route.legs == (old routes)[i].legs
  }

  claim every i in 0..routes.size { is_carried_on(routes, i) }
  claim are_drawn_once(routes)

  var hosts = Hosts()
  for index in 0..routes.size {
    routes[index].join = first_join(routes, index, hosts, may_part)
    add_host(edit hosts, routes[index], index)
  }
}

fn first_join(routes: [Route], index: Int, hosts: Hosts, may_part: Bool) -> Join? {
  route = routes[index]
  for step, leg in try route.legs {
    at = route.journey.trip.first + step
    in_lane = hosts.get((at, leg.enter)) else continue
    for host in in_lane {
      if not may_part or routes[host].legs_from(at) == route.legs_from(at) {
        return Join { host, at }
      }
    }
  }

  none
}

fn add_host(edit hosts: Hosts, route: Route, index: Size) {
  for step, leg in route.drawn_legs() {
    hosts.get_or_insert((route.journey.trip.first + step, leg.enter), []).push(index)
  }
}
