// Finds where the usual journeys run into each other, so that each shared stretch is drawn once.
//
// They all make for the highway's end, and a driver's choices only depend on the lane that they're
// in. So two that enter a section in the same lane have the same way from there.
import ./study { Route }

// A journey's line ends at the start of section `at`, and route `host` shows the rest of its way.
pub data Join { host: Size, at: Size }

// Returns the lane in which a route's way enters section `at`.
pub spec fn lane_into(route: Route, at: Int) -> Int? {
  legs = try route.legs
  step = at - route.journey.trip.first
  if 0 <= step < legs.size { legs[step].enter } else { none }
}

// The route's own line goes on into `lane` of section `at`.
pub spec fn is_drawn_into(route: Route, at: Int, lane: Int) -> Bool {
  lane_into(route, at) == lane and if route.join is some(join) { at < join.at }
}

// If route `index` has a join, an earlier one's own line goes on from there in the same lane.
pub spec fn is_carried_on(routes: [Route], index: Int) -> Bool {
  if routes[index].join is some(join) {
    join.host < index
      and lane_into(routes[index], join.at) is some(lane)
      and is_drawn_into(routes[join.host], join.at, lane)
  }
}

// No two routes' own lines go on into the same lane of a section.
pub spec fn are_drawn_once(routes: [Route]) -> Bool {
  every one in 0..routes.size {
    every other in 0..one {
      every at: Int, lane: Int {
        not (is_drawn_into(routes[one], at, lane) and is_drawn_into(routes[other], at, lane))
      }
    }
  }
}

// Gives each route the first join that it can make with an earlier one.
pub fn add_joins(edit routes: [Route]) {
  proved require every route in routes { route.join is none }
  claim every i, route in routes {
    route.journey == (old routes)[i].journey and route.legs == (old routes)[i].legs
  }

  claim every i in 0..routes.size { is_carried_on(routes, i) }
  claim are_drawn_once(routes)

  // Has the route whose line enters each section in each lane.
  var hosts = Map<(Int, Int), Size>()
  for index in 0..routes.size {
    invariant every key, host in hosts {
      host < index and is_drawn_into(routes[host], key.0, key.1)
    }

    invariant every i in 0..index {
      every at: Int, lane: Int {
        if is_drawn_into(routes[i], at, lane) { hosts.get((at, lane)) == i }
      }
    }

    routes[index].join = first_join(routes[index], hosts)
    add_host(edit hosts, routes[index], index)
  }
}

fn first_join(route: Route, hosts: Map<(Int, Int), Size>) -> Join? {
  claim if result is some(join) {
    lane_into(route, join.at) is some(lane) and hosts.get((join.at, lane)) == join.host
  }

  claim every at: Int, lane: Int {
    if lane_into(route, at) == lane and hosts.has((at, lane)) {
      result is some(join) and join.at <= at
    }
  }

  for step, leg in try route.legs {
    at = route.journey.trip.first + step
    if hosts.get((at, leg.enter)) is some(host) { return Join { host, at } }
  }

  none
}

fn add_host(edit hosts: Map<(Int, Int), Size>, route: Route, index: Size) {
  claim every at: Int, lane: Int {
    hosts.get((at, lane))
      == if is_drawn_into(route, at, lane) { index } else { (old hosts).get((at, lane)) }
  }

  first = route.journey.trip.first
  for step, leg in route.drawn_legs() {
    invariant every at: Int, lane: Int {
      hosts.get((at, lane))
        == if at < first + step and is_drawn_into(route, at, lane) {
          index
        } else {
          (old hosts).get((at, lane))
        }
    }

    hosts[(first + step, leg.enter)] = index
  }
}
