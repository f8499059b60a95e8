// Finds where the usual journeys run into each other, so that each shared stretch is drawn once.
//
// They all make for the highway's end. If lane changes need no room, a driver's choices only depend
// on the lane that they're in, so two that enter a section in the same lane have the same way from
// there. If they need room, it also matters how soon each could start a change.
import ./routing { Leg }
import ./study { Route }

// A journey's line ends at the start of section `at`, and route `host` shows the rest of its way.
pub data Join { host: Size, at: Size }

// Returns the lane in which a route's way enters section `at`.
pub spec fn lane_into(route: Route, at: Int) -> Int? {
  step = at - route.journey.trip.first
  if 0 <= step < route.legs.size { route.legs[step].enter } else { none }
}

// The route's own line goes on into `lane` of section `at`.
pub spec fn is_drawn_into(route: Route, at: Int, lane: Int) -> Bool {
  lane_into(route, at) == lane and if route.join is some(join) { at < join.at }
}

// Returns the legs of a route's way from section `at` on.
pub spec fn rest_of(route: Route, at: Int) -> [Leg] {
  step = at - route.journey.trip.first
  if 0 <= step < route.legs.size { route.legs[step..] } else { [] }
}

// One line can show both routes from section `at` on, given that they enter it in one lane.
pub spec fn can_share(one: Route, other: Route, at: Int, may_part: Bool) -> Bool {
  not may_part or rest_of(one, at) == rest_of(other, at)
}

// If route `index` has a join, an earlier one's own line goes on from there in the same lane.
pub spec fn is_carried_on(routes: [Route], index: Int, may_part: Bool) -> Bool {
  if routes[index].join is some(join) {
    join.host < index
      and lane_into(routes[index], join.at) is some(lane)
      and is_drawn_into(routes[join.host], join.at, lane)
      and can_share(routes[join.host], routes[index], join.at, may_part)
  }
}

// No two routes' own lines go on into the same lane of a section, if they could share one.
pub spec fn are_drawn_once(routes: [Route], may_part: Bool) -> Bool {
  every one in 0..routes.size {
    every other in 0..one {
      every at: Int, lane: Int {
        not (is_drawn_into(routes[one], at, lane)
          and is_drawn_into(routes[other], at, lane)
          and can_share(routes[other], routes[one], at, may_part))
      }
    }
  }
}

// Has the routes whose own lines enter each section in each lane.
type Hosts = Map<(Int, Int), List<Size>>

spec fn is_host(hosts: Hosts, at: Int, lane: Int, index: Int) -> Bool {
  hosts.get((at, lane)) is some(in_lane) and any host in in_lane { host == index }
}

// `hosts` has just the lines of the routes before `index`.
spec fn has_earlier_lines(hosts: Hosts, routes: [Route], index: Int) -> Bool {
  0 <= index <= routes.size and every at: Int, lane: Int, i: Int {
    is_host(hosts, at, lane, i) == (0 <= i < index and is_drawn_into(routes[i], at, lane))
  }
}

// Gives each route the first join that it can make with an earlier one. If `may_part`, two that
// share a lane may go different ways, so their ways have to be compared.
pub fn add_joins(edit routes: [Route], may_part: Bool) {
  proved require every route in routes { route.join is none }
  claim every i, route in routes {
    route.journey == (old routes)[i].journey
      and route.legs == (old routes)[i].legs
      and route.outcome == (old routes)[i].outcome
      and route.spaced_changes == (old routes)[i].spaced_changes
  }

  claim every i in 0..routes.size { is_carried_on(routes, i, may_part) }
  claim are_drawn_once(routes, may_part)

  var hosts = Hosts()
  for index in 0..routes.size {
    // A route only joins one whose own join is already settled.
    invariant has_earlier_lines(hosts, routes, index)
    invariant every one in 0..index {
      every other in 0..one {
        every at: Int, lane: Int {
          not (is_drawn_into(routes[one], at, lane)
            and is_drawn_into(routes[other], at, lane)
            and can_share(routes[other], routes[one], at, may_part))
        }
      }
    }

    routes[index].join = first_join(routes, index, hosts, may_part)
    add_host(edit hosts, routes[index], index)
  }
}

fn first_join(routes: [Route], index: Int, hosts: Hosts, may_part: Bool) -> Join? {
  proved require index < routes.size and has_earlier_lines(hosts, routes, index)
  claim if result is some(join) {
    lane_into(routes[index], join.at) is some(lane)
      and is_host(hosts, join.at, lane, join.host)
      and can_share(routes[join.host], routes[index], join.at, may_part)
  }

  claim every at: Int, lane: Int, host: Int {
    if lane_into(routes[index], at) == lane
        and is_host(hosts, at, lane, host)
        and can_share(routes[host], routes[index], at, may_part) {
      result is some(join) and join.at <= at
    }
  }

  route = routes[index]
  for step, leg in route.legs {
    at = route.journey.trip.first + step
    in_lane = hosts.get((at, leg.enter)) else continue
    for tried, host in in_lane {
      invariant every done in 0..tried { not can_share(routes[in_lane[done]], route, at, may_part) }

      if not may_part or routes[host].legs_from(at) == route.legs_from(at) {
        return Join { host, at }
      }
    }
  }

  none
}

fn add_host(edit hosts: Hosts, route: Route, index: Size) {
  claim every at: Int, lane: Int, i: Int {
    is_host(hosts, at, lane, i)
      == (is_host(old hosts, at, lane, i) or (i == index and is_drawn_into(route, at, lane)))
  }

  first = route.journey.trip.first
  for step, leg in route.drawn_legs() {
    invariant every at: Int, lane: Int, i: Int {
      is_host(hosts, at, lane, i)
        == (is_host(old hosts, at, lane, i)
          or (i == index and at < first + step and is_drawn_into(route, at, lane)))
    }

    hosts.get_or_insert((first + step, leg.enter), []).push(index)
  }
}
