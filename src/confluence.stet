// Finds where the usual journeys run into each other, so that each shared stretch is drawn once.
//
// They all make for the highway's end, and a driver's choices only depend on the lane that they're
// in. So two that enter a section in the same lane have the same way from there.
import ./study { Route }

// A journey's line ends at the start of section `at`, and route `host` shows the rest of its way.
pub data Join { host: Size, at: Size }

// Gives each route the first join that it can make with an earlier one.
pub fn add_joins(edit routes: [Route]) {
  // Has the route whose line enters each section in each lane.
  var hosts = Map<(Int, Int), Size>()
  for index, edit route in routes {
    legs = route.legs else continue
    for step, leg in legs {
      at = route.journey.trip.first + step
      if hosts.get((at, leg.enter)) is some(host) {
        route.join = Join { host, at }
        break
      }

      hosts[(at, leg.enter)] = index
    }
  }
}
