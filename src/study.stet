// Works out everything that the report and the picture show about a plan.
import ./alignment
import ./confluence { Join }
import ./continuity { Prospect }
import ./journeys { Journey }
import ./movements { Movement }
import ./outcomes { Outcome }
import ./plan { Plan }
import ./road { Metres, Ramp, RampKind, Road, StraightFeeds, are_starts }
import ./routing { Leg }
import ./spaced_routing
import ./spacing { LaneChange }
import ./tightness
import ./weaving { Weave }

pub data Study {
  title: Text?,
  road: Road,
  starts: List<Int>,
  prospects: List<List<Prospect>>,
  // The row of each section's left lane. The picture is drawn by them, and journeys go by them too.
  offsets: List<Int>,
  routes: List<Route>,
  short: Metres,
  weaves: List<Weave>,
  room: Metres?,
  // The movements that have no way with room. There are none if no room was asked for.
  lacking_room: List<Movement>,
  warned_ramps: Set<(RampKind, Text)>,
}

pub data Route {
  journey: Journey,
  outcome: Outcome,
  // The whole of its way, even if it has a `join`. There are none if it has no way.
  legs: List<Leg> = [],
  // Where each lane change lies, if room was asked for and the way has it.
  spaced_changes: List<LaneChange> = [],
  join: Join? = none,
}

// A route has the best way with room if there's one. Otherwise it has the best way of all, and is
// too tight if that exists.
pub spec fn is_best_route(road: Road, room: Metres?, route: Route) -> Bool {
  trip = route.journey.trip
  match route.outcome {
    :has_room(changes) => changes == routing.total_changes(route.legs) and match room {
      some(length) => spacing.is_best_with_room(road, trip, length, route.legs)
      none => routing.is_best(road, trip, route.legs)
    }
    :too_tight(changes, most) => changes == routing.total_changes(route.legs)
      and routing.is_best(road, trip, route.legs)
      and room is some(length)
      and not spacing.some_way_has_room(road, trip, length)
      and tightness.is_most_room(road, trip, length, most)
    :no_way => route.legs.is_empty() and routing.is_best(road, trip, none)
  }
}

pub spec fn has_spaced_changes(starts: [Int], room: Metres?, route: Route) -> Bool {
  trip = route.journey.trip
  changes = route.spaced_changes
  if room is some(length) and route.outcome is :has_room(_) {
    changes.size == routing.total_changes(route.legs)
      and trip.last + 1 < starts.size
      and spacing.are_spaced(changes, starts, length, starts[trip.first], starts[trip.last + 1])
  } else {
    changes.is_empty()
  }
}

// That a way keeps straight on when it has the room that was asked for is only tested.
pub spec fn is_straight_route(
  road: Road,
  straight: StraightFeeds,
  room: Metres?,
  route: Route,
) -> Bool {
  if room is none or route.outcome is :too_tight(_, _) {
    routing.keeps_straight(road, route.journey.trip, straight, route.legs)
  }
}

fn find_route(
  road: Road,
  starts: [Int],
  straight: StraightFeeds,
  journey: Journey,
  room: Metres?,
) -> Route {
  proved require are_starts(road, starts)
  claim result.journey == journey and result.join is none and is_best_route(road, room, result)
  claim has_spaced_changes(starts, room, result)
  claim is_straight_route(road, straight, room, result)

  trip = journey.trip
  if room is some(length) and spaced_routing.best_way(road, trip, length, straight) is some(way) {
    return Route {
      journey,
      outcome: :has_room(routing.count_changes(way.legs)),
      legs: way.legs,
      spaced_changes: way.lane_changes(starts, trip.first, length),
    }
  }

  legs = routing.best_way(road, trip, straight) else return Route { journey, outcome: :no_way }
  changes = routing.count_changes(legs)
  outcome: Outcome = match room {
    some(length) => :too_tight(changes, tightness.most_room(road, [trip], length)[0])
    none => :has_room(changes)
  }

  Route { journey, outcome, legs }
}

// `short` is the greatest length of a weave that counts as short, and `room` is the length of one
// lane change.
pub fn Study.new(plan: Plan, short: Metres, room: Metres? = none) -> Study {
  // Each of the plan's journeys is shown, in order, with its own best way on the plan's road.
  claim result.road == plan.road and result.routes.size == plan.journeys.size
  claim every i, route in result.routes {
    route.journey == plan.journeys[i] and is_best_route(plan.road, room, route)
  }

  claim are_starts(plan.road, result.starts)
  claim every route in result.routes { has_spaced_changes(result.starts, room, route) }

  // Listed journeys are drawn in full. The usual ones share a line wherever they enter a lane
  // together, and with room, also have the same way from there.
  claim if plan.has_usual_journeys {
    confluence.are_drawn_once(result.routes, room is not none)
  } else {
    every route in result.routes { route.join is none }
  }

  claim every i in 0..result.routes.size {
    confluence.is_carried_on(result.routes, i, room is not none)
  }

  // The movements are just those that have no way with room.
  claim if room is some(length) {
    movements.are_all_lacking(plan.road, length, result.lacking_room)
      and every from in movements.origins_on(plan.road) {
        every to in movements.destinations_on(plan.road) {
          movements.is_covered(plan.road, length, from, to, result.lacking_room)
        }
      }
  }

  claim result.prospects.size == plan.road.sections.size
  claim every at, lanes in result.prospects { continuity.marks_through_lanes(plan.road, at, lanes) }

  // The offsets are those that bend the fewest through lanes, whatever the journeys do.
  claim result.offsets == alignment.offsets(plan.road, result.prospects)

  // At a fork, journeys keep to the feeds that those offsets make straight.
  claim every route in result.routes {
    is_straight_route(plan.road, alignment.straight_feeds(plan.road, result.offsets), room, route)
  }

  road = plan.road
  starts = road.starts()
  prospects = continuity.survey(road)
  offsets = alignment.offsets(road, prospects)
  straight = alignment.straight_feeds(road, offsets)
  var routes = plan.journeys.map(journey => find_route(road, starts, straight, journey, room))
  if plan.has_usual_journeys { confluence.add_joins(edit routes, room is not none) }
  lacking_room = room.map(length => movements.without_room(road, length)) else []
  warned_ramps = movements.named_ramps(lacking_room)
  weaves = weaving.find_weaves(road, starts, prospects, short)
  Study {
    title: plan.title,
    road,
    starts,
    prospects,
    offsets,
    routes,
    short,
    weaves,
    room,
    lacking_room,
    warned_ramps,
  }
}

pub fn Study.warns_of(self, ramp: Ramp) -> Bool { @warned_ramps.has((ramp.kind, ramp.name)) }

// Returns the legs that the route's own line shows.
pub fn Route.drawn_legs(self) -> [Leg] {
  if @join is some(join) { @legs[..join.at - @journey.trip.first] } else { @legs }
}

// Returns the legs of its way from section `at` on, which the way has to pass through.
pub fn Route.legs_from(self, at: Int) -> [Leg] {
  claim result == confluence.rest_of(self, at)

  @legs[at - @journey.trip.first..]
}
