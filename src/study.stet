// Works out everything that the report and the picture show about a plan.
import ./confluence { Join }
import ./continuity { Prospect }
import ./journeys { Journey }
import ./plan { Plan }
import ./road { Metres, Road }
import ./routing { Leg }
import ./weaving { Weave }

pub data Study {
  title: Text?,
  road: Road,
  prospects: List<List<Prospect>>,
  routes: List<Route>,
  short: Metres,
  weaves: List<Weave>,
}

// `legs` is none if the journey has no permitted way. They make the whole trip, even if it has a
// `join`.
pub data Route { journey: Journey, legs: List<Leg>?, join: Join? = none }

// `short` is the greatest length of a weave that counts as short.
pub fn Study.new(plan: Plan, short: Metres) -> Study {
  // Each of the plan's journeys is shown, in order, with its own best way on the plan's road.
  claim result.road == plan.road and result.routes.size == plan.journeys.size
  claim every i, route in result.routes {
    route.journey == plan.journeys[i] and routing.is_best(plan.road, route.journey.trip, route.legs)
  }

  // Listed journeys are drawn in full. The usual ones share a line wherever they enter a lane
  // together.
  claim if plan.has_usual_journeys {
    confluence.are_drawn_once(result.routes)
  } else {
    every route in result.routes { route.join is none }
  }

  claim every i in 0..result.routes.size { confluence.is_carried_on(result.routes, i) }

  claim result.prospects.size == plan.road.sections.size
  claim every at, lanes in result.prospects { continuity.marks_through_lanes(plan.road, at, lanes) }

  road = plan.road
  var routes =
    plan.journeys.map(journey => Route { journey, legs: routing.best_way(road, journey.trip) })
  if plan.has_usual_journeys { confluence.add_joins(edit routes) }
  Study {
    title: plan.title,
    road,
    prospects: continuity.survey(road),
    routes,
    short,
    weaves: weaving.find_weaves(road, short),
  }
}

// Returns the legs that the route's own line shows.
pub fn Route.drawn_legs(self) -> [Leg] {
  legs = @legs else return []
  if @join is some(join) { legs[..join.at - @journey.trip.first] } else { legs }
}

pub fn Route.summary(self) -> Text {
  claim match @legs {
    none => result == "no permitted way"
    some(legs) => match routing.total_changes(legs) {
      0 => result == "no lane changes"
      1 => result == "1 lane change"
      changes => result == decimal_with_commas(changes) + " lane changes"
    }
  }

  legs = @legs else return "no permitted way"
  changes = legs.sum(leg => leg.changes())
  if changes == 0 { "no lane changes" } else { changes.with_noun("lane change", "lane changes") }
}
