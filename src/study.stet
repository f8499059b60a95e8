// Works out everything that the report and the picture show about a plan.
import ./continuity { Prospect }
import ./journeys { Journey }
import ./plan { Plan }
import ./road { Road }
import ./routing { Leg }

pub data Study { title: Text?, road: Road, prospects: List<List<Prospect>>, routes: List<Route> }

// `legs` is none if the journey has no permitted way.
pub data Route { journey: Journey, legs: List<Leg>? }

pub fn Study.new(plan: Plan) -> Study {
  routes =
    plan.journeys.map(journey => Route { journey, legs: routing.best_way(plan.road, journey.trip) })
  Study { title: plan.title, road: plan.road, prospects: continuity.survey(plan.road), routes }
}

pub fn Route.summary(self) -> Text {
  legs = @legs else return "no permitted way"
  changes = legs.sum(leg => leg.changes())
  if changes == 0 { "no lane changes" } else { changes.with_noun("lane change", "lane changes") }
}
