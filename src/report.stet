// Says in words what was found.
import ./study { Route, Study }

pub fn write(study: Study) -> Text {
  var out = ""
  if study.title is some(title) { out.add("{title}\n\n") }

  out.add("Sections\n")
  for section in study.road.sections {
    out.add("  {section.name}, {section.length} m: {section.lanes.join(" ")}\n")
  }

  out.add("\nJourneys\n")
  for index, route in study.routes {
    out.add("  {index + 1}. {route.journey.label}: {route.summary()}\n")
    out.add(changes_of(study, route))
  }

  out
}

fn changes_of(study: Study, route: Route) -> Text {
  legs = route.legs else return ""
  var out = ""
  for step, leg in legs {
    if leg.changes() == 0 { continue }
    section = study.road.sections[route.journey.trip.first + step]
    out.add("       {section.lanes[leg.enter]} to {section.lanes[leg.leave]} in {section.name}\n")
  }

  out
}
