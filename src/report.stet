// Says in words what was found.
import ./plan { Plan }

pub fn write(plan: Plan) -> Text {
  var out = ""
  if plan.title is some(title) { out.add("{title}\n\n") }
  for section in plan.road.sections {
    out.add("{section.name}, {section.length} m: {section.lanes.join(" ")}\n")
  }

  out
}
