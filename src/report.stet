// Says in words what was found.
import ./continuity { Prospect }
import ./movements
import ./names { among_words }
import ./road { Section }
import ./study { Route, Study }

pub const lanes_heading = "Lanes, from left to right"

pub fn write(study: Study) -> Text {
  var out = ""
  if study.title is some(title) { out.add("{title}\n\n") }

  out.add("{lanes_heading}\n")
  for at, section in study.road.sections {
    out.add("  {among_words(section.name)}, {section.length} m\n")
    for lane, name in section.lanes {
      out.add("    {among_words(name)}: {describe(study.prospects[at][lane])}\n")
    }
  }

  out.add("\nJourneys\n")
  for index, route in study.routes {
    out.add("  {index + 1}. {route.journey.label}: {route.outcome.text()}\n")
    out.add(changes_of(study, route))
  }

  out.add("\nWeaves of {study.short} m or less\n")
  if study.weaves.is_empty() { out.add("  none\n") }
  for weave in study.weaves { out.add("  {weave.summary()}\n") }

  if study.room is some(room) {
    out.add("\n{movements.heading(room)}\n")
    if study.lacking_room.is_empty() { out.add("  none\n") }
    for each in study.lacking_room { out.add("  {each.text()}\n") }
  }

  out
}

fn describe(prospect: Prospect) -> Text {
  if prospect.is_through { return "through lane" }
  fate = match prospect.fate {
    :goes_on => ""
    :exit_only => "exit only, "
    :ends => "ends, "
  }

  match prospect.changes {
    none => "{fate}no permitted way to the end"
    some(0) => "continues to the end"
    some(changes) => "{fate}{changes.with_noun("lane change", "lane changes")} to stay on"
  }
}

fn changes_of(study: Study, route: Route) -> Text {
  var out = ""
  if not route.spaced_changes.is_empty() {
    for change in route.spaced_changes {
      lanes = lanes_in(study.road.sections[change.at], change.from, change.to)
      out.add("       {lanes}, from {change.start} m to {change.end} m\n")
    }

    return out
  }

  for step, leg in route.legs {
    if leg.changes() == 0 { continue }
    section = study.road.sections[route.journey.trip.first + step]
    out.add("       {lanes_in(section, leg.enter, leg.leave)}\n")
  }

  out
}

fn lanes_in(section: Section, from: Int, to: Int) -> Text {
  "{section.lanes[from]} to {section.lanes[to]} in {section.name}"
}
