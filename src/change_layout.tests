import ./plan

test "however many tracks there are, a lane change lies inside its section" {
  count = each(1, 2, 5, 9, 40)
  (from, to) = each(("a", "b"), ("b", "a"))
  journeys = "journey from start lane {from} to end lane {to}\n".repeat(count)
  study = Study(plan.parse("section \"A\" 1m a : b\n{journeys}"), 600)
  page = Layout(study)
  for index, route in study.routes {
    [change] = changes_along(page, index, 0, route.legs[0]) else panic("it changes lanes once")
    expect page.sections[0].left < change.curve.span.left
    expect change.curve.span.right < page.sections[0].right
  }
}
