import ./plan
import ./samples

// Asks for a journey to the end and to each later exit, from the start and from each entrance.
fn study_with_every_journey(seed: u64) -> Study {
  var text = samples.random_plan(seed), starts: List<Text> = ["start"]
  for joint in samples.random_road(seed).joints {
    for exit in joint.ramps.filter(ramp => ramp.kind is :exit) {
      for start in starts { text.add("journey from {start} to \"{exit.name}\"\n") }
    }

    for entrance in joint.ramps.filter(ramp => ramp.kind is :entrance) {
      starts.push("\"{entrance.name}\"")
    }
  }

  for start in starts { text.add("journey from {start} to end\n") }
  Study(plan.parse(text), 600)
}

// Both curves are S-curves. If they have different spans, the line is a straight one in a section.
// In each case, it's enough to compare their ends.
fn touches(piece: Curve, line: Curve) -> Bool {
  piece.span.left < line.span.right
    and line.span.left < piece.span.right
    and (piece.start_y - line.start_y) * (piece.end_y - line.end_y) <= 0
}

test "a trail is unbroken, crosses no solid line, and marks each of its changes" (seed: u64) {
  for extra in 0..u64(10) {
    study = study_with_every_journey(seed +% extra)
    page = Layout(study)
    solid = pavement.pave(study, page).markings.filter(marking => marking.is_solid)
    for index, route in study.routes {
      trail = trace_route(study, page, index) else {
        expect route.outcome is :no_way
        continue
      }

      expect route.legs.sum(leg => leg.changes()) == trail.changes.size
      var reached = trail.start()
      for piece in trail.pieces {
        expect reached == Point { x: piece.curve.span.left, y: piece.curve.start_y }
        expect 0 < piece.curve.span.left < piece.curve.span.right
        expect not solid.any(line => line.level == piece.level and touches(piece.curve, line.curve))
        reached = Point { x: piece.curve.span.right, y: piece.curve.end_y }
      }
    }
  }
}
