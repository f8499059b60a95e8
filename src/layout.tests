import ./plan
import ./samples

test "a lane that goes straight on keeps its place on the page" {
  study = Study(
    plan.parse("""
      section "A" 100m a
      feed a
      entrance left "Mill" to x
      section "B" 2500m x : a
      """),
    600,
  )
  layout = Layout(study)
  expect layout.y(0, 0) == layout.y(1, 1)
  expect layout.y(1, 0) == layout.y(1, 1) - lane_width
  expect layout.sections[1].right - layout.sections[1].left == 320
}

test "lanes and ramps are on the page, in order, and sections follow each other" (seed: u64) {
  study = Study(plan.parse(samples.random_plan(seed)), 600)
  layout = Layout(study)
  for at, section in study.road.sections {
    for lane in 1..section.lanes.size {
      expect layout.y(at, lane) >= layout.y(at, lane - 1) + lane_width
    }
  }

  for at, joint in study.road.joints {
    expect layout.sections[at].left < layout.joint(at).left < layout.joint(at).right
    for each in joint.connections() {
      expect headings_height < layout.y(at, each.from) < layout.bottom
      expect headings_height < layout.y(at + 1, each.to) < layout.bottom
    }
  }
}

test "a section has room for a name in capitals" {
  study = Study(plan.parse(`section "WOLVERHAMPTON WOMBOURNE" 100m a`), 600)
  span = Layout(study).sections[0]
  expect span.right - span.left >= 215  // This is its width in bold Helvetica.
}
