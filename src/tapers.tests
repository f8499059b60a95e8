import ./plan
import ./samples
import ./study { Study }

// Returns the closing and the opening tapers, each as its lane and its tip. A tip is counted in
// half lanes from the middle of the first section's left lane.
fn tips(before: Str, connections: Str, after: Str) -> (List<(Int, Int)>, List<(Int, Int)>) {
  study = Study(plan.parse(samples.two_sections(before, connections, after, length: 1)), 600)
  page = Layout(study)
  (
    in_half_lanes(page, closing(study.road, page, 0)),
    in_half_lanes(page, opening(study.road, page, 0)),
  )
}

fn in_half_lanes(page: Layout, found: [Taper]) -> List<(Int, Int)> {
  found.map(taper => (taper.lane, (taper.tip_y - page.y(0, 0)) / half_lane))
}

test tips {
  "a : b : c", "feed a", "a"                      => ([(1, 1), (2, 1)], [])
  "a", "feed a", "x : a"                          => ([], [(0, -1)])
  "a : b : c", "feed a c", "a : c"                => ([(1, 1)], [])
  "a : b", "feed a a to a x", "a : x"             => ([(1, 3)], [])
  "a || b", "feed a", "a"                         => ([(1, 4)], [])
  "a : b", "feed a\nexit right \"X\" from b", "a" => ([], [])
}

test "a lane that ends on its own stops short of an entrance that passes in front of it" {
  study = Study(
    plan.parse("""
      section "A" 1m a || b
      feed a
      entrance right "In" to a
      section "B" 1m a
      """),
    600,
  )
  page = Layout(study)
  left = page.joint(0).left
  expect closing(study.road, page, 0).map(taper => taper.span) == [Span { left, right: left + 36 }]
}
