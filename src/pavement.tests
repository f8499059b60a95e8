import ./plan

fn paved(before: Str, connections: Str, after: Str) -> (Pavement, Span) {
  study =
    Study(plan.parse("section \"A\" 1m {before}\n{connections}\nsection \"B\" 1m {after}"), 600)
  page = Layout(study)
  (pave(study, page), page.joint(0))
}

// Says whether each line in the joint is solid.
fn joint_lines(before: Str, connections: Str, after: Str) -> List<Bool> {
  (pavement, joint) = paved(before, connections, after)
  pavement.markings.filter(marking => marking.curve.span == joint).map(marking => marking.is_solid)
}

test joint_lines {
  "a : b", "feed a b", "a : b"                      => [false]
  "a : b", "feed a b", "a | b"                      => [true]
  "a | b", "feed a b", "a : b"                      => [true]
  "a : b", "feed a b", "a || b"                     => []
  "a | b", "feed a b a to a b b", "a | b"           => []
  "a | b", "feed a b b to a b a", "a | b"           => []
  "a | b", "feed a b\nfeed a to b bridge", "a | b"  => [true]
  "a : b", "feed a\nexit right \"X\" from a b", "a" => [false]
}

test "a lane's surface shows the changes that it takes to stay on" {
  (pavement, _) = paved("a : b : c | d", "feed a", "a")
  expect pavement.strips[..4].map(strip => strip.surface)
    == [:continuing, :one_change, :several_changes, :stranded]
}
