import ./plan
import ./samples

fn paved(before: Str, connections: Str, after: Str) -> (Pavement, Span) {
  study = Study(plan.parse(samples.two_sections(before, connections, after, length: 1)), 600)
  page = Layout(study)
  (pave(study, page), page.joint(0))
}

// Says whether each line in the joint is solid.
fn joint_lines(before: Str, connections: Str, after: Str) -> List<Bool> {
  (pavement, joint) = paved(before, connections, after)
  pavement.markings.filter(marking => marking.curve.span == joint).map(marking => marking.is_solid)
}

test joint_lines {
  "a : b", "feed a b", "a : b"                      => [false]
  "a : b", "feed a b", "a | b"                      => [true]
  "a | b", "feed a b", "a : b"                      => [true]
  "a : b", "feed a b", "a || b"                     => []
  "a | b", "feed a b a to a b b", "a | b"           => []
  "a | b", "feed a b b to a b a", "a | b"           => []
  "a | b", "feed a b\nfeed a to b bridge", "a | b"  => [true]
  "a : b", "feed a\nexit right \"X\" from a b", "a" => [false]
}

test "a taper has its line, unless lanes merge or fork across it on the ground" {
  expect joint_lines("a | x", "feed a", "a") == [true]
  expect joint_lines("a", "feed a", "x : a") == [false]
  expect joint_lines("a | x : b", "feed a b", "a : b") == [true, false]
  expect joint_lines("a : x", "feed a", "a | y") == [true]
  expect joint_lines("a || x", "feed a", "a") == []
  expect joint_lines("a | x", "feed a bridge", "a") == []
  expect joint_lines("a | x | b", "feed a b to a a", "a") == []
  expect joint_lines("a", "feed a a to a b", "a | x | b") == []
  expect joint_lines("a | x", "feed a\nentrance right \"In\" to a", "a") == []
  expect joint_lines("a | x", "feed a\nentrance right \"In\" to a bridge", "a") == [true]
  expect joint_lines("a | x", "feed a a to a b", "a : b") == [true]
}

test "a lane's surface shows the changes that it takes to stay on" {
  (pavement, _) = paved("a : b : c | d", "feed a", "a")
  expect pavement.strips[..4].map(strip => strip.surface)
    == [:continuing, :one_change, :several_changes, :stranded]
}
