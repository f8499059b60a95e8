import ./models
import ./plan
import ./samples

// Puts a section of 400 m, with these lanes and connections, between two with lanes a and b.
fn kinds(entering: Str, lanes: Str, leaving: Str, longest: Metres = 600) -> List<Text> {
  road = plan.parse("""
    section "A" 900m a : b
    feed a b
    {entering}
    section "B" 400m {lanes}
    feed a b
    {leaving}
    section "C" 900m a : b
    """).road
  find_weaves(road, longest).map(weave => "{weave.kind()}")
}

const enters = `entrance right "In" to c`
const leaves = `exit right "Out" from c`

test "an entrance and then an exit make a weave, if they're close enough" {
  expect kinds(enters, "a : b : c", leaves, 400) == ["weave"]
  expect kinds(enters, "a : b : c", leaves, 399) == []
}

test "an exit and then an entrance don't" {
  expect kinds(`exit right "Out" from b`, "a : b", `entrance right "In" to b`) == []
}

test "traffic that a solid line keeps apart doesn't weave" {
  expect kinds(enters, "a : b | c", leaves) == []
}

test "a bridge takes the crossing away" {
  expect kinds(enters, "a : b : c", "feed c to b bridge\nexit right \"Out\" from b c") == []
  expect kinds(enters, "a : b : c", `exit right "Out" from b c`) == ["weave"]
}

test "cutting across to an exit on the other side is a weave" {
  expect kinds(enters, "a : b : c", `exit left "Out" from a`) == ["two-sided weave"]
}

// Many random roads have no weave, so each run tries a batch of them.
test "the weaves are those where every pair of permitted ways meets" (seed: u64) {
  for extra in 0..u64(20) {
    road = samples.random_road(seed +% extra)
    found =
      find_weaves(road, 800).map(weave => (Int(weave.first), Int(weave.last), weave.summary()))
    expect found == models.weaves(road, 800).map(weave => (weave.first, weave.last, weave.label))
  }
}
