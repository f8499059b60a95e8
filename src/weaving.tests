import ./plan
import ./routing { Leg, Trip }
import ./samples

// Puts a section of 400 m, with these lanes and connections, between two with lanes a and b.
fn kinds(entering: Str, lanes: Str, leaving: Str, longest: Metres = 600) -> List<Text> {
  road = plan.parse("""
    section "A" 900m a : b
    feed a b
    {entering}
    section "B" 400m {lanes}
    feed a b
    {leaving}
    section "C" 900m a : b
    """).road
  find_weaves(road, longest).map(weave => "{weave.kind()}")
}

const enters = `entrance right "In" to c`
const leaves = `exit right "Out" from c`

test "an entrance and then an exit make a weave, if they're close enough" {
  expect kinds(enters, "a : b : c", leaves, 400) == ["weave"]
  expect kinds(enters, "a : b : c", leaves, 399) == []
}

test "an exit and then an entrance don't" {
  expect kinds(`exit right "Out" from b`, "a : b", `entrance right "In" to b`) == []
}

test "traffic that a solid line keeps apart doesn't weave" {
  expect kinds(enters, "a : b | c", leaves) == []
}

test "a bridge takes the crossing away" {
  expect kinds(enters, "a : b : c", "feed c to b bridge\nexit right \"Out\" from b c") == []
  expect kinds(enters, "a : b : c", `exit right "Out" from b c`) == ["weave"]
}

test "cutting across to an exit on the other side is a weave" {
  expect kinds(enters, "a : b : c", `exit left "Out" from a`) == ["two-sided weave"]
}

fn ways(
  road: Road,
  first: Size,
  last: Size,
  start_lanes: [Int],
  end_lanes: [Int],
) -> List<List<Leg>> {
  samples.every_way(road, Trip { first, last, start_lanes, end_lanes })
}

fn all_meet(ours: [List<Leg>], theirs: [List<Leg>]) -> Bool {
  ours.size > 0 and theirs.size > 0 and ours.all(one => theirs.all(other => meet(one, other)))
}

fn meet(one: [Leg], other: [Leg]) -> Bool {
  for i, leg in one {
    if (leg.enter - other[i].enter) * (leg.leave - other[i].leave) <= 0 { return true }
  }

  false
}

fn plain_weaves(road: Road, longest: Int) -> List<(Text, Text, Int)> {
  var expected = List<(Text, Text, Int)>()
  for at, joint in road.joints {
    for entrance in joint.ramps.filter(ramp => ramp.kind is :entrance) {
      on_ramp = entrance.connections.map(each => each.to)
      upstream = joint.feeds.map(feed => feed.to)
      for last in at + 1..road.joints.size {
        length = road.sections[at + 1..=last].sum(section => Int(section.length))
        onward = road.joints[last].feeds.map(feed => feed.from)
        for exit in road.joints[last].ramps.filter(
          ramp => ramp.kind is :exit and length <= longest
        ) {
          off_ramp = exit.connections.map(each => each.from)
          if all_meet(
            ways(road, at + 1, last, on_ramp, onward),
            ways(road, at + 1, last, upstream, off_ramp),
          )
              or all_meet(
                ways(road, at + 1, last, on_ramp, off_ramp),
                ways(road, at + 1, last, upstream, onward),
              ) {
            expected.push((entrance.name, exit.name, length))
          }
        }
      }
    }
  }

  expected
}

// Many random roads have no weave, so each run tries a batch of them.
test "the weaves are those where every pair of permitted ways meets" (seed: u64) {
  for extra in 0..u64(20) {
    road = samples.random_road(seed +% extra)
    found =
      find_weaves(road, 800).map(weave => (weave.entrance.name, weave.exit.name, weave.length))
    expect found == plain_weaves(road, 800)
  }
}
