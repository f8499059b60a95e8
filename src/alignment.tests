import ./drawings
import ./models { plain_row }
import ./plan
import ./samples

fn offsets_of(text: Str) -> List<Int> {
  road = plan.parse(text).road
  offsets(road, continuity.survey(road))
}

test "a divider takes a row of its own" {
  section = plan.parse(`section "A" 1m a : b || c`).road.sections[0]
  expect [-2, 0, 1, 2, 4].map(place => row(section, place)) == [-2, 0, 1, 3, 5]
}

test "lanes stay straight as others open and close on the left" {
  expect offsets_of("""
    section "A" 100m a : b
    feed a b
    section "B" 100m x || a : b
    feed b
    section "C" 100m b
    """)
    == [0, -2, 1]
}

test "one through lane outweighs two that end later" {
  expect offsets_of("""
    section "A" 100m a : b : c
    feed a b c
    section "B" 100m a : b || c
    feed c
    section "C" 100m c
    """)
    == [0, -1, 2]
}

test "a tie keeps the leftmost lane straight, however the feeds are listed" {
  feeds = each("a b", "b a")
  expect offsets_of("section \"A\" 1m a : b\nfeed {feeds}\nsection \"B\" 1m a : x : b") == [0, 0]
}

fn plain_bends(road: Road, chosen: [Int]) -> Int {
  prospects = continuity.survey(road)
  var bends = 0
  for at, joint in road.joints {
    bends += joint.feeds.count(feed => {
      prospects[at][feed.from].is_through
        and prospects[at + 1][feed.to].changes == 0
        and chosen[at] + plain_row(road.sections[at], feed.from)
          != chosen[at + 1] + plain_row(road.sections[at + 1], feed.to)
    })
  }

  bends
}

test "sliding the rest of the road sideways never saves a bend" (seed: u64) {
  road = samples.random_road(seed)
  chosen = offsets(road, continuity.survey(road))
  for from in 1..chosen.size {
    for slide in -12..=12 {
      other = List.filled_by(chosen.size, at => chosen[at] + if at >= from { slide } else { 0 })
      expect plain_bends(road, chosen) <= plain_bends(road, other)
    }
  }
}

test "the straight feeds are those that the picture draws level, and the model's" (seed: u64) {
  for sketch in samples.batch(seed) {
    drawing = drawings.of(sketch)
    var level = StraightFeeds()
    for at in 0..sketch.joints.size {
      for wire in sketch.links(at, :feed).flat_map(link => link.wires()) {
        edge = drawing.course(sketch, at, wire).top
        from = sketch.sections[at].index(wire.from)
        to = sketch.sections[at + 1].index(wire.to)
        if edge.start == edge.end { _ = level.add((at, from, to)) }
      }
    }

    road = samples.road_of(sketch)
    expect straight_feeds(road, offsets_of(sketch.text())) == level
    expect models.straight_feeds(road) == level
  }
}
