// Slow, plain searches that say what should be found on a road, for the tests of other modules.
import ./road { Connection, Road, Section, StraightFeeds }
import ./routing { Leg, Trip }
import ./sketches { Errand, Sketch }

// The plain model of routing: it lists every permitted way to make a trip.
pub fn every_way(road: Road, trip: Trip) -> List<List<Leg>> {
  trip.start_lanes.flat_map(lane => ways_onward(road, trip, trip.first, lane))
}

// Lists every permitted way to finish the trip, for a driver who enters section `at` in `enter`.
fn ways_onward(road: Road, trip: Trip, at: Int, enter: Int) -> List<List<Leg>> {
  var ways = List<List<Leg>>()
  section = road.sections[at]
  for leave in 0..section.lanes.size {
    if section.lines[min(enter, leave)..max(enter, leave)].any(line => line != :dashed) { continue }
    leg: List<Leg> = [Leg { enter, leave }]
    if at == trip.last {
      if trip.end_lanes.has(leave) { ways.push(leg) }
      continue
    }

    for feed in road.joints[at].feeds.filter(each => each.from == leave) {
      for rest in ways_onward(road, trip, at + 1, feed.to) { ways.push(leg + rest) }
    }
  }

  ways
}

pub fn lines_crossed(legs: [Leg]) -> Int {
  legs.sum(leg => max(leg.enter, leg.leave) - min(leg.enter, leg.leave))
}

// Puts the way with the fewest lane changes first, and settles ties as NOTES.md says.
pub fn preference(
  straight: StraightFeeds,
  trip: Trip,
  legs: [Leg],
) -> (Int, List<(Bool, Int, Int, Int)>) {
  steps = List.filled_by(legs.size, step => {
    leg = legs[step]
    swerves =
      step > 0 and not straight.has((trip.first + step - 1, legs[step - 1].leave, leg.enter))
    (swerves, leg.enter, lines_crossed([leg]), leg.leave)
  })

  (lines_crossed(legs), steps)
}

pub fn chosen_way(road: Road, trip: Trip) -> List<Leg>? {
  straight = straight_feeds(road)
  every_way(road, trip).min_by(legs => preference(straight, trip, legs))
}

// Returns the trip that a journey's written ends stand for.
pub fn trip_of(sketch: Sketch, errand: Errand) -> Trip {
  (first, starts) = sketch.locate(errand.from, :entrance)
  (last, ends) = sketch.locate(errand.to, :exit)
  Trip {
    first,
    last,
    start_lanes: starts.map(lane => sketch.sections[first].index(lane)),
    end_lanes: ends.map(lane => sketch.sections[last].index(lane)),
  }
}

// The section at whose start a journey's line ends, and the number of the journey that it runs
// into.
pub data PlainJoin { at: Int, number: Int }

// Returns the join of each of a plan's journeys, if it has one.
pub fn joins(sketch: Sketch, road: Road) -> List<PlainJoin?> {
  entered = sketch.journeys().map(errand => {
    trip = trip_of(sketch, errand)
    way = chosen_way(road, trip)
    List.filled_by(road.sections.size, at => way?.get(at - trip.first)?.enter)
  })

  List.filled_by(entered.size, index => {
    if not sketch.errands.is_empty() { return none }
    for at, lane in entered[index] {
      lower = entered[..index].find_where(other => lane is not none and other[at] == lane)
      if lower is some(found) { return PlainJoin { at, number: found + 1 } }
    }

    none
  })
}

pub fn summary(way: List<Leg>?) -> Text {
  match way.map(legs => lines_crossed(legs)) {
    none => "no permitted way"
    some(0) => "no lane changes"
    some(1) => "1 lane change"
    some(changes) => "{changes} lane changes"
  }
}

// Returns the fewest lane changes from a lane of section `at` to the end of the road.
pub fn changes_to_stay_on(road: Road, at: Int, lane: Int) -> Int? {
  last = road.joints.size
  trip = Trip { first: at, last, start_lanes: [lane], end_lanes: road.sections[last].all_lanes() }
  every_way(road, trip).map(legs => lines_crossed(legs)).min()
}

// Returns the words for a lane that doesn't feed the next section.
pub fn fate(sketch: Sketch, at: Int, lane: Str) -> Text? {
  links = try sketch.joints.get(at)
  leaving = links.filter(link => link.from.any(from => from == lane))
  if leaving.is_empty() { return "ends" }
  if leaving.all(link => link.kind is :exit) { "exit only" } else { none }
}

// Lists every chain of lanes that feed each other from the first section to the last.
pub fn unbroken_chains(road: Road) -> List<List<Int>> {
  var chains = road.sections[0].all_lanes().map(lane => List.filled(1, lane))
  for at, joint in road.joints {
    chains = chains.flat_map(chain => {
      joint.feeds.filter(feed => feed.from == chain[at]).map(feed => chain + [feed.to])
    })
  }

  chains
}

// Lays a section out as a list of rows, with a blank for each divider, and finds a lane in it.
pub fn plain_row(section: Section, lane: Int) -> Int {
  var rows = List<Text>()
  for at, name in section.lanes {
    rows.push(name)
    if section.lines.get(at) == :divider { rows.push("") }
  }

  rows.find(section.lanes[lane]) else panic("every lane has a row")
}

fn rows_moved(road: Road, at: Int, feed: Connection) -> Int {
  plain_row(road.sections[at + 1], feed.to) - plain_row(road.sections[at], feed.from)
}

// Tries keeping each feed of a joint straight, and settles on one as NOTES.md says.
pub fn straight_feeds(road: Road) -> StraightFeeds {
  chains = unbroken_chains(road)
  var straight = StraightFeeds()
  for at, joint in road.joints {
    kept = joint.feeds.min_by(tried => {
      bent = joint.feeds.filter(feed => rows_moved(road, at, feed) != rows_moved(road, at, tried))
      through =
        bent.count(feed => chains.any(chain => chain[at] == feed.from and chain[at + 1] == feed.to))
      (through, bent.size, tried.from, tried.to)
    }) else panic("a joint has a feed")

    for feed in joint.feeds {
      if rows_moved(road, at, feed) == rows_moved(road, at, kept) {
        _ = straight.add((at, feed.from, feed.to))
      }
    }
  }

  straight
}

fn ways(
  road: Road,
  first: Size,
  last: Size,
  start_lanes: [Int],
  end_lanes: [Int],
) -> List<List<Leg>> {
  every_way(road, Trip { first, last, start_lanes, end_lanes })
}

pub fn all_meet(ours: [List<Leg>], theirs: [List<Leg>]) -> Bool {
  ours.size > 0 and theirs.size > 0 and ours.all(one => theirs.all(other => meet(one, other)))
}

fn meet(one: [Leg], other: [Leg]) -> Bool {
  for i, leg in one {
    if (leg.enter - other[i].enter) * (leg.leave - other[i].leave) <= 0 { return true }
  }

  false
}

// Some drivers, and the lanes by which they come into a stretch or leave it. `road` is 0 for the
// highway, and the ramps count from 1.
data Stream { road: Int, lanes: List<Int> }

// Lists all who come along the highway into section `first`, then those of them who had a way from
// the first section, and then those from each entrance.
fn sources(road: Road, first: Size) -> List<Stream> {
  joint = road.joints[first - 1]
  from_start = joint.feeds.filter(
    feed => ways(road, 0, first - 1, road.sections[0].all_lanes(), [feed.from]).size > 0
  )
  var streams: List<Stream> = [
    Stream { road: 0, lanes: joint.feeds.map(feed => feed.to) },
    Stream { road: 0, lanes: from_start.map(feed => feed.to) },
  ]
  for i, ramp in joint.ramps.filter(ramp => ramp.kind is :entrance) {
    streams.push(Stream { road: i + 1, lanes: ramp.connections.map(each => each.to) })
  }

  streams
}

// Lists all who stay on the highway after section `last`, then those of them who have a way to the
// last section, and then those for each exit.
fn destinations(road: Road, last: Size) -> List<Stream> {
  joint = road.joints[last]
  to_end = joint.feeds.filter(feed => changes_to_stay_on(road, last + 1, feed.to) is not none)
  var streams: List<Stream> = [
    Stream { road: 0, lanes: joint.feeds.map(feed => feed.from) },
    Stream { road: 0, lanes: to_end.map(feed => feed.from) },
  ]
  for i, ramp in joint.ramps.filter(ramp => ramp.kind is :exit) {
    streams.push(Stream { road: i + 1, lanes: ramp.connections.map(each => each.from) })
  }

  streams
}

// Every way through a stretch for one stream that comes by road `from` and leaves by road `to`.
data Movement { from: Int, to: Int, ways: List<List<Leg>> }

fn movements(road: Road, first: Size, last: Size) -> List<Movement> {
  ends = destinations(road, last)
  sources(road, first).flat_map(from => ends.map(to => {
    Movement { from: from.road, to: to.road, ways: ways(road, first, last, from.lanes, to.lanes) }
  }))
}

// Two drivers who come into a stretch by different roads, and leave by different ones, must meet.
// This doesn't ask which of those roads are ramps.
pub fn has_forced_meeting(road: Road, first: Size, last: Size) -> Bool {
  all = movements(road, first, last)
  all.any(one => all.any(other => {
    one.from < other.from and one.to != other.to and all_meet(one.ways, other.ways)
  }))
}

// Lists each two movements that must cross between an entrance and an exit, which count from 1.
fn crossings(
  road: Road,
  first: Size,
  last: Size,
  entrance: Int,
  exit: Int,
) -> List<(Movement, Movement)> {
  all = movements(road, first, last)
  all.filter(one => one.from == entrance).flat_map(one => {
    rivals = all.filter(other => {
      if one.to == exit {
        other.from == 0 and other.to == 0
      } else {
        other.from != entrance and other.to == exit
      }
    })

    rivals.filter(other => all_meet(one.ways, other.ways)).map(other => (one, other))
  })
}

// Lists the sections in which each has a way with only dashed lines between it and the other's.
fn meeting_places(road: Road, first: Size, one: Movement, other: Movement) -> List<Int> {
  List.filled_by(one.ways[0].size, step => first + step).filter(at => {
    one.ways.any(ours => other.ways.any(theirs => {
      (a, b) = (ours[at - first].enter, theirs[at - first].enter)
      road.sections[at].lines[min(a, b)..max(a, b)].all(line => line is :dashed)
    }))
  })
}

fn metres(road: Road, first: Int, last: Int) -> Int {
  road.sections[first..=last].sum(section => Int(section.length))
}

// `between_ramps` is how far it is from the entrance to the exit.
pub data PlainWeave { first: Int, last: Int, label: Text, between_ramps: Int }

pub fn weaves(road: Road, longest: Int) -> List<PlainWeave> {
  var expected = List<PlainWeave>()
  for at, joint in road.joints {
    for i, entrance in joint.ramps.filter(ramp => ramp.kind is :entrance) {
      for before_exit in at + 1..road.joints.size {
        for j, exit in road.joints[before_exit].ramps.filter(ramp => ramp.kind is :exit) {
          stretches = crossings(road, at + 1, before_exit, i + 1, j + 1).map(((one, other)) => {
            places = meeting_places(road, at + 1, one, other)
            (first, last) = (places[0], places[places.size - 1])
            (metres(road, first, last), first, last)
          })

          (length, first, last) = stretches.min() else continue
          if length > longest { continue }
          kind = if entrance.side == exit.side { "weave" } else { "two-sided weave" }
          label = "{entrance.name} → {exit.name}: {length} m {kind}"
          between_ramps = metres(road, at + 1, before_exit)
          expected.push(PlainWeave { first, last, label, between_ramps })
        }
      }
    }
  }

  expected
}
