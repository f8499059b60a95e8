// Slow, plain searches that say what has room, for the tests of other modules. They try every way,
// and every metre at which each of its changes could end.
import ./models { PlainJoin }
import ./road { Road }
import ./routing { Leg, Trip }
import ./samples
import ./sketches { Errand, Sketch }
import ./spacing { LaneChange }

pub data PlainWay { legs: List<Leg>, changes: List<LaneChange> }

pub fn start_of(road: Road, at: Int) -> Int {
  road.sections[..at].sum(section => Int(section.length))
}

// The change starts within the trip, and its two lanes run side by side all along it, with a dashed
// line between them.
fn is_possible(road: Road, trip: Trip, legs: [Leg], change: LaneChange) -> Bool {
  if change.start < start_of(road, trip.first) { return false }
  var at = change.at, from = change.from, to = change.to
  while change.start < start_of(road, at) {
    at -= 1
    earlier_from = legs[at - trip.first].leave
    earlier_to = earlier_from + to - from
    feeds = road.joints[at].feeds
    own = feeds.first_where(feed => feed.from == earlier_from and feed.to == from) else return false
    other = feeds.first_where(feed => feed.from == earlier_to and feed.to == to) else return false
    if own.level != other.level { return false }
    if road.sections[at].lines[min(earlier_from, earlier_to)] != :dashed { return false }
    from = earlier_from
    to = earlier_to
  }

  true
}

// Gives each change its metres, so that the last one ends by `limit`. Later places are tried first.
fn place(
  road: Road,
  trip: Trip,
  legs: [Leg],
  room: Int,
  changes: [LaneChange],
  limit: Int,
) -> List<LaneChange>? {
  last = changes.last() else return List<LaneChange>()
  for end in reverse start_of(road, last.at) + 1..=min(limit, start_of(road, last.at + 1)) {
    placed = LaneChange { ..last, start: end - room, end }
    if not is_possible(road, trip, legs, placed) { continue }
    earlier = place(road, trip, legs, room, changes[..changes.size - 1], placed.start) else continue
    return earlier + [placed]
  }

  none
}

// Returns the way with its changes as late as they can be, or none if it has no room.
fn with_room(road: Road, trip: Trip, legs: [Leg], room: Int) -> PlainWay? {
  var changes = List<LaneChange>()
  for step, leg in legs {
    var from = leg.enter
    while from != leg.leave {
      to = if from < leg.leave { from + 1 } else { from - 1 }
      changes.push(LaneChange { at: trip.first + step, from, to, start: 0, end: 0 })
      from = to
    }
  }

  PlainWay {
    legs,
    changes: try place(road, trip, legs, room, changes, start_of(road, trip.last + 1)),
  }
}

// Returns the first way that has room, in the order that NOTES.md prefers them.
pub fn chosen_way(road: Road, trip: Trip, room: Int) -> PlainWay? {
  straight = models.straight_feeds(road)
  for legs in models.every_way(road, trip)
      .sorted_by(legs => models.preference(straight, trip, legs)) {
    if with_room(road, trip, legs, room) is some(way) { return way }
  }

  none
}

// Returns the greatest room at which any way has room, or 0. The trip has to need a lane change.
pub fn most_room(road: Road, trip: Trip) -> Int {
  for room in reverse 1..=start_of(road, trip.last + 1) - start_of(road, trip.first) {
    if chosen_way(road, trip, room) is not none { return room }
  }

  0
}

pub fn is_too_tight(road: Road, trip: Trip, room: Int) -> Bool {
  not models.every_way(road, trip).is_empty() and chosen_way(road, trip, room) is none
}

// Returns the way that a journey should be shown on.
pub fn shown_way(road: Road, trip: Trip, room: Int) -> List<Leg>? {
  chosen_way(road, trip, room)?.legs else models.chosen_way(road, trip)
}

pub fn summary(road: Road, trip: Trip, room: Int) -> Text {
  count = models.summary(shown_way(road, trip, room))
  if not is_too_tight(road, trip, room) { return count }
  "{count}, too tight ({most_room(road, trip)} m at most)"
}

// Lists the movements that have no way with room, in the report's order.
pub fn lacking_room(sketch: Sketch, road: Road, room: Int) -> List<Errand> {
  errands = samples.possible_errands(sketch).filter(errand => {
    errand.from is not :lane(_)
      and errand.to is not :lane(_)
      and chosen_way(road, models.trip_of(sketch, errand), room) is none
  })

  errands.sorted_by(errand => errand.from is not :highway)
}

// Returns the heading of those movements, and then their lines.
pub fn movement_lines(sketch: Sketch, road: Road, room: Int) -> List<Text> {
  var lines = lacking_room(sketch, road, room).map(errand => {
    "{errand.label()}: {summary(road, models.trip_of(sketch, errand), room)}"
  })

  if lines.is_empty() { lines.push("none") }
  lines.insert(0, "Movements without {room} m for each lane change")
  lines
}

// Returns the join of each of a plan's journeys, if it has one.
pub fn joins(sketch: Sketch, road: Road, room: Int) -> List<PlainJoin?> {
  // Has each journey's legs from each section that it passes through.
  onward = sketch.journeys().map(errand => {
    trip = models.trip_of(sketch, errand)
    way = shown_way(road, trip, room)
    List.filled_by(road.sections.size, at => {
      if trip.first <= at <= trip.last and way is some(legs) {
        copy legs[at - trip.first..]
      } else {
        []
      }
    })
  })

  List.filled_by(onward.size, index => {
    if not sketch.errands.is_empty() { return none }
    for at, legs in onward[index] {
      lower = onward[..index].find_where(other => not legs.is_empty() and other[at] == legs)
      if lower is some(found) { return PlainJoin { at, number: found + 1 } }
    }

    none
  })
}
