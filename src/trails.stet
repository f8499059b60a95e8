// Turns a journey into the curves that show it on the page.
import ./change_layout
import ./layout { Layout, Point, Span, badge_spacing }
import ./pavement { Curve }
import ./road { Connection, Level, Ramp, Road }
import ./routing { Leg }
import ./study { Study }

// `top_level` is the highest level that anything has along the piece's span.
pub data Piece { curve: Curve, level: Level = 0, top_level: Level = 0 }

// Each piece begins where the one before it ends. `changes` has the points where it crosses a
// dashed line. If it `joins` another trail, it ends on that one's line.
pub data Trail {
  number: Int,
  joins: Bool,
  is_too_tight: Bool,
  pieces: List<Piece> = [],
  changes: List<Point> = [],
}

pub fn Trail.start(self) -> Point {
  Point { x: @pieces[0].curve.span.left, y: @pieces[0].curve.start_y }
}

pub fn Trail.end(self) -> Point {
  last = @pieces[@pieces.size - 1].curve
  Point { x: last.span.right, y: last.end_y }
}

// Returns the trail of the study's route `index`, or none if it has no permitted way.
pub fn trace_route(study: Study, page: Layout, index: Int) -> Trail? {
  route = study.routes[index]
  if route.outcome is :no_way { return none }
  legs = route.legs
  journey = route.journey
  var trail = Trail {
    number: index + 1,
    joins: route.join is not none,
    is_too_tight: route.outcome is :too_tight(_, _),
  }

  trail.add_approach(page, index, journey.trip.first, journey.entrance, legs[0].enter)

  for step, leg in route.drawn_legs() {
    at = journey.trip.first + step
    trail.add_leg(page, index, at, leg)
    if legs.get(step + 1) is some(next) {
      feed = study.road.joints[at].feeds.first_where(
        each => each.from == leg.leave and each.to == next.enter
      ) else panic("a way follows the feeds")
      trail.add_connection(page, at, feed)
    }
  }

  if journey.exit is some(exit) {
    trail.add_exit(page, journey.trip.last, exit, legs[legs.size - 1].leave)
  }

  // So far the trail has followed the middle of each lane.
  offset = page.track_offset(index)
  for edit piece in trail.pieces { piece.curve = piece.curve.moved(offset) }

  // Its last piece crosses the joint before the join, and moves over to the other's track.
  if route.join is some(join) {
    trail.pieces[trail.pieces.size - 1].curve.end_y += page.track_offset(join.host) - offset
  }

  trail
}

// Leads from the journey's number to `lane` of section `at`.
fn Trail.add_approach(edit self, page: Layout, index: Int, at: Int, entrance: Ramp?, lane: Int) {
  queue = page.tracks[index].queue * badge_spacing + badge_spacing / 2
  ramp = entrance else {
    left = page.sections[at].left
    @add_straight(left - queue - 2, left, page.y(at, lane))
    return
  }

  connection =
    ramp.connections.first_where(each => each.to == lane) else panic("a way starts on its ramp")
  tail = page.tail(at - 1, :entrance)
  @add_straight(tail.left + queue + 2, tail.right, page.y(at - 1, connection.from))
  @add_connection(page, at - 1, connection)
}

// If the lane forks into several of the exit's, it takes the straight one, or else the left one.
fn Trail.add_exit(edit self, page: Layout, at: Int, exit: Ramp, lane: Int) {
  branches = exit.connections.filter(each => each.from == lane)
  connection = branches.min_by(each => page.y(at + 1, each.to) != page.y(at, lane))
    else panic("a way ends on its ramp")
  tail = page.tail(at, :exit)
  @add_connection(page, at, connection)
  @add_straight(tail.left, tail.right - 12, page.y(at + 1, connection.to))
}

fn Trail.add_leg(edit self, page: Layout, index: Int, at: Int, leg: Leg) {
  var x = page.sections[at].left
  for change in change_layout.changes_along(page, index, at, leg) {
    @add_straight(x, change.curve.span.left, change.curve.start_y)
    @pieces.push(Piece { curve: change.curve })
    @changes.push(change.diamond)
    x = change.curve.span.right
  }

  @add_straight(x, page.sections[at].right, page.y(at, leg.leave))
}

fn Trail.add_connection(edit self, page: Layout, at: Int, connection: Connection) {
  curve = pavement.connecting(page, at, connection)
  @pieces.push(Piece { curve, level: connection.level, top_level: page.top_levels[at] })
}

fn Trail.add_straight(edit self, left: Int, right: Int, y: Int) {
  if left != right {
    @pieces.push(Piece { curve: Curve.straight(Span { left, right }, y) })
  }
}
