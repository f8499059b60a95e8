// Turns a road into strips of pavement and the lines that are painted between them.
import ./continuity { Prospect }
import ./layout { Layout, Span, half_lane }
import ./road { Connection, Joint, Level, Line, Ramp, Road, Section }
import ./study { Study }
import ./tapers

// An S-curve that's level at both ends. All the curves of a joint have the same span, so two of
// them cross only if they swap order.
pub data Curve { span: Span, start_y: Int, end_y: Int }

pub fn Curve.straight(span: Span, y: Int) -> Curve { Curve { span, start_y: y, end_y: y } }

pub fn Curve.moved(self, by_y: Int) -> Curve {
  Curve { span: @span, start_y: @start_y + by_y, end_y: @end_y + by_y }
}

// A lane's surface says how many lane changes it takes to stay on the highway from there.
pub type Surface = ramp | stranded | several_changes | one_change | continuing

pub data Strip { top: Curve, bottom: Curve, surface: Surface, level: Level }
pub data Marking { curve: Curve, is_solid: Bool, level: Level }
pub data Pavement { strips: List<Strip> = [], markings: List<Marking> = [] }

pub fn pave(study: Study, page: Layout) -> Pavement {
  var pavement = Pavement {}
  for at, section in study.road.sections {
    for lane in 0..section.lanes.size {
      middle = Curve.straight(page.sections[at], page.y(at, lane))
      pavement.add_lane(middle, surface_of(study.prospects[at][lane]), 0)
      if section.lines.get(lane) is some(line) and line is not :divider {
        pavement.add_marking(middle, line is :solid, 0)
      }
    }
  }

  for at, joint in study.road.joints {
    for ramp in joint.ramps { pavement.add_ramp(page, at, ramp) }
    for feed in joint.feeds {
      pavement.add_lane(
        connecting(page, at, feed),
        surface_of(study.prospects[at + 1][feed.to]),
        feed.level,
      )
    }

    pavement.add_tapers(study, page, at)
    pavement.mark_joint(study.road, page, at)
    pavement.mark_tapers(study.road, page, at)
  }

  pavement
}

// Returns the middle of a connection of joint `at`.
pub fn connecting(page: Layout, at: Int, connection: Connection) -> Curve {
  Curve {
    span: page.joint(at),
    start_y: page.y(at, connection.from),
    end_y: page.y(at + 1, connection.to),
  }
}

// Returns the middle of one lane of a ramp, where it runs beside the highway.
pub fn tail(page: Layout, at: Int, ramp: Ramp, connection: Connection) -> Curve {
  y = if ramp.kind is :entrance {
    page.y(at, connection.from)
  } else {
    page.y(at + 1, connection.to)
  }

  Curve.straight(page.tail(at, ramp.kind), y)
}

fn surface_of(prospect: Prospect) -> Surface {
  match prospect.changes {
    none => :stranded
    some(0) => :continuing
    some(1) => :one_change
    some(_) => :several_changes
  }
}

fn Pavement.add_lane(edit self, middle: Curve, surface: Surface, level: Level) {
  @strips.push(Strip {
    top: middle.moved(-half_lane),
    bottom: middle.moved(half_lane),
    surface,
    level,
  })
}

// Paints a line along the right edge of a lane.
fn Pavement.add_marking(edit self, middle: Curve, is_solid: Bool, level: Level) {
  @markings.push(Marking { curve: middle.moved(half_lane), is_solid, level })
}

fn Pavement.add_ramp(edit self, page: Layout, at: Int, ramp: Ramp) {
  for index, connection in ramp.connections {
    @add_lane(connecting(page, at, connection), :ramp, connection.level)
    @add_lane(tail(page, at, ramp, connection), :ramp, 0)
    if index + 1 < ramp.connections.size {
      @add_marking(tail(page, at, ramp, connection), false, 0)
    }
  }
}

fn Pavement.add_tapers(edit self, study: Study, page: Layout, at: Int) {
  for taper in tapers.closing(study.road, page, at) {
    span = taper.span
    y = page.y(at, taper.lane)
    @strips.push(Strip {
      top: Curve { span, start_y: y - half_lane, end_y: taper.tip_y },
      bottom: Curve { span, start_y: y + half_lane, end_y: taper.tip_y },
      surface: surface_of(study.prospects[at][taper.lane]),
      level: 0,
    })
  }

  for taper in tapers.opening(study.road, page, at) {
    span = taper.span
    y = page.y(at + 1, taper.lane)
    @strips.push(Strip {
      top: Curve { span, start_y: taper.tip_y, end_y: y - half_lane },
      bottom: Curve { span, start_y: taper.tip_y, end_y: y + half_lane },
      surface: surface_of(study.prospects[at + 1][taper.lane]),
      level: 0,
    })
  }
}

// Carries a line across a joint between two connections that run side by side, unless a third one
// leads from one's lane to the other's. It's solid if it's solid at either end.
fn Pavement.mark_joint(edit self, road: Road, page: Layout, at: Int) {
  all = road.joints[at].connections()
  known = Set.of(all)
  for each in all {
    if not known.has(Connection { from: each.from + 1, to: each.to + 1, level: each.level })
        or known.has(Connection { ..each, from: each.from + 1 })
        or known.has(Connection { ..each, to: each.to + 1 }) {
      continue
    }

    // The lanes of a ramp aren't the section's, and have a dashed line between them.
    lines = [road.sections[at].lines.get(each.from), road.sections[at + 1].lines.get(each.to)]
    if lines.has(Line.divider) { continue }
    @add_marking(connecting(page, at, each), lines.has(Line.solid), each.level)
  }
}

// Carries a line along each edge of a connection on the ground where the lane beside it ends or
// opens, unless another one merges or forks across that edge. If one lane ends there and another
// opens, it's solid if either's line is.
fn Pavement.mark_tapers(edit self, road: Road, page: Layout, at: Int) {
  all = road.joints[at].connections()
  ground = all.filter(each => each.level == 0)
  starts = all.map(each => each.from)
  ends = all.map(each => each.to)
  for each in ground {
    for side in [-1, 1] {
      lines = [
        line_to_taper(road.sections[at], starts, each.from, side),
        line_to_taper(road.sections[at + 1], ends, each.to, side),
      ]
      if not (lines.has(Line.solid) or lines.has(Line.dashed)) { continue }

      is_crossed = ground.any(other => {
        (other.from == each.from and (other.to - each.to).sign() == side)
          or (other.to == each.to and (other.from - each.from).sign() == side)
      })

      if is_crossed { continue }
      curve = connecting(page, at, each).moved(side * half_lane)
      @markings.push(Marking { curve, is_solid: lines.has(Line.solid), level: 0 })
    }
  }
}

// Returns what lies between `place` and the lane beside it, if that one isn't `connected`.
// `side` is -1 for the left, and 1 for the right.
fn line_to_taper(section: Section, connected: [Int], place: Int, side: Int) -> Line? {
  if connected.has(place + side) { return none }
  section.lines.get(min(place, place + side))
}
