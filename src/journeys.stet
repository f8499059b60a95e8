// Reads the journeys that a plan asks for, and finds their ends on the road.
import ./joining
import ./names { among_words }
import ./road { Ramp, RampKind, Road, Section }
import ./routing { Trip }
import ./statement { Mistake, Statement }

// A journey without an entrance begins at the start of the highway, and one without an exit runs to
// its end.
pub data Journey { label: Text, trip: Trip, entrance: Ramp?, exit: Ramp? }

// One end of a journey, as it's written.
pub type Terminus = any_lane | lane(Text) | ramp(Text)

pub data Request { line_number: Int, from: Terminus, to: Terminus }

// A terminus that has been found on the road.
pub data Found { label: Text, section: Size, lanes: List<Int>, ramp: Ramp? }

// `ramp` is beside section `at`: an entrance leads into it, and an exit leads out of it.
pub spec fn is_beside(road: Road, ramp: Ramp, at: Int) -> Bool {
  joint = if ramp.kind is :entrance { at - 1 } else { at }
  0 <= joint < road.joints.size and road.joints[joint].ramps.has(ramp)
}

pub spec fn meets(ramp: Ramp, lane: Int) -> Bool {
  any each in ramp.connections {
    lane == if ramp.kind is :entrance { each.to } else { each.from }
  }
}

// A terminus stands for these lanes of section `at`. It's a start if `kind` is an entrance.
pub spec fn stands_for(
  road: Road,
  terminus: Terminus,
  kind: RampKind,
  at: Int,
  lanes: [Int],
  ramp: Ramp?,
) -> Bool {
  outermost = if kind is :entrance { 0 } else { road.sections.size - 1 }
  names = road.sections[outermost].lanes
  match terminus {
    :any_lane => at == outermost
      and ramp is none
      and every lane: Int { lanes.has(lane) == (0 <= lane < names.size) }
    :lane(name) => at == outermost
      and ramp is none
      and lanes is [lane]
      and 0 <= lane < names.size
      and names[lane] == name
    :ramp(name) => ramp is some(named)
      and named.name == name
      and named.kind == kind
      and is_beside(road, named, at)
      and every lane: Int { lanes.has(lane) == meets(named, lane) }
  }
}

// The road has what a terminus names, at section `at`.
pub spec fn is_at(road: Road, terminus: Terminus, kind: RampKind, at: Int) -> Bool {
  outermost = if kind is :entrance { 0 } else { road.sections.size - 1 }
  joint = if kind is :entrance { at - 1 } else { at }
  match terminus {
    :any_lane => at == outermost
    :lane(name) => at == outermost and any lane in road.sections[at].lanes { lane == name }
    :ramp(name) => 0 <= joint < road.joints.size
      and any ramp in road.joints[joint].ramps { ramp.name == name and ramp.kind == kind }
  }
}

pub spec fn is_missing(road: Road, terminus: Terminus, kind: RampKind) -> Bool {
  every at in 0..road.sections.size { not is_at(road, terminus, kind, at) }
}

// Reads `from start [lane LANE] to end [lane LANE]`, where a ramp's name can replace either part.
pub fn read_request(edit statement: Statement) -> Request {
  statement.keyword("from")
  from = read_terminus(edit statement, "start")
  statement.keyword("to")
  Request { line_number: statement.line_number, from, to: read_terminus(edit statement, "end") }
}

fn read_terminus(edit statement: Statement, keyword: Str) -> Terminus {
  if statement.is_at_name() { return :ramp(statement.name()) }
  if not statement.eat(keyword) {
    fail statement.expected("`{keyword}` or a ramp's name in quotes")
  }

  if statement.eat("lane") { :lane(statement.lane()) } else { :any_lane }
}

// The journeys of a plan that asks for none: to the end, from each lane and from each entrance.
// They have no line of their own, and can't be refused.
pub fn usual_requests(road: Road) -> List<Request> {
  var starts = road.sections[0].lanes.map(lane => Terminus.lane(lane))
  for joint in road.joints {
    for ramp in joint.ramps {
      if ramp.kind is :entrance { starts.push(:ramp(ramp.name)) }
    }
  }

  starts.map(from => Request { line_number: 0, from, to: :any_lane })
}

pub fn resolve(road: Road, request: Request) -> Journey {
  claim if succeeds {
    stands_for(
      road, request.from, :entrance, result.trip.first, result.trip.start_lanes, result.entrance,
    ) and stands_for(road, request.to, :exit, result.trip.last, result.trip.end_lanes, result.exit)
  }

  // It's only refused if an end doesn't exist, or its exit comes before its entrance.
  claim if fails {
    is_missing(road, request.from, :entrance)
      or is_missing(road, request.to, :exit)
      or any first in 0..road.sections.size {
        any last in 0..first {
          is_at(road, request.from, :entrance, first) and is_at(road, request.to, :exit, last)
        }
      }
  }

  from = find(road, request.from, :entrance, request.line_number)
  to = find(road, request.to, :exit, request.line_number)
  if from.section > to.section {
    fail Mistake {
      line_number: request.line_number,
      message: "exit \"{to.label}\" doesn't come after entrance \"{from.label}\"",
    }
  }

  between(from, to)
}

pub fn between(from: Found, to: Found) -> Journey {
  Journey {
    label: "{among_words(from.label)} → {among_words(to.label)}",
    trip: trip_between(from, to),
    entrance: from.ramp,
    exit: to.ramp,
  }
}

pub fn trip_between(from: Found, to: Found) -> Trip {
  Trip { first: from.section, last: to.section, start_lanes: from.lanes, end_lanes: to.lanes }
}

pub spec fn are_in_order(ends: [Found]) -> Bool {
  every later in 0..ends.size {
    every earlier in 0..later { ends[earlier].section <= ends[later].section }
  }
}

// Lists the start of the highway, and then each entrance.
pub fn origins(road: Road) -> List<Found> {
  claim are_in_order(result)

  [highway_end(road, :entrance)] + ramp_ends(road, :entrance)
}

// Lists each exit, and then the end of the highway.
pub fn destinations(road: Road) -> List<Found> {
  ramp_ends(road, :exit) + [highway_end(road, :exit)]
}

// Returns the highway's start if `kind` is an entrance, and otherwise its end, with every lane.
fn highway_end(road: Road, kind: RampKind) -> Found {
  (label, section) = if kind is :entrance { ("Start", 0) } else { ("End", road.joints.size) }
  Found { label, section, lanes: road.sections[section].all_lanes(), ramp: none }
}

// `ramp` belongs to joint `at`.
fn ramp_end(at: Size, ramp: Ramp) -> Found {
  section = if ramp.kind is :entrance { at + 1 } else { at }
  Found { label: ramp.name, section, lanes: ramp.highway_lanes(), ramp }
}

fn ramp_ends(road: Road, kind: RampKind) -> List<Found> {
  claim are_in_order(result)

  var ends = List<Found>()
  for at, joint in road.joints {
    spec section = if kind is :entrance { at + 1 } else { at }
    for ramp in joint.ramps {
      invariant are_in_order(ends) and every end in ends { end.section <= section }

      if ramp.kind == kind { ends.push(ramp_end(at, ramp)) }
    }
  }

  ends
}

// Finds where a journey begins if `kind` is an entrance, and otherwise where it ends.
fn find(road: Road, terminus: Terminus, kind: RampKind, line_number: Int) -> Found {
  claim if succeeds {
    stands_for(road, terminus, kind, result.section, result.lanes, result.ramp)
  }

  claim if succeeds {
    result.section < road.sections.size and is_at(road, terminus, kind, result.section)
  }

  claim if fails { is_missing(road, terminus, kind) }

  match terminus {
    :any_lane => highway_end(road, kind)
    :lane(name) => {
      end = highway_end(road, kind)
      lane = joining.find_lane(road.sections[end.section], name, line_number)
      Found { ..end, label: "{end.label}, lane {name}", lanes: [lane] }
    }
    :ramp(name) => find_ramp(road, name, kind)
      else fail Mistake { line_number, message: "there's no {kind} \"{name}\"" }
  }
}

fn find_ramp(road: Road, name: Str, kind: RampKind) -> Found? {
  for at, joint in road.joints {
    ramp = joint.ramps.first_where(each => each.kind == kind and each.name == name) else continue
    return ramp_end(at, ramp)
  }

  none
}
