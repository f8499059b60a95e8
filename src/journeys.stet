// Reads the journeys that a plan asks for.
import ./names { among_words }
import ./road { Ramp, Road }
import ./routing { Trip }
import ./statement { Mistake, Statement }
import ./termini { Found, Terminus, is_at, is_missing, stands_for }

// A journey without an entrance begins at the start of the highway, and one without an exit runs to
// its end.
pub data Journey { label: Text, trip: Trip, entrance: Ramp?, exit: Ramp? }

pub data Request { line_number: Int, from: Terminus, to: Terminus }

// Reads `from start [lane LANE] to end [lane LANE]`, where a ramp's name can replace either part.
pub fn read_request(edit statement: Statement) -> Request {
  statement.keyword("from")
  from = read_terminus(edit statement, "start")
  statement.keyword("to")
  Request { line_number: statement.line_number, from, to: read_terminus(edit statement, "end") }
}

fn read_terminus(edit statement: Statement, keyword: Str) -> Terminus {
  if statement.is_at_name() { return :ramp(statement.name()) }
  if not statement.eat(keyword) {
    fail statement.expected("`{keyword}` or a ramp's name in quotes")
  }

  if statement.eat("lane") { :lane(statement.lane()) } else { :any_lane }
}

// The journeys of a plan that asks for none: to the end, from each lane and from each entrance.
// They have no line of their own, and can't be refused.
pub fn usual_requests(road: Road) -> List<Request> {
  var starts = road.sections[0].lanes.map(lane => Terminus.lane(lane))
  for joint in road.joints {
    for ramp in joint.ramps {
      if ramp.kind is :entrance { starts.push(:ramp(ramp.name)) }
    }
  }

  starts.map(from => Request { line_number: 0, from, to: :any_lane })
}

pub fn resolve(road: Road, request: Request) -> Journey {
  claim if succeeds {
    stands_for(
      road, request.from, :entrance, result.trip.first, result.trip.start_lanes, result.entrance,
    ) and stands_for(road, request.to, :exit, result.trip.last, result.trip.end_lanes, result.exit)
  }

  // It's only refused if an end doesn't exist, or its exit comes before its entrance.
  claim if fails {
    is_missing(road, request.from, :entrance)
      or is_missing(road, request.to, :exit)
      or any first in 0..road.sections.size {
        any last in 0..first {
          is_at(road, request.from, :entrance, first) and is_at(road, request.to, :exit, last)
        }
      }
  }

  from = termini.find(road, request.from, :entrance, request.line_number)
  to = termini.find(road, request.to, :exit, request.line_number)
  if from.section > to.section {
    fail Mistake {
      line_number: request.line_number,
      message: "exit \"{to.label}\" doesn't come after entrance \"{from.label}\"",
    }
  }

  between(from, to)
}

pub fn between(from: Found, to: Found) -> Journey {
  Journey {
    label: "{among_words(from.label)} → {among_words(to.label)}",
    trip: trip_between(from, to),
    entrance: from.ramp,
    exit: to.ramp,
  }
}

pub fn trip_between(from: Found, to: Found) -> Trip {
  Trip { first: from.section, last: to.section, start_lanes: from.lanes, end_lanes: to.lanes }
}
