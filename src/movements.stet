// Tries every movement along the highway, whatever journeys the plan lists, and keeps those that
// have no way with room.
import ./journeys { Journey }
import ./outcomes { Outcome }
import ./road { Metres, RampKind, Road }
import ./routing { Leg, Trip }
import ./spacing { some_way_has_room }
import ./termini { Found }
import ./tightness

pub data Movement { journey: Journey, outcome: Outcome }

pub spec fn falls_short(road: Road, trip: Trip, room: Int, outcome: Outcome) -> Bool {
  not some_way_has_room(road, trip, room) and match outcome {
    :has_room(_) => false
    :no_way => routing.is_best(road, trip, none)
    :too_tight(changes, most) => tightness.is_most_room(road, trip, room, most)
      and any legs: List<Leg> {
        routing.is_best(road, trip, legs) and changes == routing.total_changes(legs)
      }
  }
}

spec fn is_verdict(road: Road, trip: Trip, room: Int, verdict: Outcome?) -> Bool {
  if verdict is some(outcome) {
    falls_short(road, trip, room, outcome)
  } else {
    some_way_has_room(road, trip, room)
  }
}

pub spec fn are_all_lacking(road: Road, room: Int, movements: [Movement]) -> Bool {
  every movement in movements {
    falls_short(road, movement.journey.trip, room, movement.outcome)
  }
}

// The trip between these ends has a way with room, or is one of the movements.
pub spec fn is_covered(
  road: Road,
  room: Int,
  from: Found,
  to: Found,
  movements: [Movement],
) -> Bool {
  if from.section <= to.section {
    trip = Trip {
      first: from.section,
      last: to.section,
      start_lanes: from.lanes,
      end_lanes: to.lanes,
    }

    some_way_has_room(road, trip, room)
      or any movement in movements { movement.journey.trip == trip }
  }
}

pub fn Movement.text(self) -> Text {
  claim result == @journey.label + ": " + outcomes.worded(@outcome)

  "{@journey.label}: {@outcome.text()}"
}

pub fn heading(room: Metres) -> Text { "Movements without {room} m for each lane change" }

spec fn are_in_order(ends: [Found]) -> Bool {
  every later in 0..ends.size {
    every earlier in 0..later { ends[earlier].section <= ends[later].section }
  }
}

// Lists the start of the highway, and then each entrance.
pub fn origins_on(road: Road) -> List<Found> {
  claim are_in_order(result)

  [termini.highway_end(road, :entrance)] + ramp_ends(road, :entrance)
}

// Lists each exit, and then the end of the highway.
pub fn destinations_on(road: Road) -> List<Found> {
  ramp_ends(road, :exit) + [termini.highway_end(road, :exit)]
}

fn ramp_ends(road: Road, kind: RampKind) -> List<Found> {
  claim are_in_order(result)

  var ends = List<Found>()
  for at, joint in road.joints {
    spec section = if kind is :entrance { at + 1 } else { at }
    for ramp in joint.ramps {
      invariant are_in_order(ends) and every end in ends { end.section <= section }

      if ramp.kind == kind { ends.push(termini.ramp_end(at, ramp)) }
    }
  }

  ends
}

// Returns the outcome of each trip that lacks room, and none for the others, whose ways needn't be
// found. The trips have one destination and are in order, so they can share their searches.
fn shortfalls(road: Road, trips: [Trip], room: Metres) -> List<Outcome?> {
  proved require routing.share_destination(trips)
  claim result.size == trips.size
  claim every index, verdict in result { is_verdict(road, trips[index], room, verdict) }

  longest = trips.first() else return []
  most = tightness.most_room(road, trips, room)
  choices = routing.best_choices(road, longest)
  List.filled_by(trips.size, index => {
    if most[index] == room { return none }
    trip = trips[index]
    legs = routing.best_way_by(road, longest, choices, trip) else return Outcome.no_way
    Outcome.too_tight(routing.count_changes(legs), most[index])
  })
}

spec fn are_verdicts(
  road: Road,
  origins: [Found],
  to: Found,
  room: Int,
  verdicts: [Outcome?],
) -> Bool {
  every index, from in origins {
    if from.section <= to.section {
      trip = Trip {
        first: from.section,
        last: to.section,
        start_lanes: from.lanes,
        end_lanes: to.lanes,
      }

      index < verdicts.size and is_verdict(road, trip, room, verdicts[index])
    }
  }
}

// Does the same for the trip to `to` from each of the origins that come before it.
fn shortfalls_to(road: Road, origins: [Found], to: Found, room: Metres) -> List<Outcome?> {
  proved require are_in_order(origins)
  claim are_verdicts(road, origins, to, room, result)

  count = origins.find_where(from => from.section > to.section) else origins.size
  shortfalls(road, origins[..count].map(from => journeys.trip_between(from, to)), room)
}

// Returns the movements in the order of their origins, and then of their destinations.
pub fn without_room(road: Road, room: Metres) -> List<Movement> {
  claim are_all_lacking(road, room, result)
  claim every from in origins_on(road) {
    every to in destinations_on(road) { is_covered(road, room, from, to, result) }
  }

  origins = origins_on(road)
  destinations = destinations_on(road)
  all = destinations.map(to => shortfalls_to(road, origins, to, room))
  var movements = List<Movement>()
  for origin, from in origins {
    invariant every done in 0..origin {
      every to in destinations { is_covered(road, room, origins[done], to, movements) }
    }

    for destination, to in destinations {
      invariant are_all_lacking(road, room, movements)

      invariant every done in 0..destination {
        is_covered(road, room, from, destinations[done], movements)
      }

      if from.section <= to.section and all[destination][origin] is some(outcome) {
        movements.push(Movement { journey: journeys.between(from, to), outcome })
      }
    }
  }

  movements
}

// Returns the kind and name of each ramp that one of the movements starts or ends on.
pub fn named_ramps(movements: [Movement]) -> Set<(RampKind, Text)> {
  var named = Set<(RampKind, Text)>()
  for movement in movements {
    if movement.journey.entrance is some(ramp) { _ = named.add((ramp.kind, ramp.name)) }
    if movement.journey.exit is some(ramp) { _ = named.add((ramp.kind, ramp.name)) }
  }

  named
}
