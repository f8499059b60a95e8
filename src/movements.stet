// Tries every movement along the highway, whatever journeys the plan lists, and keeps those that
// have no way with room.
import ./journeys { Found, Journey }
import ./road { Metres, RampKind, Road }
import ./routing { Leg, Trip }
import ./spacing { some_way_has_room }
import ./tightness

// Why a trip has no way with room. `changes` are those of its best way without room, and `most` is
// the greatest room that some way has.
pub type Shortfall = no_way | too_tight(changes: Int, most: Int)

pub data Movement { journey: Journey, shortfall: Shortfall }

pub spec fn falls_short(road: Road, trip: Trip, room: Int, shortfall: Shortfall) -> Bool {
  not some_way_has_room(road, trip, room) and match shortfall {
    :no_way => routing.is_best(road, trip, none)
    :too_tight(changes, most) => tightness.is_most_room(road, trip, room, most)
      and any legs: List<Leg> {
        routing.is_best(road, trip, legs) and changes == routing.total_changes(legs)
      }
  }
}

spec fn is_verdict(road: Road, trip: Trip, room: Int, verdict: Shortfall?) -> Bool {
  if verdict is some(shortfall) {
    falls_short(road, trip, room, shortfall)
  } else {
    some_way_has_room(road, trip, room)
  }
}

pub spec fn are_all_lacking(road: Road, room: Int, movements: [Movement]) -> Bool {
  every movement in movements {
    falls_short(road, movement.journey.trip, room, movement.shortfall)
  }
}

// The trip between these ends has a way with room, or is one of the movements.
pub spec fn is_covered(
  road: Road,
  room: Int,
  from: Found,
  to: Found,
  movements: [Movement],
) -> Bool {
  if from.section <= to.section {
    trip = Trip {
      first: from.section,
      last: to.section,
      start_lanes: from.lanes,
      end_lanes: to.lanes,
    }

    some_way_has_room(road, trip, room)
      or any movement in movements { movement.journey.trip == trip }
  }
}

pub fn Movement.text(self) -> Text {
  claim match @shortfall {
    :no_way => result == @journey.label + ": no permitted way"
    :too_tight(changes, most) => result == @journey.label + ": " + journeys.too_tight(changes, most)
  }

  summary = match @shortfall {
    :no_way => journeys.summarize(none, none)
    :too_tight(changes, most) => journeys.summarize(changes, most)
  }

  "{@journey.label}: {summary}"
}

pub fn heading(room: Metres) -> Text { "Movements without {room} m for each lane change" }

// The trips have one destination and are in order along the road, so they can share their searches.
fn shortfalls(road: Road, trips: [Trip], room: Metres) -> List<Shortfall?> {
  proved require routing.share_destination(trips)
  claim result.size == trips.size
  claim every index, verdict in result { is_verdict(road, trips[index], room, verdict) }

  longest = trips.first() else return []
  most = tightness.most_room(road, trips, room)
  choices = routing.best_choices(road, longest)
  List.filled_by(trips.size, index => {
    if most[index] == room { return none }
    trip = trips[index]
    legs = routing.best_way_by(road, longest, choices, trip) else return Shortfall.no_way
    Shortfall.too_tight(legs.sum(leg => leg.changes()), most[index])
  })
}

spec fn are_verdicts(
  road: Road,
  origins: [Found],
  to: Found,
  room: Int,
  verdicts: [Shortfall?],
) -> Bool {
  every index, from in origins {
    if from.section <= to.section {
      trip = Trip {
        first: from.section,
        last: to.section,
        start_lanes: from.lanes,
        end_lanes: to.lanes,
      }

      index < verdicts.size and is_verdict(road, trip, room, verdicts[index])
    }
  }
}

// Returns a shortfall, or none, for each of the origins that come before `to`.
fn shortfalls_to(road: Road, origins: [Found], to: Found, room: Metres) -> List<Shortfall?> {
  proved require journeys.are_in_order(origins)
  claim are_verdicts(road, origins, to, room, result)

  count = origins.find_where(from => from.section > to.section) else origins.size
  shortfalls(road, origins[..count].map(from => journeys.trip_between(from, to)), room)
}

// Returns the movements in the order of their origins, and then of their destinations.
pub fn without_room(road: Road, room: Metres) -> List<Movement> {
  claim are_all_lacking(road, room, result)
  claim every from in journeys.origins(road) {
    every to in journeys.destinations(road) { is_covered(road, room, from, to, result) }
  }

  origins = journeys.origins(road)
  destinations = journeys.destinations(road)
  all = destinations.map(to => shortfalls_to(road, origins, to, room))
  var movements = List<Movement>()
  for origin, from in origins {
    invariant every done in 0..origin {
      every to in destinations { is_covered(road, room, origins[done], to, movements) }
    }

    for destination, to in destinations {
      invariant are_all_lacking(road, room, movements)

      invariant every done in 0..destination {
        is_covered(road, room, from, destinations[done], movements)
      }

      if from.section <= to.section and all[destination][origin] is some(shortfall) {
        movements.push(Movement { journey: journeys.between(from, to), shortfall })
      }
    }
  }

  movements
}

// Returns the kind and name of each ramp that one of the movements starts or ends on.
pub fn named_ramps(movements: [Movement]) -> Set<(RampKind, Text)> {
  var named = Set<(RampKind, Text)>()
  for movement in movements {
    if movement.journey.entrance is some(ramp) { _ = named.add((ramp.kind, ramp.name)) }
    if movement.journey.exit is some(ramp) { _ = named.add((ramp.kind, ramp.name)) }
  }

  named
}
