// Tries every movement along the highway, whatever journeys the plan lists, and keeps those that
// have no way with room.
import ./journeys { Found, Journey }
import ./road { Metres, RampKind, Road }
import ./routing { Trip }
import ./tightness

// Why a trip has no way with room. `changes` are those of its best way without room, and `most` is
// the greatest room that some way has.
pub type Shortfall = no_way | too_tight(changes: Int, most: Int)

pub data Movement { journey: Journey, shortfall: Shortfall }

pub fn Movement.text(self) -> Text {
  summary = match @shortfall {
    :no_way => journeys.summarize(none, none)
    :too_tight(changes, most) => journeys.summarize(changes, most)
  }

  "{@journey.label}: {summary}"
}

pub fn heading(room: Metres) -> Text { "Movements without {room} m for each lane change" }

// The trips have one destination and are in order along the road, so they can share their searches.
fn shortfalls(road: Road, trips: [Trip], room: Metres) -> List<Shortfall?> {
  longest = trips.first() else return []
  most = tightness.most_room(road, trips, room)
  choices = routing.best_choices(road, longest)
  List.filled_by(trips.size, index => {
    if most[index] == room { return none }
    trip = trips[index]
    legs = routing.best_way_by(road, trip, choices[trip.first - longest.first..])
      else return Shortfall.no_way
    Shortfall.too_tight(legs.sum(leg => leg.changes()), most[index])
  })
}

// Returns a shortfall, or none, for each of the origins that come before `to`.
fn shortfalls_to(road: Road, origins: [Found], to: Found, room: Metres) -> List<Shortfall?> {
  count = origins.find_where(from => from.section > to.section) else origins.size
  shortfalls(road, origins[..count].map(from => journeys.trip_between(from, to)), room)
}

// Returns the movements in the order of their origins, and then of their destinations.
pub fn without_room(road: Road, room: Metres) -> List<Movement> {
  origins = journeys.origins(road)
  destinations = journeys.destinations(road)
  all = destinations.map(to => shortfalls_to(road, origins, to, room))
  var movements = List<Movement>()
  for origin, from in origins {
    for destination, to in destinations {
      if from.section <= to.section and all[destination][origin] is some(shortfall) {
        movements.push(Movement { journey: journeys.between(from, to), shortfall })
      }
    }
  }

  movements
}

// Returns the kind and name of each ramp that one of the movements starts or ends on.
pub fn named_ramps(movements: [Movement]) -> Set<(RampKind, Text)> {
  var named = Set<(RampKind, Text)>()
  for movement in movements {
    if movement.journey.entrance is some(ramp) { _ = named.add((ramp.kind, ramp.name)) }
    if movement.journey.exit is some(ramp) { _ = named.add((ramp.kind, ramp.name)) }
  }

  named
}
