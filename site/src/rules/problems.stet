// What the agent should look at before the lists are printed.
import ./plan { PlaceId }
import ./rooming { Breach }
import ./standing
import ./trip { Trip }
import ./units { Unit }
import ./web { Pair, Space, TravelerId }

pub type Problem =
  | oversized(Space, Unit)
  | unsuited(Unit, Breach)  // Some room is large enough for the unit, but the rules allow it none.
  | short(Space, missing: Int)
  | broken(Space, Pair)
  | breached(PlaceId, Breach)
  | unattended(TravelerId)

pub fn all(trip: Trip) -> List<Problem> {
  // The page gives the all clear when there's no problem, so by then nobody may be left out.
  claim if result.is_empty() {
    every id, _ in trip.web.travelers { trip.rooms.seats.has(id) and trip.buses.seats.has(id) }
  }

  var found = List<Problem>()
  for space in Space.all {
    found.append(standing.broken_ties(trip, space).map(pair => Problem.broken(space, pair)))
  }

  for id, room in trip.rooms.places {
    breaches = trip.breaches(:room, room, trip.list(:room, id))
    found.append(breaches.map(breach => Problem.breached(id, breach)))
  }

  for space in Space.all {
    found.append(oversized(trip, space).map(unit => Problem.oversized(space, unit)))
    missing = trip.web.travelers.size - trip.plan(space).total_capacity()
    if missing > 0 { found.push(:short(space, missing)) }
  }

  for unit in trip.units(:room) {
    if obstacle(trip, unit.members) is some(breach) { found.push(:unsuited(unit, breach)) }
  }

  found + unattended(trip).map(id => Problem.unattended(id))
}

// The units that no room, or no bus, is large enough for. Until there are any rooms or buses, it's
// those that are missing, and not the units that are too large.
pub fn oversized(trip: Trip, space: Space) -> List<Unit> {
  spec places = trip.plan(space).places
  claim result == trip.units(space).filter(unit => {
    not places.is_empty() and every _, place in places { place.capacity < unit.members.size }
  })

  largest = trip.plan(space).largest_capacity() else return []
  trip.units(space).filter(unit => unit.size() > largest)
}

// Why the rules keep these guests out of every room that's large enough for them, if they do.
pub fn obstacle(trip: Trip, guests: [TravelerId]) -> Breach? {
  large_enough = trip.rooms.places.values().filter(room => room.capacity >= guests.size)
  in_each = large_enough.map(room => trip.breaches(:room, room, guests))
  copy (try in_each.min_by(breaches => breaches.size)).first()
}

// The elders whom no firm tie keeps near a relative or a helper.
fn unattended(trip: Trip) -> List<TravelerId> {
  var attended = Set<TravelerId>()
  for pair, tie in trip.web.ties {
    if tie.relation != :companion and (tie.room == :must or tie.bus == :must) {
      attended.extend([pair.first, pair.second])
    }
  }

  trip.everyone().filter(id => trip.rules.is_elder(trip.web, id) and not attended.has(id))
}
