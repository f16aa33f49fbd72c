// What the agent should look at before the lists are printed.
import ./plan { PlaceId }
import ./rooming { Breach }
import ./standing
import ./trip { Trip }
import ./units { Unit }
import ./web { Pair, Space, TravelerId }

pub type Problem =
  | oversized(Space, Unit)
  | unsuited(Unit, Breach)  // Some room is large enough for the unit, but the rules allow it none.
  | short(Space, missing: Int)
  | broken(Space, Pair)
  | breached(PlaceId, Breach)
  | unplaced(Space, List<TravelerId>)  // These have no place, though others do.
  | nobody_placed(Space)
  | unattended(TravelerId)

pub fn all(trip: Trip) -> List<Problem> {
  // The page gives the all clear when there's no problem, so by then nobody may be left out.
  claim if result.is_empty() {
    every id, _ in trip.web.travelers { trip.rooms.seats.has(id) and trip.buses.seats.has(id) }
  }

  // No other problem takes the place of the one that names them.
  claim every space: Space {
    if left_out(trip, space) is some(problem) { result.has(problem) }
  }

  var found = List<Problem>()
  for space in Space.all {
    found.append(standing.broken_ties(trip, space).map(pair => Problem.broken(space, pair)))
  }

  for id, room in trip.rooms.places {
    breaches = trip.breaches(:room, room, trip.list(:room, id))
    found.append(breaches.map(breach => Problem.breached(id, breach)))
  }

  found.append(Space.all.filter_map(space => left_out(trip, space)))
  for space in Space.all {
    found.append(oversized(trip, space).map(unit => Problem.oversized(space, unit)))
    missing = trip.web.travelers.size - trip.plan(space).total_capacity()
    if missing > 0 { found.push(:short(space, missing)) }
  }

  for unit in trip.units(:room) {
    if obstacle(trip, unit.members) is some(breach) { found.push(:unsuited(unit, breach)) }
  }

  found + unattended(trip).map(id => Problem.unattended(id))
}

// Whoever has no bed, or no seat, whatever the reason.
fn left_out(trip: Trip, space: Space) -> Problem? {
  spec seats = trip.plan(space).seats
  claim match result {
    none => every id, _ in trip.web.travelers { seats.has(id) }
    some(:nobody_placed(it)) =>
      it == space and seats.is_empty() and not trip.web.travelers.is_empty()
    some(:unplaced(it, ids)) => it == space
      and not seats.is_empty()
      and not ids.is_empty()
      and ids == trip.web.travelers.keys().filter(id => not seats.has(id))
    else => false
  }

  unplaced = trip.list(space, none)
  if unplaced.is_empty() { return none }
  if trip.plan(space).seats.is_empty() { :nobody_placed(space) } else { :unplaced(space, unplaced) }
}

// The units that no room, or no bus, is large enough for. Until there are any rooms or buses, it's
// those that are missing, and not the units that are too large.
pub fn oversized(trip: Trip, space: Space) -> List<Unit> {
  spec places = trip.plan(space).places
  claim result == trip.units(space).filter(unit => {
    not places.is_empty() and every _, place in places { place.capacity < unit.members.size }
  })

  largest = trip.plan(space).largest_capacity() else return []
  trip.units(space).filter(unit => unit.size() > largest)
}

// Why the rules keep these guests out of every room that's large enough for them, if they do.
pub fn obstacle(trip: Trip, guests: [TravelerId]) -> Breach? {
  large_enough = trip.rooms.places.values().filter(room => room.capacity >= guests.size)
  in_each = large_enough.map(room => trip.breaches(:room, room, guests))
  copy (try in_each.min_by(breaches => breaches.size)).first()
}

// The elders whom no firm tie keeps near a relative or a helper.
fn unattended(trip: Trip) -> List<TravelerId> {
  var attended = Set<TravelerId>()
  for pair, tie in trip.web.ties {
    if tie.relation != :companion and (tie.room == :must or tie.bus == :must) {
      attended.extend([pair.first, pair.second])
    }
  }

  trip.everyone().filter(id => trip.rules.is_elder(trip.web, id) and not attended.has(id))
}
