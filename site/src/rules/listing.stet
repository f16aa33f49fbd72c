// The lists that are printed, and the reasons that go with them.
import ./plan { PlaceId }
import ./problems
import ./rooming { Breach }
import ./standing
import ./trip { Trip }
import ./units { Unit }
import ./web { Pair, Space, TravelerId }

// Those who are in a place, or who are unplaced if that's none.
pub data Roll { place: PlaceId?, travelers: List<TravelerId> }

// A roll for each room or bus, and last the roll of the unplaced.
pub fn rolls(trip: Trip, space: Space) -> List<Roll> {
  claim every id, _ in trip.web.travelers { result.count(roll => roll.travelers.has(id)) == 1 }
  claim every roll in result {
    roll.travelers
      == trip.web.travelers.keys().filter(id => trip.plan(space).seats.get(id) == roll.place)
  }

  places = trip.plan(space).places.keys()
  var found = List<Roll>()
  for at, place in places {
    invariant every id, _ in trip.web.travelers {
      is_done = trip.plan(space).seats.get(id) is some(seat) and places[..at].has(seat)
      found.count(roll => roll.travelers.has(id)) == if is_done { 1 } else { 0 }
    }

    found.push(Roll { place, travelers: trip.list(space, place) })
  }

  found.push(Roll { place: none, travelers: trip.list(space, none) })
  found
}

// What keeps some travelers from having a place together, whoever else is moved.
pub type Barrier = too_many(Size) | rule(Breach)

fn barrier(trip: Trip, space: Space, together: [TravelerId]) -> Barrier? {
  if together.size > try trip.plan(space).largest_capacity() { return :too_many(together.size) }
  if space == :room { :rule(try problems.obstacle(trip, together)) } else { none }
}

fn bound_to(units: [Unit], ids: [TravelerId]) -> List<TravelerId> {
  units.filter(unit => ids.any(id => unit.members.has(id))).flat_map(unit => unit.members)
}

pub data Unmet { key pair: Pair, barrier: Barrier? }

pub fn unmet(trip: Trip, space: Space) -> List<Unmet> {
  units = trip.units(space)
  standing.unmet_wishes(trip, space).map(pair => {
    Unmet { pair, barrier: barrier(trip, space, bound_to(units, [pair.first, pair.second])) }
  })
}

// The barrier for each traveler whose unit can't be placed at all.
pub fn barriers(trip: Trip, space: Space) -> Map<TravelerId, Barrier> {
  var found = Map<TravelerId, Barrier>()
  for unit in trip.units(space) {
    reason = barrier(trip, space, unit.members) else continue
    for id in unit.members { found[id] = reason }
  }

  found
}
