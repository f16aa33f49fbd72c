// The lists that are printed, and the reasons that go with them.
import ./plan { PlaceId }
import ./problems
import ./rooming { Breach }
import ./standing
import ./trip { Trip }
import ./units { Unit }
import ./web { Pair, Space, TravelerId }

// Those who are in a place, or who are unplaced if that's none.
pub data Roll { place: PlaceId?, travelers: List<TravelerId> }

// A roll for each room or bus, and last the roll of the unplaced.
pub fn rolls(trip: Trip, space: Space) -> List<Roll> {
  claim every id, _ in trip.web.travelers { result.count(roll => roll.travelers.has(id)) == 1 }
  claim every roll in result {
    roll.travelers
      == trip.web.travelers.keys().filter(id => trip.plan(space).seats.get(id) == roll.place)
  }

  // Every place has its roll, even an empty one. The page takes the last for the unplaced.
  claim result.size == trip.plan(space).places.size + 1 and result[result.size - 1].place is none
  claim every at, id in trip.plan(space).places.keys() { result[at].place == id }

  // No list is longer than its room or bus can hold.
  claim every roll in result {
    if roll.place is some(id) { roll.travelers.size <= trip.plan(space).places[id].capacity }
  }

  claim never panics
  claim terminates

  places = trip.plan(space).places.keys()
  var found = List<Roll>()
  for at, place in places {
    invariant every id, _ in trip.web.travelers {
      is_done = trip.plan(space).seats.get(id) is some(seat) and places[..at].has(seat)
      found.count(roll => roll.travelers.has(id)) == if is_done { 1 } else { 0 }
    }

    found.push(Roll { place, travelers: trip.list(space, place) })
  }

  prove every id, place in trip.plan(space).places {
    trip.list(space, id).size <= place.capacity
  } by {
    list_fits(trip, space, id)
  }

  found.push(Roll { place: none, travelers: trip.list(space, none) })
  found
}

proof fn list_fits(trip: Trip, space: Space, id: PlaceId) {
  claim trip.list(space, id).size <= trip.plan(space).seats.values().count(it => it == id)

  spec seated = trip.plan(space).seats.entry_list().filter(it => it.value == id)
  pigeonhole(trip.list(space, id), it => it, seated.map(it => it.key))
}

// What keeps some travelers from having a place together, whoever else is moved.
pub type Barrier = too_many(Size) | rule(Breach)

fn barrier(trip: Trip, space: Space, together: [TravelerId]) -> Barrier? {
  if together.size > try trip.plan(space).largest_capacity() { return :too_many(together.size) }
  if space == :room { :rule(try problems.obstacle(trip, together)) } else { none }
}

fn bound_to(units: [Unit], ids: [TravelerId]) -> List<TravelerId> {
  units.filter(unit => ids.any(id => unit.members.has(id))).flat_map(unit => unit.members)
}

pub data Unmet { key pair: Pair, barrier: Barrier? }

pub fn unmet(trip: Trip, space: Space) -> List<Unmet> {
  claim result.map(wish => wish.pair) == standing.unmet_wishes(trip, space)
  claim never panics
  claim terminates

  units = trip.units(space)
  standing.unmet_wishes(trip, space).map(pair => {
    Unmet { pair, barrier: barrier(trip, space, bound_to(units, [pair.first, pair.second])) }
  })
}

// The barrier for each traveler whose unit can't be placed at all.
pub fn barriers(trip: Trip, space: Space) -> Map<TravelerId, Barrier> {
  var found = Map<TravelerId, Barrier>()
  for unit in trip.units(space) {
    reason = barrier(trip, space, unit.members) else continue
    for id in unit.members { found[id] = reason }
  }

  found
}
