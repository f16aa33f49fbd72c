// The lists that are printed, and the reasons that go with them.
import ./plan { PlaceId }
import ./problems
import ./rooming { Breach }
import ./standing
import ./trip { Trip }
import ./units { Unit }
import ./venue { Venue }
import ./web { Pair, TravelerId }

// Those who are in a place, or who are unplaced if that's none.
pub data Roll { place: PlaceId?, travelers: List<TravelerId> }

// A roll for each room or bus, and last the roll of the unplaced.
pub fn rolls(trip: Trip, venue: Venue) -> List<Roll> {
  claim every id, _ in trip.web.travelers { result.count(roll => roll.travelers.has(id)) == 1 }
  claim every roll in result {
    roll.travelers
      == trip.web.travelers.keys().filter(id => trip.plan(venue).seats.get(id) == roll.place)
  }

  // Every place has its roll, even an empty one. The page takes the last for the unplaced.
  claim result.size == trip.plan(venue).places.size + 1 and result[result.size - 1].place is none
  claim every at, id in trip.plan(venue).places.keys() { result[at].place == id }

  // No list is longer than its room or bus can hold.
  claim every roll in result {
    if roll.place is some(id) { roll.travelers.size <= trip.plan(venue).places[id].capacity }
  }

  claim never panics
  claim terminates

  places = trip.plan(venue).places.keys()
  var found = List<Roll>()
  for at, place in places {
    invariant every id, _ in trip.web.travelers {
      is_done = trip.plan(venue).seats.get(id) is some(seat) and places[..at].has(seat)
      found.count(roll => roll.travelers.has(id)) == if is_done { 1 } else { 0 }
    }

    found.push(Roll { place, travelers: trip.list(venue, place) })
  }

  prove every id, place in trip.plan(venue).places {
    trip.list(venue, id).size <= place.capacity
  } by {
    list_fits(trip, venue, id)
  }

  found.push(Roll { place: none, travelers: trip.list(venue, none) })
  found
}

proof fn list_fits(trip: Trip, venue: Venue, id: PlaceId) {
  claim trip.list(venue, id).size <= trip.plan(venue).seats.values().count(it => it == id)

  spec seated = trip.plan(venue).seats.entry_list().filter(it => it.value == id)
  pigeonhole(trip.list(venue, id), it => it, seated.map(it => it.key))
}

// What keeps some travelers from having a place together, whoever else is moved. They're `too_many`
// when firm ties make them so, and `only_singles` is for two who have nothing but a wish.
pub type Barrier = too_many(Size) | only_singles | rule(Breach)

// `units` are those that would have to share the place.
fn barrier(trip: Trip, venue: Venue, units: [Unit]) -> Barrier? {
  together = units.flat_map(unit => unit.members)
  if together.size > try trip.plan(venue).largest_capacity() {
    return if units.any(unit => unit.size() > 1) { :too_many(together.size) } else { :only_singles }
  }

  if venue is :hotel(id) { :rule(try problems.obstacle(trip, id, together)) } else { none }
}

pub data Unmet { key pair: Pair, barrier: Barrier? }

pub fn unmet(trip: Trip, venue: Venue) -> List<Unmet> {
  claim result.map(wish => wish.pair) == standing.unmet_wishes(trip, venue)
  claim never panics
  claim terminates

  units = trip.units(venue.space())
  standing.unmet_wishes(trip, venue).map(pair => {
    theirs = units.filter(unit => unit.members.has(pair.first) or unit.members.has(pair.second))
    Unmet { pair, barrier: barrier(trip, venue, theirs) }
  })
}

// The barrier for each traveler whose unit can't be placed at all.
pub fn barriers(trip: Trip, venue: Venue) -> Map<TravelerId, Barrier> {
  var found = Map<TravelerId, Barrier>()
  for unit in trip.units(venue.space()) {
    reason = barrier(trip, venue, [unit]) else continue
    for id in unit.members { found[id] = reason }
  }

  found
}
