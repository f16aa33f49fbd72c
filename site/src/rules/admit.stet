// Turns any proposal into a plan that keeps the firm ties, the rooming rules and the locks. All
// suggestions come through here, so the search that makes the proposals needs no proof.
import ./plan { PlaceId, Plan }
import ./rooming
import ./soundness
import ./trip { Trip }
import ./units { Unit }
import ./venue { Venue }
import ./web { TravelerId }

// Goes through `wanted` in order, and seats each traveler's whole unit if it's allowed there.
pub fn admit(trip: Trip, venue: Venue, edit plan: Plan, wanted: [(TravelerId, PlaceId)]) {
  proved require soundness.is_sound(trip, venue, plan)
  claim soundness.is_sound(trip, venue, plan) and soundness.moves_nobody(old plan, plan)

  all_units = trip.units(venue.space())
  for (traveler, id) in wanted {
    unit = all_units.first_where(it => it.members.has(traveler)) else continue
    if can_join(trip, venue, plan, unit, id) { join(trip, venue, edit plan, unit, id) }
  }
}

// Seats units that are left over, for as long as any has somewhere to go.
pub fn fill(trip: Trip, venue: Venue, edit plan: Plan) {
  proved require soundness.is_sound(trip, venue, plan)
  claim soundness.is_sound(trip, venue, plan) and is_full(trip, venue, plan)
  claim soundness.moves_nobody(old plan, plan)
  claim terminates

  all_units = trip.units(venue.space())
  while first_opening(trip, venue, plan, all_units) is some((at, id)) {
    decreases trip.everyone().count(traveler => not plan.seats.has(traveler))

    spec before = plan
    join(trip, venue, edit plan, all_units[at], id)
    proof fewer_are_waiting(trip, before, plan, all_units[at].members[0])
  }
}

proof fn fewer_are_waiting(trip: Trip, before: Plan, after: Plan, seated: TravelerId) {
  require soundness.moves_nobody(before, after) and trip.web.travelers.has(seated)
  require not before.seats.has(seated) and after.seats.has(seated)
  claim trip.everyone().count(id => not after.seats.has(id))
    < trip.everyone().count(id => not before.seats.has(id))
}

// No unit is left unplaced while an unlocked place could take it.
pub spec fn is_full(trip: Trip, venue: Venue, plan: Plan) -> Bool {
  every unit in trip.units(venue.space()) {
    every id, _ in plan.places { not has_opening(trip, venue, plan, unit, id) }
  }
}

pub spec fn has_opening(trip: Trip, venue: Venue, plan: Plan, unit: Unit, id: PlaceId) -> Bool {
  place = plan.places.get(id) else return false
  guests = trip.everyone().filter(it => unit.members.has(it) or plan.seats.get(it) == id)
  not place.is_locked
    and every member in unit.members { not plan.seats.has(member) }
    and plan.seats.values().count(it => it == id) + unit.members.size <= place.capacity
    and (venue == :bus or rooming.are_obeyed(trip.rules, trip.web, place, guests))
}

fn first_opening(trip: Trip, venue: Venue, plan: Plan, all_units: [Unit]) -> (Size, PlaceId)? {
  claim match result {
    some((at, id)) => at < all_units.size and has_opening(trip, venue, plan, all_units[at], id)
    none => every unit in all_units {
      every id, _ in plan.places { not has_opening(trip, venue, plan, unit, id) }
    }
  }

  for at, unit in all_units {
    for id, _ in plan.places {
      if can_join(trip, venue, plan, unit, id) { return (at, id) }
    }
  }

  none
}

// Whether a unit is still unplaced, and this place is unlocked and has room for it within the
// rules.
fn can_join(trip: Trip, venue: Venue, plan: Plan, unit: Unit, id: PlaceId) -> Bool {
  claim result == has_opening(trip, venue, plan, unit, id)

  place = plan.places.get(id) else return false
  if place.is_locked or unit.members.any(member => plan.seats.has(member)) { return false }
  group = Set.of(unit.members)
  plan.can_hold(group, id)
    and trip.breaches(venue.space(), place, plan.list_with(trip.everyone(), id, group)).is_empty()
}

pub fn join(trip: Trip, venue: Venue, edit plan: Plan, unit: Unit, id: PlaceId) {
  proved require soundness.is_sound(trip, venue, plan) and has_opening(trip, venue, plan, unit, id)
  proved require trip.is_unit(venue.space(), unit)
  claim soundness.is_sound(trip, venue, plan) and soundness.moves_nobody(old plan, plan)
  claim every it: TravelerId {
    plan.seats.has(it) == ((old plan.seats).has(it) or unit.members.has(it))
  }

  spec before = plan
  group = Set.of(unit.members)
  prove plan.can_hold(group, id)
  _ = plan.seat(group, id)

  // This place gets the list that was checked. The unit came from nowhere, so no other list
  // changes.
  prove plan.list(trip.everyone(), id) == before.list_with(trip.everyone(), id, group)
  prove every other, _ in plan.places {
    other == id or plan.list(trip.everyone(), other) == before.list(trip.everyone(), other)
  }
}
