// What "Place the rest" keeps of the present plan.
import ./admit
import ./locks
import ./plan { PlaceId, Plan }
import ./soundness
import ./trip { Trip }
import ./units { Unit }
import ./venue { Venue }
import ./web { Pair, TravelerId }

// Whoever is rightly placed in the trip has the same place in this plan.
pub spec fn leaves_rightly_placed(trip: Trip, venue: Venue, plan: Plan) -> Bool {
  every id, place in trip.plan(venue).seats {
    if is_rightly_placed(trip, venue, id) { plan.seats.get(id) == place }
  }
}

// Their whole unit is on one bus, or in one room that keeps the rules.
pub spec fn is_rightly_placed(trip: Trip, venue: Venue, id: TravelerId) -> Bool {
  trip.plan(venue).seats.get(id) is some(place)
    and is_with_unit(trip, venue, id)
    and soundness.is_within_rules(trip, venue, trip.plan(venue), place)
}

// All whom firm ties bind to this traveler are in the same place as they are.
spec fn is_with_unit(trip: Trip, venue: Venue, id: TravelerId) -> Bool {
  seats = trip.plan(venue).seats
  every unit in trip.units(venue.space()) {
    if unit.members.has(id) {
      every member in unit.members { seats.get(member) == seats.get(id) }
    }
  }
}

// As much of the present plan as is allowed. Units that are all in one place come first. One that's
// split or half placed is then gathered in the place of one of its members.
pub fn keepable(trip: Trip, venue: Venue) -> Plan {
  proved require not locks.are_in_the_way(trip, venue)
  claim soundness.is_sound(trip, venue, result) and leaves_rightly_placed(trip, venue, result)

  units = trip.units(venue.space())
  present = trip.plan(venue)
  var plan = without_split_units(trip, venue)
  spec whole = plan
  prove every id, _ in present.seats {
    if present.is_locked_in(id) { is_with_unit(trip, venue, id) }
  } by {
    locked_units_are_whole(trip, venue, id)
  }

  prove every id, _ in present.places {
    if soundness.is_within_rules(trip, venue, present, id) {
      soundness.is_within_rules(trip, venue, whole, id)
    }
  } by {
    soundness.fewer_guests_obey_too(trip, venue, present, whole, id)
  }

  // No locked room breaks a rule, so none of them is emptied.
  prove every id, place in present.places {
    if place.is_locked { soundness.is_within_rules(trip, venue, present, id) }
  }

  empty_breached(trip, venue, edit plan)
  prove soundness.keeps_locks(present, plan)

  // Those who were taken out get their place back, so far as it's allowed.
  in_turn = units
      .filter(unit => not is_split(present, unit))
      .sorted_by(it => displaced(trip, venue, it))
    + units.filter(unit => is_split(present, unit))
  wanted = in_turn.flat_map(unit => unit.members).filter_map(id => (id, try present.place_of(id)))
  admit.admit(trip, venue, edit plan, wanted)
  plan
}

// No firm tie leads out of a locked place, so it has the whole unit of each traveler who's in it.
proof fn locked_units_are_whole(trip: Trip, venue: Venue, id: TravelerId) {
  require not locks.are_in_the_way(trip, venue)
  claim if trip.plan(venue).is_locked_in(id) { is_with_unit(trip, venue, id) }

  spec locked = locks.locked_part(trip, venue)
  prove every unit in trip.units(venue.space()) {
    every member in unit.members {
      locked.seats.get(member) == locked.seats.get(unit.members[0])
    }
  } by {
    soundness.is_in_one_place(trip, venue, locked, unit, unit.chain.size)
  }
}

// How many of a unit's roommates would have to leave if it stayed, as men and women room apart.
fn displaced(trip: Trip, venue: Venue, unit: Unit) -> Size {
  if venue == :bus { return 0 }
  room = trip.plan(venue).place_of(unit.members[0]) else return 0
  trip.list(venue, room).count(guest => trip.rules.clash(trip.web, unit.members, [guest]))
}

// Its members aren't all in one place, or only some of them are placed.
fn is_split(plan: Plan, unit: Unit) -> Bool {
  claim result != every a in unit.members {
    every b in unit.members { plan.seats.get(a) == plan.seats.get(b) }
  }

  unit.members.any(member => plan.place_of(member) != plan.place_of(unit.members[0]))
}

fn in_split_units(trip: Trip, venue: Venue) -> Set<TravelerId> {
  claim every id: TravelerId { result.has(id) != is_with_unit(trip, venue, id) }

  units = trip.units(venue.space())
  var found = Set<TravelerId>()
  for at, unit in units {
    invariant every id: TravelerId {
      found.has(id)
        == any done in units[..at] { done.members.has(id) and is_split(trip.plan(venue), done) }
    }

    if is_split(trip.plan(venue), unit) { found.extend(unit.members) }
  }

  found
}

fn without_split_units(trip: Trip, venue: Venue) -> Plan {
  claim identical(result.places, trip.plan(venue).places)
  claim every id: TravelerId {
    result.seats.get(id)
      == if is_with_unit(trip, venue, id) { trip.plan(venue).seats.get(id) } else { none }
  }

  claim soundness.keeps_firm_ties(trip, venue, result)

  var plan = copy trip.plan(venue)
  plan.unseat(in_split_units(trip, venue))
  prove every pair in trip.firm_pairs(venue.space()) {
    plan.seats.get(pair.first) == plan.seats.get(pair.second)
  } by {
    ends_fare_alike(trip, venue, pair)
  }

  plan
}

// The two ends of a firm tie are in one unit, so they stay together or are both taken out.
proof fn ends_fare_alike(trip: Trip, venue: Venue, pair: Pair) {
  require trip.firm_pairs(venue.space()).has(pair)

  spec seats = trip.plan(venue).seats
  claim is_with_unit(trip, venue, pair.first) == is_with_unit(trip, venue, pair.second)
  claim if is_with_unit(trip, venue, pair.first) { seats.get(pair.first) == seats.get(pair.second) }

  prove trip.web.travelers.has(pair.first)
  prove any unit in trip.units(venue.space()) { unit.members.has(pair.first) }
}

// Takes everyone out of each room that breaks a rule.
fn empty_breached(trip: Trip, venue: Venue, edit plan: Plan) {
  claim identical(plan.places, old plan.places)
  claim every id: TravelerId {
    plan.seats.get(id) == match (old plan.seats).get(id) {
      some(place) if soundness.is_within_rules(trip, venue, old plan, place) => place
      else => none
    }
  }

  claim every id, _ in plan.places { soundness.is_within_rules(trip, venue, plan, id) }

  breached = plan.places.filter((id, place) => {
    not trip.breaches(venue.space(), place, plan.list(trip.everyone(), id)).is_empty()
  })

  prove every id, _ in plan.places {
    breached.has(id) != soundness.is_within_rules(trip, venue, plan, id)
  }

  spec before = plan
  guests = Set.of(plan.seats.filter((_, id) => breached.has(id)).keys())
  prove every guest, id in plan.seats { guests.has(guest) == breached.has(id) }
  plan.unseat(guests)
  prove every id, _ in plan.places { soundness.is_within_rules(trip, venue, plan, id) } by {
    soundness.fewer_guests_obey_too(trip, venue, before, plan, id)
    prove if breached.has(id) { plan.list(trip.everyone(), id).is_empty() }
  }
}
