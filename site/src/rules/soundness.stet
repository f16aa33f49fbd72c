// What a plan has to keep to be suggested: the firm ties, the rooming rules and the locks. The
// steps of a suggestion all state their claims in these terms, and share these lemmas.
import ./plan { PlaceId, Plan }
import ./rooming
import ./trip { Trip }
import ./units { Unit }
import ./venue { Venue }
import ./web { TravelerId }

// Capacities aren't mentioned, since no Plan can exceed one.
pub spec fn is_sound(trip: Trip, venue: Venue, plan: Plan) -> Bool {
  keeps_firm_ties(trip, venue, plan)
    and (venue == :bus or keeps_rooming_rules(trip, plan))
    and keeps_locks(trip.plan(venue), plan)
    and identical(plan.places, trip.plan(venue).places)
    and every id, _ in plan.seats { trip.web.travelers.has(id) }
}

// The two ends of a firm tie are in the same place, or else are both unplaced.
pub spec fn keeps_firm_ties(trip: Trip, venue: Venue, plan: Plan) -> Bool {
  every pair, tie in trip.web.ties {
    follows_room = tie.room == :must and (venue != :bus or trip.rules.roommates_ride_together)
    if follows_room or (venue == :bus and tie.bus == :must) {
      plan.seats.get(pair.first) == plan.seats.get(pair.second)
    }
  }
}

pub spec fn keeps_rooming_rules(trip: Trip, plan: Plan) -> Bool {
  every id, room in plan.places {
    rooming.are_obeyed(trip.rules, trip.web, room, plan.list(trip.everyone(), id))
  }
}

// One room keeps the rooming rules. A bus has none to break.
pub spec fn is_within_rules(trip: Trip, venue: Venue, plan: Plan, id: PlaceId) -> Bool {
  venue == :bus
    or if plan.places.get(id) is some(room) {
      rooming.are_obeyed(trip.rules, trip.web, room, plan.list(trip.everyone(), id))
    }
}

// Each place that's locked in `before` has just the same travelers in `after`.
pub spec fn keeps_locks(before: Plan, after: Plan) -> Bool {
  every id, place in before.places {
    if place.is_locked {
      every traveler: TravelerId {
        (after.seats.get(traveler) == id) == (before.seats.get(traveler) == id)
      }
    }
  }
}

// Whoever was placed before is still in the same place.
pub spec fn moves_nobody(before: Plan, after: Plan) -> Bool {
  every id, place in before.seats { after.seats.get(id) == place }
}

// Nobody breaks a rooming rule by leaving a room.
pub proof fn fewer_guests_obey_too(trip: Trip, venue: Venue, more: Plan, fewer: Plan, id: PlaceId) {
  require identical(fewer.places, more.places)
  require every guest, place in fewer.seats { more.seats.get(guest) == place }
  claim if is_within_rules(trip, venue, more, id) { is_within_rules(trip, venue, fewer, id) }
}

// A unit's chain leads from its first member to all those up to `last`.
pub proof fn is_in_one_place(trip: Trip, venue: Venue, plan: Plan, unit: Unit, last: Int) {
  require keeps_firm_ties(trip, venue, plan) and trip.is_unit(venue.space(), unit)
  require 0 <= last < unit.members.size
  claim every at in 0..=last {
    plan.seats.get(unit.members[at]) == plan.seats.get(unit.members[0])
  }

  if last > 0 { is_in_one_place(trip, venue, plan, unit, last - 1) }
}
