// Copies one hotel's plan into another whose rooms match, which a suggestion then has to equal.
import ./admit
import ./plan { Capacity, Place, PlaceId, Plan }
import ./trip { Trip }
import ./venue { Venue }
import ./web { Pair, TravelerId }

// All that matters of a room but its name.
data Kind { capacity: Capacity, is_step_free: Bool }

fn kind_of(room: Place) -> Kind {
  Kind { capacity: room.capacity, is_step_free: room.is_step_free }
}

// They have as many rooms of each size, with and without steps, in any order.
pub spec fn rooms_match(one: Plan, other: Plan) -> Bool {
  every kind: Kind {
    one.places.values().count(room => kind_of(room) == kind)
      == other.places.values().count(room => kind_of(room) == kind)
  }
}

// This hotel's rooms match those of `previous`, which breaks no firm tie and no rule.
pub spec fn can_copy(trip: Trip, venue: Venue, previous: Plan) -> Bool {
  venue != :bus and rooms_match(previous, trip.plan(venue)) and is_faultless(trip, venue, previous)
}

spec fn is_faultless(trip: Trip, venue: Venue, plan: Plan) -> Bool {
  admit.keeps_firm_ties(trip, venue, plan)
    and admit.keeps_rooming_rules(trip, plan)
    and every id, _ in plan.seats { trip.web.travelers.has(id) }
}

// The same travelers have beds, and the same pairs share.
pub spec fn is_copy(previous: Plan, plan: Plan) -> Bool {
  every id: TravelerId { plan.seats.has(id) == previous.seats.has(id) }
    and every pair: Pair { plan.are_together(pair) == previous.are_together(pair) }
}

pub fn copied(trip: Trip, venue: Venue, previous: Plan) -> Plan? {
  claim if can_copy(trip, venue, previous) { result is not none }
  claim if result is some(plan) {
    admit.is_sound(trip, venue, plan) and is_copy(previous, plan)
  }

  if venue == :bus or has_fault(trip, venue, previous) { return none }
  targets = try counterparts(previous, trip.plan(venue))
  moved(previous, trip.plan(venue), targets)
}

fn has_fault(trip: Trip, venue: Venue, plan: Plan) -> Bool {
  proved require venue != :bus
  claim result != is_faultless(trip, venue, plan)

  plan.seats.any((id, _) => not trip.web.travelers.has(id))
    or trip.firm_pairs(:room).any(pair => plan.place_of(pair.first) != plan.place_of(pair.second))
    or plan.places.any((id, room) => {
      not trip.breaches(:room, room, plan.list(trip.everyone(), id)).is_empty()
    })
}

// Each room of `from` has a room of `to` to itself, which is of the same kind.
spec fn are_counterparts(from: Plan, to: Plan, targets: Map<PlaceId, PlaceId>) -> Bool {
  every id: PlaceId { targets.has(id) == from.places.has(id) }
    and every id, target in targets {
      to.places.has(target) and kind_of(to.places[target]) == kind_of(from.places[id])
    }
    and every a, one in targets {
      every b, other in targets { a == b or one != other }
    }
}

fn counterparts(from: Plan, to: Plan) -> Map<PlaceId, PlaceId>? {
  claim if rooms_match(from, to) { result is not none }
  claim if result is some(targets) { are_counterparts(from, to, targets) }

  var targets = Map<PlaceId, PlaceId>(), free = to.places.keys()
  for id, room in from.places {
    at = try free.find_where(it => kind_of(to.places[it]) == kind_of(room))
    targets[id] = free.remove(at)
  }

  targets
}

fn moved(from: Plan, to: Plan, targets: Map<PlaceId, PlaceId>) -> Plan {
  proved require are_counterparts(from, to, targets)
  claim identical(result.places, to.places)
  claim every guest: TravelerId {
    result.seats.get(guest)
      == if from.seats.get(guest) is some(id) { targets.get(id) } else { none }
  }

  var plan = to.emptied()
  for id, target in targets {
    _ = plan.seat(Set.of(from.seats.filter((_, room) => room == id).keys()), target)
  }

  plan
}
