// Copies one hotel's plan into another whose rooms match, which a suggestion then has to equal.
import ./plan { Capacity, Place, PlaceId, Plan }
import ./rooming
import ./soundness
import ./trip { Trip }
import ./venue { Venue }
import ./web { TravelerId }

// All that matters of a room but its name and its lock.
data Kind { capacity: Capacity, is_step_free: Bool }

fn kind_of(room: Place) -> Kind {
  Kind { capacity: room.capacity, is_step_free: room.is_step_free }
}

// They have as many rooms of each size, with and without steps, in any order.
pub spec fn rooms_match(one: Plan, other: Plan) -> Bool {
  every kind: Kind {
    one.places.values().count(room => kind_of(room) == kind)
      == other.places.values().count(room => kind_of(room) == kind)
  }
}

// This hotel's rooms are unlocked and match those of `previous`, which breaks no firm tie or rule.
pub spec fn can_copy(trip: Trip, venue: Venue, previous: Plan) -> Bool {
  venue != :bus
    and every _, room in trip.plan(venue).places { not room.is_locked }
    and rooms_match(previous, trip.plan(venue))
    and is_faultless(trip, venue, previous)
}

spec fn is_faultless(trip: Trip, venue: Venue, plan: Plan) -> Bool {
  soundness.keeps_firm_ties(trip, venue, plan)
    and soundness.keeps_rooming_rules(trip, plan)
    and every id, _ in plan.seats { trip.web.travelers.has(id) }
}

// The same travelers have beds, and the same pairs share.
pub spec fn is_copy(previous: Plan, plan: Plan) -> Bool {
  every id: TravelerId { plan.seats.has(id) == previous.seats.has(id) }
    and every a, room in previous.seats {
      every b, other in previous.seats {
        (other == room) == (plan.seats.get(b) == plan.seats.get(a))
      }
    }
}

pub fn copied(trip: Trip, venue: Venue, previous: Plan) -> Plan? {
  claim if can_copy(trip, venue, previous) { result is not none }
  claim if result is some(plan) {
    soundness.is_sound(trip, venue, plan) and is_copy(previous, plan)
  }

  if trip.plan(venue).places.any((_, room) => room.is_locked) { return none }
  if venue == :bus or has_fault(trip, venue, previous) { return none }
  targets = try counterparts(previous, trip.plan(venue))
  plan = moved(previous, trip.plan(venue), targets)
  prove every id, _ in plan.places { soundness.is_within_rules(trip, venue, plan, id) } by {
    obeys_as_its_counterpart(trip, venue, previous, plan, targets, id)
  }

  plan
}

// A room has just the guests of its counterpart, if it has one, and is otherwise empty.
proof fn obeys_as_its_counterpart(
  trip: Trip,
  venue: Venue,
  from: Plan,
  to: Plan,
  targets: Map<PlaceId, PlaceId>,
  id: PlaceId,
) {
  require are_counterparts(from, to, targets) and is_moved(from, to, targets)
  require soundness.keeps_rooming_rules(trip, from) and to.places.has(id)
  claim soundness.is_within_rules(trip, venue, to, id)

  if targets.keys().first_where(it => targets[it] == id) is some(source) {
    prove every guest: TravelerId {
      (to.seats.get(guest) == id) == (from.seats.get(guest) == source)
    }

    prove to.list(trip.everyone(), id) == from.list(trip.everyone(), source)
    rules_go_by_kind(trip, from.places[source], to.places[id], from.list(trip.everyone(), source))
  } else {
    prove every _, room in to.seats { room != id }
  }
}

proof fn rules_go_by_kind(trip: Trip, one: Place, other: Place, guests: [TravelerId]) {
  require kind_of(one) == kind_of(other) and rooming.are_obeyed(trip.rules, trip.web, one, guests)
  claim rooming.are_obeyed(trip.rules, trip.web, other, guests)
}

fn has_fault(trip: Trip, venue: Venue, plan: Plan) -> Bool {
  proved require venue != :bus
  claim result != is_faultless(trip, venue, plan)

  plan.seats.any((id, _) => not trip.web.travelers.has(id))
    or trip.firm_pairs(:room).any(pair => plan.place_of(pair.first) != plan.place_of(pair.second))
    or plan.places.any((id, room) => {
      not trip.breaches(:room, room, plan.list(trip.everyone(), id)).is_empty()
    })
}

// Each room of `from` has a room of `to` to itself, which is of the same kind.
spec fn are_counterparts(from: Plan, to: Plan, targets: Map<PlaceId, PlaceId>) -> Bool {
  every id: PlaceId { targets.has(id) == from.places.has(id) }
    and every id, target in targets {
      to.places.has(target) and kind_of(to.places[target]) == kind_of(from.places[id])
    }
    and every a, one in targets {
      every b, other in targets { a == b or one != other }
    }
}

fn counterparts(from: Plan, to: Plan) -> Map<PlaceId, PlaceId>? {
  claim if rooms_match(from, to) { result is not none }
  claim if result is some(targets) { are_counterparts(from, to, targets) }

  ids = from.places.keys()
  var targets = Map<PlaceId, PlaceId>(), free = to.places.map((id, room) => (id, kind_of(room)))
  for done, id in ids {
    invariant every it: PlaceId { targets.has(it) == ids[..done].has(it) }
    invariant every it, target in targets {
      to.places.has(target) and kind_of(to.places[target]) == kind_of(from.places[it])
    }

    invariant every a, one in targets {
      every b, other in targets { a == b or one != other }
    }

    invariant free.all_distinct(it => it.0) and every it in free {
      to.places.has(it.0)
        and kind_of(to.places[it.0]) == it.1
        and every _, used in targets { used != it.0 }
    }

    invariant every kind: Kind {
      free.count(it => it.1 == kind)
          + from.places.values()[..done].count(room => kind_of(room) == kind)
        == to.places.values().count(room => kind_of(room) == kind)
    }

    wanted = kind_of(from.places[id])
    at = try free.find_where(it => it.1 == wanted)
    targets[id] = free.remove(at).0
  }

  targets
}

// Everyone is in the counterpart of their room.
spec fn is_moved(from: Plan, to: Plan, targets: Map<PlaceId, PlaceId>) -> Bool {
  every guest: TravelerId {
    to.seats.get(guest) == if from.seats.get(guest) is some(id) { targets.get(id) } else { none }
  }
}

fn moved(from: Plan, to: Plan, targets: Map<PlaceId, PlaceId>) -> Plan {
  proved require are_counterparts(from, to, targets)
  claim identical(result.places, to.places) and is_moved(from, result, targets)

  var plan = to.emptied()
  for id, target in targets {
    invariant every guest: TravelerId {
      plan.seats.get(guest) == match from.seats.get(guest) {
        some(room) if not _rest.has(room) => targets.get(room)
        else => none
      }
    }

    guests = guests_in(from, id)
    prove every _, room in plan.seats { room != target }
    prove plan.can_hold(guests, target)
    _ = plan.seat(guests, target)
  }

  plan
}

fn guests_in(plan: Plan, id: PlaceId) -> Set<TravelerId> {
  proved require plan.places.has(id)
  claim every guest: TravelerId { result.has(guest) == (plan.seats.get(guest) == id) }
  claim result.size <= plan.places[id].capacity

  guests = Set.of(plan.seats.filter((_, room) => room == id).keys())
  spec beds = plan.seats.entry_list().filter(it => it.value == id)
  proof pigeonhole(guests.keys(), it => it, beds.map(it => it.key))
  prove beds.size == plan.head_count(id)
  guests
}
