// Gives elders the places of those who are younger, wherever the search has missed that it could.
import ./admit
import ./plan { PlaceId, Plan }
import ./rooming
import ./soundness
import ./trip { Trip }
import ./units { Unit }
import ./venue { Venue }
import ./web { TravelerId }

// No unit is left out that could replace one of the same size with fewer elders, unless that one
// is locked in or `fixed`.
pub spec fn puts_elders_first(
  trip: Trip,
  venue: Venue,
  plan: Plan,
  fixed: Set<TravelerId>,
) -> Bool {
  every coming in trip.units(venue.space()) {
    every going in trip.units(venue.space()) {
      not could_replace(trip, venue, plan, fixed, coming, going)
    }
  }
}

spec fn could_replace(
  trip: Trip,
  venue: Venue,
  plan: Plan,
  fixed: Set<TravelerId>,
  coming: Unit,
  going: Unit,
) -> Bool {
  id = plan.seats.get(going.members[0]) else return false
  place = plan.places.get(id) else return false
  guests = trip.everyone().filter(it => {
    coming.members.has(it) or (plan.seats.get(it) == id and not going.members.has(it))
  })

  not place.is_locked
    and every member in coming.members { not plan.seats.has(member) }
    and every member in going.members { not fixed.has(member) }
    and coming.members.size == going.members.size
    and rooming.elders_among(trip.rules, trip.web, coming.members)
      > rooming.elders_among(trip.rules, trip.web, going.members)
    and (venue == :bus or rooming.are_obeyed(trip.rules, trip.web, place, guests))
}

// Whoever is `fixed`, and had a place before, is still in it.
pub spec fn moves_none_of(fixed: Set<TravelerId>, before: Plan, after: Plan) -> Bool {
  every id, place in before.seats {
    if fixed.has(id) { after.seats.get(id) == place }
  }
}

// How many people a plan places, and how many elders.
pub spec fn placed(trip: Trip, plan: Plan) -> (Int, Int) {
  (
    trip.everyone().count(id => plan.seats.has(id)),
    trip.everyone().count(id => plan.seats.has(id) and trip.rules.is_elder(trip.web, id)),
  )
}

// Trades places, and fills those that it opens, until there's nothing left to gain.
pub fn trade(trip: Trip, venue: Venue, edit plan: Plan, fixed: Set<TravelerId>) {
  proved require soundness.is_sound(trip, venue, plan) and admit.is_full(trip, venue, plan)
  claim soundness.is_sound(trip, venue, plan) and admit.is_full(trip, venue, plan)
  claim moves_none_of(fixed, old plan, plan) and puts_elders_first(trip, venue, plan, fixed)
  claim identical(plan, old plan) or placed(trip, plan) > placed(trip, old plan)
  claim terminates

  while trade_round(trip, venue, edit plan, fixed) {
    decreases (
      trip.everyone().size - placed(trip, plan).0,
      trip.everyone().size - placed(trip, plan).1,
    )

    spec traded = plan
    admit.fill(trip, venue, edit plan)
    proof placing_more(trip, traded, plan)
  }
}

// Gives each unit that's left out one chance. Returns whether any of them got a place.
fn trade_round(trip: Trip, venue: Venue, edit plan: Plan, fixed: Set<TravelerId>) -> Bool {
  proved require soundness.is_sound(trip, venue, plan)
  claim soundness.is_sound(trip, venue, plan) and moves_none_of(fixed, old plan, plan)
  claim if result {
    placed(trip, plan) > placed(trip, old plan)
  } else {
    identical(plan, old plan) and puts_elders_first(trip, venue, plan, fixed)
  }

  units = trip.units(venue.space())
  var has_traded = false
  for at, coming in units {
    invariant if has_traded {
      placed(trip, plan) > placed(trip, old plan)
    } else {
      identical(plan, old plan) and every done in units[..at] {
        every other in units { not could_replace(trip, venue, plan, fixed, done, other) }
      }
    }

    going = units.first_where(it => can_replace(trip, venue, plan, fixed, coming, it)) else continue
    swap(trip, venue, edit plan, fixed, coming, going)
    has_traded = true
  }

  has_traded
}

fn can_replace(
  trip: Trip,
  venue: Venue,
  plan: Plan,
  fixed: Set<TravelerId>,
  coming: Unit,
  going: Unit,
) -> Bool {
  claim result == could_replace(trip, venue, plan, fixed, coming, going)

  if coming.size() != going.size() or coming.members.any(it => plan.seats.has(it)) { return false }
  id = plan.place_of(going.members[0]) else return false
  if plan.is_locked(id) or going.members.any(it => fixed.has(it)) { return false }
  if elders_in(trip, coming) <= elders_in(trip, going) { return false }
  if venue == :bus { return true }
  guests = trip.everyone().filter(it => {
    coming.members.has(it) or (plan.place_of(it) == id and not going.members.has(it))
  })

  trip.breaches(venue.space(), plan.places[id], guests).is_empty()
}

fn elders_in(trip: Trip, unit: Unit) -> Size {
  unit.members.count(id => trip.rules.is_elder(trip.web, id))
}

fn swap(
  trip: Trip,
  venue: Venue,
  edit plan: Plan,
  fixed: Set<TravelerId>,
  coming: Unit,
  going: Unit,
) {
  proved require soundness.is_sound(trip, venue, plan)
  proved require trip.is_unit(venue.space(), coming) and trip.is_unit(venue.space(), going)
  proved require could_replace(trip, venue, plan, fixed, coming, going)
  claim soundness.is_sound(trip, venue, plan) and moves_none_of(fixed, old plan, plan)
  claim placed(trip, plan) > placed(trip, old plan)

  id = copy plan.seats[going.members[0]]
  spec before = plan
  proof soundness.is_in_one_place(trip, venue, plan, going, going.chain.size)
  vacate(trip, venue, edit plan, going, id)
  spec between = plan
  prove trip.everyone().filter(it => coming.members.has(it) or plan.seats.get(it) == id)
    == trip.everyone().filter(it => {
      coming.members.has(it) or (before.seats.get(it) == id and not going.members.has(it))
    })

  admit.join(trip, venue, edit plan, coming, id)
  proof counts_a_unit(trip, between, before, going)
  proof counts_a_unit(trip, between, plan, coming)
}

fn vacate(trip: Trip, venue: Venue, edit plan: Plan, unit: Unit, id: PlaceId) {
  proved require soundness.is_sound(trip, venue, plan) and trip.is_unit(venue.space(), unit)
  proved require every member in unit.members { plan.seats.get(member) == id }
  proved require not plan.is_locked(id)
  claim soundness.is_sound(trip, venue, plan)
  claim every it: TravelerId {
    plan.seats.get(it) == if unit.members.has(it) { none } else { (old plan.seats).get(it) }
  }

  claim plan.head_count(id) + unit.members.size <= (old plan).head_count(id)

  spec before = plan
  plan.unseat(Set.of(unit.members))
  spec leaving = before.seats.entry_list().filter(it => it.value == id and unit.members.has(it.key))
  proof pigeonhole(unit.members, it => it, leaving.map(it => it.key))
  prove leaving.size == before.seats.count((it, at) => at == id and unit.members.has(it))
  prove plan.head_count(id) == before.seats.count((it, at) => at == id and not unit.members.has(it))
  prove every other, _ in plan.places { soundness.is_within_rules(trip, venue, plan, other) } by {
    soundness.fewer_guests_obey_too(trip, venue, before, plan, other)
  }
}

proof fn placing_more(trip: Trip, fewer: Plan, more: Plan) {
  require soundness.moves_nobody(fewer, more)
  claim placed(trip, more).0 >= placed(trip, fewer).0
  claim placed(trip, more).1 >= placed(trip, fewer).1
}

// Placing a unit adds just its members, and its elders, to those who are placed.
proof fn counts_a_unit(trip: Trip, fewer: Plan, more: Plan, unit: Unit) {
  require every id in unit.members { trip.web.travelers.has(id) and not fewer.seats.has(id) }
  require every id: TravelerId {
    more.seats.has(id) == (fewer.seats.has(id) or unit.members.has(id))
  }

  claim placed(trip, more).0 == placed(trip, fewer).0 + unit.members.size
  claim placed(trip, more).1
    == placed(trip, fewer).1 + rooming.elders_among(trip.rules, trip.web, unit.members)

  same_size(unit.members, trip.everyone().filter(id => unit.members.has(id)))
  same_size(
    unit.members.filter(id => trip.rules.is_elder(trip.web, id)),
    trip.everyone().filter(id => unit.members.has(id) and trip.rules.is_elder(trip.web, id)),
  )

  prove rooming.elders_among(trip.rules, trip.web, unit.members)
    == unit.members.count(id => trip.rules.is_elder(trip.web, id))
  prove placed(trip, more).1
    == placed(trip, fewer).1
      + trip.everyone().count(id => unit.members.has(id) and trip.rules.is_elder(trip.web, id))
}

proof fn same_size(one: [TravelerId], other: [TravelerId]) {
  require one.all_distinct(it => it) and other.all_distinct(it => it)
  require every id: TravelerId { one.has(id) == other.has(id) }
  claim one.size == other.size

  pigeonhole(one, it => it, other)
  pigeonhole(other, it => it, one)
}
