// What a lock holds in place, and Unplace everyone, which leaves just that.
import ./plan { PlaceId, Plan }
import ./rooming
import ./soundness
import ./standing
import ./trip { Trip }
import ./venue { Scope, Venue }
import ./web { Pair, TravelerId }

// Every plan that keeps the locks breaks a firm tie or a rule, so there can be no suggestion.
pub fn are_in_the_way(trip: Trip, venue: Venue) -> Bool {
  not parted_ties(trip, venue).is_empty() or not breached_rooms(trip, venue).is_empty()
}

// The firm ties between someone in a locked place and someone who isn't in it.
pub fn parted_ties(trip: Trip, venue: Venue) -> List<Pair> {
  claim every pair in result { trip.web.ties.has(pair) }
  claim every pair, tie in trip.web.ties {
    result.has(pair)
      == (trip.is_firm(tie, venue.space()) and any id, place in trip.plan(venue).places {
        seats = trip.plan(venue).seats
        place.is_locked and (seats.get(pair.first) == id) != (seats.get(pair.second) == id)
      })
  }

  plan = trip.plan(venue)
  standing.broken_ties(trip, venue)
    .filter(pair => plan.is_locked_in(pair.first) or plan.is_locked_in(pair.second))
}

// The locked rooms that break a rooming rule.
pub fn breached_rooms(trip: Trip, venue: Venue) -> List<PlaceId> {
  claim every id in result { trip.plan(venue).places.has(id) }
  claim every id, room in trip.plan(venue).places {
    result.has(id)
      == (venue != :bus
        and room.is_locked
        and not rooming.are_obeyed(trip.rules, trip.web, room, trip.list(venue, id)))
  }

  trip.plan(venue).places
    .filter((id, place) => {
      place.is_locked and not trip.breaches(venue.space(), place, trip.list(venue, id)).is_empty()
    })
    .keys()
}

// The present plan with only those who are locked in, which is where Suggest starts from.
pub fn locked_part(trip: Trip, venue: Venue) -> Plan {
  proved require not are_in_the_way(trip, venue)
  claim soundness.is_sound(trip, venue, result)
  claim every id: TravelerId {
    result.seats.get(id)
      == if trip.plan(venue).is_locked_in(id) { trip.plan(venue).seats.get(id) } else { none }
  }

  var plan = copy trip.plan(venue)
  plan.unseat(trip.plan(venue).unlocked_travelers())

  // A locked room keeps the rules already, and any other is now empty.
  prove every id, _ in plan.places { soundness.is_within_rules(trip, venue, plan, id) } by {
    soundness.fewer_guests_obey_too(trip, venue, trip.plan(venue), plan, id)
    prove if not plan.is_locked(id) { plan.list(trip.everyone(), id).is_empty() }
  }

  plan
}

// All that Unplace everyone does to a trip.
pub fn unplace_everyone(edit trip: Trip, scope: Scope) {
  claim trip.differs_only_in_plans(old trip)
  claim every venue in (old trip).venues() {
    is_cleared((old trip).plan(venue), trip.plan(venue), scope.covers(venue))
  }

  venues = trip.venues()
  for done, venue in venues {
    invariant trip.differs_only_in_plans(old trip)
    invariant every it in venues[done..] { identical(trip.plan(it), (old trip).plan(it)) }
    invariant every it in venues[..done] {
      is_cleared((old trip).plan(it), trip.plan(it), scope.covers(it))
    }

    if scope.covers(venue) {
      _ = trip.move(venue, trip.plan(venue).unlocked_travelers(), none)
    }
  }
}

spec fn is_cleared(before: Plan, after: Plan, is_asked_for: Bool) -> Bool {
  if not is_asked_for { return identical(after, before) }
  identical(after.places, before.places)
    and soundness.keeps_locks(before, after)
    and every _, id in after.seats { before.places[id].is_locked }
    and parts_nobody(before, after)
}

// Two who were together, or were both unplaced, still are. So no firm tie is newly broken.
spec fn parts_nobody(before: Plan, after: Plan) -> Bool {
  every a: TravelerId {
    every b: TravelerId {
      if before.seats.get(a) == before.seats.get(b) { after.seats.get(a) == after.seats.get(b) }
    }
  }
}
