// What a lock holds in place, and Unplace everyone, which leaves just that.
import ./plan { Plan }
import ./trip { Trip }
import ./venue { Scope }
import ./web { TravelerId }

// Each place that's locked in `before` has just the same travelers in `after`.
pub spec fn are_kept(before: Plan, after: Plan) -> Bool {
  every id, place in before.places {
    if place.is_locked {
      every traveler: TravelerId {
        (after.seats.get(traveler) == id) == (before.seats.get(traveler) == id)
      }
    }
  }
}

// All that Unplace everyone does to a trip.
pub fn unplace_everyone(edit trip: Trip, scope: Scope) {
  claim trip.differs_only_in_plans(old trip)
  claim every venue in (old trip).venues() {
    is_cleared((old trip).plan(venue), trip.plan(venue), scope.covers(venue))
  }

  for venue in trip.venues() {
    if scope.covers(venue) {
      _ = trip.move(venue, trip.plan(venue).unlocked_travelers(), none)
    }
  }
}

spec fn is_cleared(before: Plan, after: Plan, is_asked_for: Bool) -> Bool {
  if not is_asked_for { return identical(after, before) }
  identical(after.places, before.places)
    and are_kept(before, after)
    and every _, id in after.seats { before.places[id].is_locked }
    and parts_nobody(before, after)
}

// Two who were together, or were both unplaced, still are. So no firm tie is newly broken.
spec fn parts_nobody(before: Plan, after: Plan) -> Bool {
  every a: TravelerId {
    every b: TravelerId {
      if before.seats.get(a) == before.seats.get(b) { after.seats.get(a) == after.seats.get(b) }
    }
  }
}
