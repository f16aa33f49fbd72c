// Gives elders the places of those who are younger, wherever the search has missed that it could.
import ./plan { Plan }
import ./rooming
import ./trip { Trip }
import ./units { Unit }
import ./web { Space }

// No unit is left out that could replace one of the same size with fewer elders, unless that one
// has a place in `fixed`.
pub spec fn puts_elders_first(trip: Trip, space: Space, plan: Plan, fixed: Plan) -> Bool {
  every coming in trip.units(space) {
    every going in trip.units(space) { not could_replace(trip, space, plan, fixed, coming, going) }
  }
}

spec fn could_replace(
  trip: Trip,
  space: Space,
  plan: Plan,
  fixed: Plan,
  coming: Unit,
  going: Unit,
) -> Bool {
  id = plan.seats.get(going.members[0]) else return false
  place = plan.places.get(id) else return false
  guests = trip.everyone().filter(it => {
    coming.members.has(it) or (plan.seats.get(it) == id and not going.members.has(it))
  })

  every member in coming.members { not plan.seats.has(member) }
    and every member in going.members { not fixed.seats.has(member) }
    and coming.members.size == going.members.size
    and rooming.elders_among(trip.rules, trip.web, coming.members)
      > rooming.elders_among(trip.rules, trip.web, going.members)
    and (space == :bus or rooming.are_obeyed(trip.rules, trip.web, place, guests))
}
