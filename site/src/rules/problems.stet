// What the agent should look at before the lists are printed.
import ./admit
import ./plan { PlaceId }
import ./rooming { Breach }
import ./standing
import ./trip { Trip }
import ./units { Unit }
import ./web { Pair, Space, Tie, TravelerId }

pub const adult_age = 18

pub type Problem =
  | oversized(Space, Unit)
  | unsuited(Unit, Breach)  // Some room is large enough for the unit, but the rules allow it none.
  | short(Space, missing: Int)
  | broken(Space, Pair)
  | breached(PlaceId, Breach)
  | unplaced(Space, List<TravelerId>)  // These have no place, though others do.
  | nobody_placed(Space)
  | unattended(TravelerId)   // An elder with no firm tie to a relative or a helper.
  | needs_adult(TravelerId)  // An elder who has such ties, but only to children or elders.

pub fn all(trip: Trip) -> List<Problem> {
  // The page gives the all clear when there's no problem, so by then nobody may be left out.
  claim if result.is_empty() {
    every id, _ in trip.web.travelers { trip.rooms.seats.has(id) and trip.buses.seats.has(id) }
  }

  // No other problem takes the place of the one that names them.
  claim every space: Space {
    if left_out(trip, space) is some(problem) { result.has(problem) }
  }

  // Nor does it give the all clear to a plan that breaks a firm tie or a rooming rule.
  claim if result.is_empty() {
    admit.is_sound(trip, :room, trip.rooms) and admit.is_sound(trip, :bus, trip.buses)
  }

  // Nor while an elder has nobody who could look after them.
  claim if result.is_empty() {
    every id, _ in trip.web.travelers { not lacks_care(trip, id) }
  }

  // The cards and the printed cautions come from this list, so nothing may be missing from it.
  claim every space: Space {
    every unit in oversized(trip, space) { result.has(:oversized(space, unit)) }
  }

  claim every space: Space {
    every pair in standing.broken_ties(trip, space) { result.has(:broken(space, pair)) }
  }

  claim every id, room in trip.rooms.places {
    every breach in trip.rules.breaches(trip.web, room, guests_of(trip, id)) {
      result.has(:breached(id, breach))
    }
  }

  claim every space: Space {
    if shortage(trip, space) > 0 { result.has(:short(space, shortage(trip, space))) }
  }

  claim every unit in trip.units(:room) {
    if obstacle(trip, unit.members) is some(breach) { result.has(:unsuited(unit, breach)) }
  }

  claim every id: TravelerId {
    result.has(:unattended(id)) == (lacks_care(trip, id) and not is_attended(trip, id))
      and result.has(:needs_adult(id)) == (lacks_care(trip, id) and is_attended(trip, id))
  }

  // And it raises no false alarm.
  claim every problem in result { is_real(trip, problem) }

  // A panic would blank the panel and the cautions, and leave every claim above true.
  claim never panics
  claim terminates

  broken(trip, :room)
    + broken(trip, :bus)
    + breached(trip)
    + Space.all.filter_map(space => left_out(trip, space))
    + cramped(trip, :room)
    + cramped(trip, :bus)
    + unsuited(trip)
    + uncared_for(trip)
}

fn broken(trip: Trip, space: Space) -> List<Problem> {
  claim every pair in standing.broken_ties(trip, space) { result.has(:broken(space, pair)) }
  claim every problem in result { is_real(trip, problem) }

  standing.broken_ties(trip, space).map(pair => Problem.broken(space, pair))
}

fn breached(trip: Trip) -> List<Problem> {
  claim if result.is_empty() { admit.keeps_rooming_rules(trip, trip.rooms) }
  claim every id, room in trip.rooms.places {
    every breach in trip.rules.breaches(trip.web, room, guests_of(trip, id)) {
      result.has(:breached(id, breach))
    }
  }

  claim every problem in result { is_real(trip, problem) }

  var found = List<Problem>()
  for id, room in trip.rooms.places {
    breaches = trip.breaches(:room, room, trip.list(:room, id))
    found.append(breaches.map(breach => Problem.breached(id, breach)))
  }

  found
}

// The units that are too large, and the beds or seats that are lacking.
fn cramped(trip: Trip, space: Space) -> List<Problem> {
  claim every unit in oversized(trip, space) { result.has(:oversized(space, unit)) }
  claim if shortage(trip, space) > 0 { result.has(:short(space, shortage(trip, space))) }
  claim every problem in result { is_real(trip, problem) }

  var found = oversized(trip, space).map(unit => Problem.oversized(space, unit))
  missing = trip.web.travelers.size - trip.plan(space).total_capacity()
  if missing > 0 { found.push(:short(space, missing)) }
  found
}

fn unsuited(trip: Trip) -> List<Problem> {
  claim every unit in trip.units(:room) {
    if obstacle(trip, unit.members) is some(breach) { result.has(:unsuited(unit, breach)) }
  }

  claim every problem in result { is_real(trip, problem) }

  trip.units(:room).filter_map(unit => Problem.unsuited(unit, try obstacle(trip, unit.members)))
}

spec fn shortage(trip: Trip, space: Space) -> Int {
  trip.web.travelers.size - trip.plan(space).places.values().sum(place => Int(place.capacity))
}

// What a problem says is true of the trip.
spec fn is_real(trip: Trip, problem: Problem) -> Bool {
  match problem {
    :oversized(space, unit) => oversized(trip, space).has(unit)
    :unsuited(unit, breach) =>
      trip.units(:room).has(unit) and obstacle(trip, unit.members) == breach
    :short(space, missing) => missing > 0 and missing == shortage(trip, space)
    :broken(space, pair) => standing.broken_ties(trip, space).has(pair)
    :breached(id, breach) => trip.rooms.places.get(id) is some(room)
      and rooming.is_breach(trip.rules, trip.web, room, guests_of(trip, id), breach)
    :unplaced(space, _) | :nobody_placed(space) => left_out(trip, space) == problem
    :unattended(id) => lacks_care(trip, id) and not is_attended(trip, id)
    :needs_adult(id) => lacks_care(trip, id) and is_attended(trip, id)
  }
}

spec fn guests_of(trip: Trip, room: PlaceId) -> [TravelerId] {
  trip.web.travelers.keys().filter(id => trip.rooms.seats.get(id) == room)
}

// An elder whom no "must" tie joins directly to a relative or a helper who's a younger adult.
spec fn lacks_care(trip: Trip, id: TravelerId) -> Bool {
  trip.web.travelers.get(id) is some(traveler)
    and traveler.age >= trip.rules.elder_age
    and not is_looked_after(trip, id)
}

spec fn is_looked_after(trip: Trip, id: TravelerId) -> Bool {
  any pair, tie in trip.web.ties {
    keeps_near(tie)
      and ((pair.first == id and is_younger_adult(trip, pair.second))
        or (pair.second == id and is_younger_adult(trip, pair.first)))
  }
}

spec fn is_younger_adult(trip: Trip, id: TravelerId) -> Bool {
  trip.web.travelers.get(id) is some(traveler) and 18 <= traveler.age < trip.rules.elder_age
}

// They have a "must" tie to a relative or a helper, of any age.
spec fn is_attended(trip: Trip, id: TravelerId) -> Bool {
  any pair, tie in trip.web.ties { (pair.first == id or pair.second == id) and keeps_near(tie) }
}

spec fn keeps_near(tie: Tie) -> Bool {
  tie.relation is :family | :helper and (tie.room == :must or tie.bus == :must)
}

// Whoever has no bed, or no seat, whatever the reason.
fn left_out(trip: Trip, space: Space) -> Problem? {
  spec seats = trip.plan(space).seats
  claim match result {
    none => every id, _ in trip.web.travelers { seats.has(id) }
    some(:nobody_placed(it)) =>
      it == space and seats.is_empty() and not trip.web.travelers.is_empty()
    some(:unplaced(it, ids)) => it == space
      and not seats.is_empty()
      and not ids.is_empty()
      and ids == trip.web.travelers.keys().filter(id => not seats.has(id))
    else => false
  }

  unplaced = trip.list(space, none)
  if unplaced.is_empty() { return none }
  if trip.plan(space).seats.is_empty() { :nobody_placed(space) } else { :unplaced(space, unplaced) }
}

// The units that no room, or no bus, is large enough for. Until there are any rooms or buses, it's
// those that are missing, and not the units that are too large.
pub fn oversized(trip: Trip, space: Space) -> List<Unit> {
  spec places = trip.plan(space).places
  claim result == trip.units(space).filter(unit => {
    not places.is_empty() and every _, place in places { place.capacity < unit.members.size }
  })

  largest = trip.plan(space).largest_capacity() else return []
  trip.units(space).filter(unit => unit.size() > largest)
}

// Why the rules keep these guests out of every room that's large enough for them, if they do.
pub fn obstacle(trip: Trip, guests: [TravelerId]) -> Breach? {
  spec rooms = trip.rooms.places.values()
  claim (result is none)
    == (every room in rooms { room.capacity < guests.size } or any room in rooms {
      room.capacity >= guests.size and rooming.are_obeyed(trip.rules, trip.web, room, guests)
    })

  claim if result is some(breach) {
    any room in rooms {
      room.capacity >= guests.size and rooming.is_breach(trip.rules, trip.web, room, guests, breach)
    }
  }

  large_enough = trip.rooms.places.values().filter(room => room.capacity >= guests.size)
  in_each = large_enough.map(room => trip.breaches(:room, room, guests))
  copy (try in_each.min_by(breaches => breaches.size)).first()
}

// The elders whom nobody looks after, beginning with those who have no relative or helper near.
fn uncared_for(trip: Trip) -> List<Problem> {
  claim every id: TravelerId {
    if lacks_care(trip, id) { result.has(:unattended(id)) or result.has(:needs_adult(id)) }
  }

  claim every problem in result { is_real(trip, problem) }

  var attended = Set<TravelerId>(), looked_after = Set<TravelerId>()
  for pair, tie in trip.web.ties {
    invariant every id in attended { is_attended(trip, id) }
    invariant every id in looked_after { is_looked_after(trip, id) }
    invariant every done, it in trip.web.ties {
      if not _rest.has(done) and keeps_near(it) {
        attended.has(done.first)
          and attended.has(done.second)
          and (looked_after.has(done.first) or not is_younger_adult(trip, done.second))
          and (looked_after.has(done.second) or not is_younger_adult(trip, done.first))
      }
    }

    if tie.relation != :companion and (tie.room == :must or tie.bus == :must) {
      attended.extend([pair.first, pair.second])
      if can_give_care(trip, pair.second) { looked_after.add(pair.first) }
      if can_give_care(trip, pair.first) { looked_after.add(pair.second) }
    }
  }

  elders =
    trip.everyone().filter(id => trip.rules.is_elder(trip.web, id) and not looked_after.has(id))
  elders.filter(id => not attended.has(id)).map(id => Problem.unattended(id))
    + elders.filter(id => attended.has(id)).map(id => Problem.needs_adult(id))
}

fn can_give_care(trip: Trip, id: TravelerId) -> Bool {
  trip.web.travelers[id].age >= adult_age and not trip.rules.is_elder(trip.web, id)
}
