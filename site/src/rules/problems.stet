// What the agent should look at before the lists are printed.
import ./plan { PlaceId }
import ./rooming { Breach }
import ./soundness
import ./standing
import ./trip { Trip }
import ./units { Unit }
import ./venue { HotelId, Venue }
import ./web { Pair, Tie, TravelerId }

pub const adult_age = 18

pub type Problem =
  | oversized(Venue, Unit)
  | unsuited(HotelId, Unit, Breach)  // Some room is large enough, but the rules allow it none.
  | short(Venue, missing: Int)
  | broken(Venue, Pair)
  | breached(HotelId, PlaceId, Breach)
  | unplaced(Venue, List<TravelerId>)  // These have no place, though others do.
  | nobody_placed(Venue)
  | unattended(TravelerId)   // An elder with no firm tie to a relative or a helper.
  | needs_adult(TravelerId)  // An elder who has such ties, but only to children or elders.

// Where it is, unless it's about an elder's ties.
pub fn Problem.venue(self) -> Venue? {
  match self {
    :oversized(venue, _) | :short(venue, _) | :broken(venue, _) => venue
    :unplaced(venue, _) | :nobody_placed(venue) => venue
    :unsuited(hotel, _, _) | :breached(hotel, _, _) => :hotel(hotel)
    :unattended(_) | :needs_adult(_) => none
  }
}

pub fn all(trip: Trip) -> List<Problem> {
  // The page gives the all clear when there's no problem, so by then nobody may be left out.
  claim if result.is_empty() {
    every id, _ in trip.web.travelers {
      trip.buses.seats.has(id) and every _, hotel in trip.hotels { hotel.rooms.seats.has(id) }
    }
  }

  // No other problem takes the place of the one that names them.
  claim every venue in trip.venues() {
    if left_out(trip, venue) is some(problem) { result.has(problem) }
  }

  // Nor does it give the all clear to a plan that breaks a firm tie or a rooming rule, even in a
  // locked room.
  claim if result.is_empty() {
    every venue in trip.venues() { soundness.is_sound(trip, venue, trip.plan(venue)) }
  }

  // Nor while an elder has nobody who could look after them.
  claim if result.is_empty() {
    every id, _ in trip.web.travelers { not lacks_care(trip, id) }
  }

  // The cards and the printed cautions come from this list, so nothing may be missing from it.
  claim every venue in trip.venues() {
    every unit in oversized(trip, venue) { result.has(:oversized(venue, unit)) }
  }

  claim every venue in trip.venues() {
    every pair in standing.broken_ties(trip, venue) { result.has(:broken(venue, pair)) }
  }

  claim every hotel, _ in trip.hotels { has_breaches(trip, hotel, result) }
  claim every venue in trip.venues() {
    if shortage(trip, venue) > 0 { result.has(:short(venue, shortage(trip, venue))) }
  }

  claim every hotel, _ in trip.hotels { has_obstacles(trip, hotel, result) }
  claim every id: TravelerId {
    result.has(:unattended(id)) == (lacks_care(trip, id) and not is_attended(trip, id))
      and result.has(:needs_adult(id)) == (lacks_care(trip, id) and is_attended(trip, id))
  }

  // And it raises no false alarm.
  claim every problem in result { is_real(trip, problem) }

  // A panic would blank the panel and the cautions, and leave every claim above true.
  claim never panics
  claim terminates

  found = broken(trip)
    + breached(trip)
    + unplaced(trip)
    + cramped(trip)
    + unsuited(trip)
    + uncared_for(trip)
  prove every hotel, _ in trip.hotels { trip.venues().has(:hotel(hotel)) }
  prove trip.venues().has(:bus)
  found
}

fn broken(trip: Trip) -> List<Problem> {
  claim if result.is_empty() {
    every venue in trip.venues() { soundness.keeps_firm_ties(trip, venue, trip.plan(venue)) }
  }

  claim every venue in trip.venues() {
    every pair in standing.broken_ties(trip, venue) { result.has(:broken(venue, pair)) }
  }

  claim every problem in result { is_real(trip, problem) }

  var found = List<Problem>()
  for venue in trip.venues() { found.append(broken_in(trip, venue)) }
  found
}

fn broken_in(trip: Trip, venue: Venue) -> List<Problem> {
  proved require trip.has(venue)
  claim if result.is_empty() { soundness.keeps_firm_ties(trip, venue, trip.plan(venue)) }
  claim every pair in standing.broken_ties(trip, venue) { result.has(:broken(venue, pair)) }
  claim every problem in result { is_real(trip, problem) }

  standing.broken_ties(trip, venue).map(pair => Problem.broken(venue, pair))
}

fn breached(trip: Trip) -> List<Problem> {
  claim if result.is_empty() {
    every hotel, _ in trip.hotels {
      soundness.keeps_rooming_rules(trip, trip.plan(:hotel(hotel)))
    }
  }

  claim every hotel, _ in trip.hotels { has_breaches(trip, hotel, result) }
  claim every problem in result { is_real(trip, problem) }

  var found = List<Problem>()
  for hotel, _ in trip.hotels { found.append(breached_in(trip, hotel)) }
  found
}

// The list has each rule that each of a hotel's rooms breaks.
spec fn has_breaches(trip: Trip, hotel: HotelId, found: [Problem]) -> Bool {
  every id, room in trip.plan(:hotel(hotel)).places {
    every breach in trip.rules.breaches(trip.web, room, guests_of(trip, hotel, id)) {
      found.has(:breached(hotel, id, breach))
    }
  }
}

fn breached_in(trip: Trip, hotel: HotelId) -> List<Problem> {
  proved require trip.hotels.has(hotel)
  claim if result.is_empty() {
    soundness.keeps_rooming_rules(trip, trip.plan(:hotel(hotel)))
  }

  claim has_breaches(trip, hotel, result)
  claim every problem in result { is_real(trip, problem) }

  rooms = trip.plan(:hotel(hotel))
  var found = List<Problem>()
  for id, room in rooms.places {
    invariant every done, it in rooms.places {
      if not _rest.has(done) {
        every breach in trip.rules.breaches(trip.web, it, guests_of(trip, hotel, done)) {
          found.has(:breached(hotel, done, breach))
        }
      }
    }

    guests = trip.list(:hotel(hotel), id)
    prove guests == guests_of(trip, hotel, id)
    found.append(
      trip.breaches(:room, room, guests).map(breach => Problem.breached(hotel, id, breach))
    )
  }

  found
}

fn unplaced(trip: Trip) -> List<Problem> {
  claim if result.is_empty() {
    every venue in trip.venues() {
      every id, _ in trip.web.travelers { trip.plan(venue).seats.has(id) }
    }
  }

  claim every venue in trip.venues() {
    if left_out(trip, venue) is some(problem) { result.has(problem) }
  }

  claim every problem in result { is_real(trip, problem) }

  trip.venues().filter_map(venue => left_out(trip, venue))
}

// The units that are too large, and the beds or seats that are lacking.
fn cramped(trip: Trip) -> List<Problem> {
  claim every venue in trip.venues() {
    every unit in oversized(trip, venue) { result.has(:oversized(venue, unit)) }
  }

  claim every venue in trip.venues() {
    if shortage(trip, venue) > 0 { result.has(:short(venue, shortage(trip, venue))) }
  }

  claim every problem in result { is_real(trip, problem) }

  var found = List<Problem>()
  for venue in trip.venues() { found.append(cramped_in(trip, venue)) }
  found
}

fn cramped_in(trip: Trip, venue: Venue) -> List<Problem> {
  proved require trip.has(venue)
  claim every unit in oversized(trip, venue) { result.has(:oversized(venue, unit)) }
  claim if shortage(trip, venue) > 0 { result.has(:short(venue, shortage(trip, venue))) }
  claim every problem in result { is_real(trip, problem) }

  var found = oversized(trip, venue).map(unit => Problem.oversized(venue, unit))
  missing = trip.web.travelers.size - trip.plan(venue).total_capacity()
  if missing > 0 { found.push(:short(venue, missing)) }
  found
}

fn unsuited(trip: Trip) -> List<Problem> {
  claim every hotel, _ in trip.hotels { has_obstacles(trip, hotel, result) }
  claim every problem in result { is_real(trip, problem) }

  var found = List<Problem>()
  for hotel, _ in trip.hotels { found.append(unsuited_in(trip, hotel)) }
  found
}

// The list has each unit that the rules allow no room in a hotel.
spec fn has_obstacles(trip: Trip, hotel: HotelId, found: [Problem]) -> Bool {
  every unit in trip.units(:room) {
    if obstacle(trip, hotel, unit.members) is some(breach) {
      found.has(:unsuited(hotel, unit, breach))
    }
  }
}

fn unsuited_in(trip: Trip, hotel: HotelId) -> List<Problem> {
  proved require trip.hotels.has(hotel)
  claim has_obstacles(trip, hotel, result)
  claim every problem in result { is_real(trip, problem) }

  trip.units(:room)
    .filter_map(unit => Problem.unsuited(hotel, unit, try obstacle(trip, hotel, unit.members)))
}

spec fn shortage(trip: Trip, venue: Venue) -> Int {
  trip.web.travelers.size - trip.plan(venue).places.values().sum(place => Int(place.capacity))
}

// What a problem says is true of the trip.
spec fn is_real(trip: Trip, problem: Problem) -> Bool {
  opaque

  (if problem.venue() is some(venue) { trip.has(venue) }) and match problem {
    :oversized(venue, unit) => oversized(trip, venue).has(unit)
    :unsuited(hotel, unit, breach) =>
      trip.units(:room).has(unit) and obstacle(trip, hotel, unit.members) == breach
    :short(venue, missing) => missing > 0 and missing == shortage(trip, venue)
    :broken(venue, pair) => standing.broken_ties(trip, venue).has(pair)
    :breached(hotel, id, breach) => trip.plan(:hotel(hotel)).places.get(id) is some(room)
      and rooming.is_breach(trip.rules, trip.web, room, guests_of(trip, hotel, id), breach)
    :unplaced(venue, _) | :nobody_placed(venue) => left_out(trip, venue) == problem
    :unattended(id) => lacks_care(trip, id) and not is_attended(trip, id)
    :needs_adult(id) => lacks_care(trip, id) and is_attended(trip, id)
  }
}

spec fn guests_of(trip: Trip, hotel: HotelId, room: PlaceId) -> [TravelerId] {
  trip.web.travelers.keys().filter(id => trip.plan(:hotel(hotel)).seats.get(id) == room)
}

// An elder whom no "must" tie joins directly to a relative or a helper who's a younger adult.
spec fn lacks_care(trip: Trip, id: TravelerId) -> Bool {
  trip.web.travelers.get(id) is some(traveler)
    and traveler.age >= trip.rules.elder_age
    and not is_looked_after(trip, id)
}

spec fn is_looked_after(trip: Trip, id: TravelerId) -> Bool {
  any pair, tie in trip.web.ties {
    keeps_near(tie)
      and ((pair.first == id and is_younger_adult(trip, pair.second))
        or (pair.second == id and is_younger_adult(trip, pair.first)))
  }
}

spec fn is_younger_adult(trip: Trip, id: TravelerId) -> Bool {
  trip.web.travelers.get(id) is some(traveler) and 18 <= traveler.age < trip.rules.elder_age
}

// They have a "must" tie to a relative or a helper, of any age.
spec fn is_attended(trip: Trip, id: TravelerId) -> Bool {
  any pair, tie in trip.web.ties { (pair.first == id or pair.second == id) and keeps_near(tie) }
}

spec fn keeps_near(tie: Tie) -> Bool {
  tie.relation is :family | :helper and (tie.room == :must or tie.bus == :must)
}

// Whoever has no bed, or no seat, whatever the reason.
fn left_out(trip: Trip, venue: Venue) -> Problem? {
  spec seats = trip.plan(venue).seats
  claim match result {
    none => every id, _ in trip.web.travelers { seats.has(id) }
    some(:nobody_placed(it)) =>
      it == venue and seats.is_empty() and not trip.web.travelers.is_empty()
    some(:unplaced(it, ids)) => it == venue
      and not seats.is_empty()
      and not ids.is_empty()
      and ids == trip.web.travelers.keys().filter(id => not seats.has(id))
    else => false
  }

  waiting = trip.list(venue, none)
  if waiting.is_empty() { return none }
  if trip.plan(venue).seats.is_empty() { :nobody_placed(venue) } else { :unplaced(venue, waiting) }
}

// The units that no room, or no bus, is large enough for. Until there are any rooms or buses, it's
// those that are missing, and not the units that are too large.
pub fn oversized(trip: Trip, venue: Venue) -> List<Unit> {
  spec places = trip.plan(venue).places
  claim result == trip.units(venue.space()).filter(unit => {
    not places.is_empty() and every _, place in places { place.capacity < unit.members.size }
  })

  largest = trip.plan(venue).largest_capacity() else return []
  trip.units(venue.space()).filter(unit => unit.size() > largest)
}

// Why the rules keep these guests out of every room of a hotel that's large enough for them, if
// they do.
pub fn obstacle(trip: Trip, hotel: HotelId, guests: [TravelerId]) -> Breach? {
  spec rooms = trip.plan(:hotel(hotel)).places.values()
  claim (result is none)
    == (every room in rooms { room.capacity < guests.size } or any room in rooms {
      room.capacity >= guests.size and rooming.are_obeyed(trip.rules, trip.web, room, guests)
    })

  claim if result is some(breach) {
    any room in rooms {
      room.capacity >= guests.size and rooming.is_breach(trip.rules, trip.web, room, guests, breach)
    }
  }

  large_enough =
    trip.plan(:hotel(hotel)).places.values().filter(room => room.capacity >= guests.size)
  in_each = large_enough.map(room => trip.breaches(:room, room, guests))
  copy (try in_each.min_by(breaches => breaches.size)).first()
}

// The elders whom nobody looks after, beginning with those who have no relative or helper near.
fn uncared_for(trip: Trip) -> List<Problem> {
  claim every id: TravelerId {
    if lacks_care(trip, id) { result.has(:unattended(id)) or result.has(:needs_adult(id)) }
  }

  claim every problem in result { is_real(trip, problem) }

  var attended = Set<TravelerId>(), looked_after = Set<TravelerId>()
  for pair, tie in trip.web.ties {
    invariant every id in attended { is_attended(trip, id) }
    invariant every id in looked_after { is_looked_after(trip, id) }
    invariant every done, it in trip.web.ties {
      if not _rest.has(done) and keeps_near(it) {
        attended.has(done.first)
          and attended.has(done.second)
          and (looked_after.has(done.first) or not is_younger_adult(trip, done.second))
          and (looked_after.has(done.second) or not is_younger_adult(trip, done.first))
      }
    }

    if tie.relation != :companion and (tie.room == :must or tie.bus == :must) {
      attended.extend([pair.first, pair.second])
      if can_give_care(trip, pair.second) { looked_after.add(pair.first) }
      if can_give_care(trip, pair.first) { looked_after.add(pair.second) }
    }
  }

  elders =
    trip.everyone().filter(id => trip.rules.is_elder(trip.web, id) and not looked_after.has(id))
  elders.filter(id => not attended.has(id)).map(id => Problem.unattended(id))
    + elders.filter(id => attended.has(id)).map(id => Problem.needs_adult(id))
}

fn can_give_care(trip: Trip, id: TravelerId) -> Bool {
  trip.web.travelers[id].age >= adult_age and not trip.rules.is_elder(trip.web, id)
}
