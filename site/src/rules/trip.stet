// All that an agent saves: the web of ties, the rooming rules, the hotels and the buses.
import json { Json }
import unicode
import uuid { Uuid }
import ./plan { Place, PlaceId, Plan }
import ./rooming { Breach, Rules }
import ./soundness
import ./units { Unit }
import ./venue { Hotel, HotelId, Venue, original_hotel }
import ./web { Name, Pair, Space, Tie, Traveler, TravelerId, Web }

pub type Trip {
  // Every trip numbers its travelers and places from 0, so this tells whose numbers they are. It's
  // new each time that a trip is started or opened, and nil in one that was saved without it.
  pub id: Uuid = uuid.nil,
  pub name: Name,
  pub rules: Rules = Rules {},
  pub readonly web: Web,
  pub readonly hotels: Map<HotelId, Hotel>,  // In the order that they were added.
  pub readonly buses: Plan,
}
  // There's always a hotel, and no two have one name.
  claim not @hotels.is_empty()
  // allow(slow-guard): a trip has only a few hotels.
  claim every a, one in @hotels {
    every b, other in @hotels {
      a == b or unicode.name_key(one.name) != unicode.name_key(other.name)
    }
  }
  // No bed or seat is held by someone who isn't traveling.
  claim every _, hotel in @hotels {
    every id, _ in hotel.rooms.seats { @web.travelers.has(id) }
  }
  claim every id, _ in @buses.seats { @web.travelers.has(id) }
  // Each part changes only in the methods that are named here, which say how.
  claim every method except [add_traveler, update_traveler, remove_traveler] {
    identical(@web.travelers, old @web.travelers)
  }
  claim every method except [tie, untie, loosen, remove_traveler] {
    identical(@web.ties, old @web.ties)
  }
  claim every method except [add_hotel, rename_hotel, remove_hotel] {
    @hotels.keys() == old @hotels.keys()
      and every id, before in old @hotels { @hotels.get(id)?.name == before.name }
  }
  claim every method except [add_place, update_place, set_lock, remove_place, remove_hotel] {
    identical(@buses.places, old @buses.places) and every id, before in old @hotels {
      @hotels.get(id) is some(hotel) and identical(hotel.rooms.places, before.rooms.places)
    }
  }
  claim every method except [move, adopt, remove_traveler, remove_place, remove_hotel] {
    identical(@buses.seats, old @buses.seats) and every id, before in old @hotels {
      @hotels.get(id) is some(hotel) and identical(hotel.rooms.seats, before.rooms.seats)
    }
  }

pub Trip is Json {
  is_saved = true
  version = 2
  fn upgrade(take old: TripV1) -> Trip {
    claim never panics

    hotels = one_hotel(old.rooms)
    Trip { id: old.id, name: old.name, rules: old.rules, web: old.web, hotels, buses: old.buses }
  }
}

// A trip as it was saved while it could have only one hotel.
type TripV1 {
  id: Uuid = uuid.nil,
  name: Name,
  rules: Rules = Rules {},
  web: Web,
  rooms: Plan,
  buses: Plan,
}
  claim every id, _ in @rooms.seats { @web.travelers.has(id) }
  claim every id, _ in @buses.seats { @web.travelers.has(id) }

pub TripV1 is Json

fn one_hotel(rooms: Plan) -> Map<HotelId, Hotel> {
  Map.of([original_hotel], id => (id, Hotel { name: "Hotel", rooms }))
}

pub fn Trip.new(name: Name, rules: Rules = Rules {}) -> Trip {
  Trip { name, rules, web: Web(), hotels: one_hotel(Plan()), buses: Plan() }
}

// Each hotel in order, and then the buses.
pub fn Trip.venues(self) -> List<Venue> {
  claim every venue: Venue { result.has(venue) == @has(venue) }
  claim result.all_distinct(venue => venue)
  claim every at, id in @hotels.keys() { result.get(at) == :hotel(id) }

  @hotels.keys().map(id => Venue.hotel(id)) + [Venue.bus]
}

pub fn Trip.has(self, venue: Venue) -> Bool {
  if venue is :hotel(id) { @hotels.has(id) } else { true }
}

const no_rooms = Plan()

// A view can be drawn once more with a hotel that has just been removed, which then has no rooms.
pub fn Trip.plan(self, venue: Venue) -> read Plan {
  // Most claims name a plan through here, so they wouldn't notice if two were swapped.
  claim match venue {
    :hotel(id) if @hotels.has(id) => identical(result, @hotels[id].rooms)
    :hotel(_) => result.places.is_empty() and result.seats.is_empty()
    :bus => identical(result, @buses)
  }

  :hotel(id) = venue else return @buses
  if @hotels.has(id) { @hotels[id].rooms } else { no_rooms }
}

// Unlike `plan`, this needs the hotel to be there. It isn't a method, since Trip's claims about
// every method would have to let it off. They still hold each method that calls it.
fn plan_to_edit(trip: Trip, venue: Venue) -> edit Plan {
  if venue is :hotel(id) { trip.hotels[id].rooms } else { trip.buses }
}

// The hotel just before this one. The first has none, and nor have the buses.
pub fn Trip.hotel_before(self, venue: Venue) -> HotelId? {
  claim match result {
    some(id) => any at in 1..@hotels.size {
      venue == :hotel(@hotels.keys()[at]) and id == @hotels.keys()[at - 1]
    }
    none => every at in 1..@hotels.size { venue != :hotel(@hotels.keys()[at]) }
  }

  ids = @hotels.keys()
  at = try ids.find_where(id => venue == :hotel(id))
  if at == 0 { none } else { ids[at - 1] }
}

// The plan whose roommates a suggestion for this venue tries to keep together.
pub fn Trip.plan_before(self, venue: Venue) -> read Plan {
  claim match @hotel_before(venue) {
    some(id) => identical(result, @hotels[id].rooms)
    none => result.seats.is_empty()
  }

  if @hotel_before(venue) is some(id) { @plan(:hotel(id)) } else { no_rooms }
}

pub fn Trip.everyone(self) -> List<TravelerId> { @web.travelers.keys() }

// Those who are in a room or on a bus, or who have none if `place` is none.
pub fn Trip.list(self, venue: Venue, place: PlaceId?) -> List<TravelerId> {
  @plan(venue).list(@everyone(), place)
}

pub fn Trip.is_firm(self, tie: Tie, space: Space) -> Bool {
  // Every "must" binds, and nothing else does. Sharing a bus never forces two people into one room.
  claim result == match space {
    :room => tie.room == :must
    :bus => tie.bus == :must or (tie.room == :must and @rules.roommates_ride_together)
  }

  tie.need(space) == :must
    or (space == :bus and tie.room == :must and @rules.roommates_ride_together)
}

pub fn Trip.firm_pairs(self, space: Space) -> List<Pair> {
  claim every pair, tie in @web.ties { result.has(pair) == @is_firm(tie, space) }
  claim every pair in result { @web.ties.has(pair) }

  @web.ties.filter((_, tie) => @is_firm(tie, space)).keys()
}

pub fn Trip.units(self, space: Space) -> List<Unit> {
  claim every id, _ in @web.travelers { result.count(unit => unit.members.has(id)) == 1 }
  claim every unit in result { @is_unit(space, unit) }

  units.merge(@everyone(), @firm_pairs(space))
}

// Its members are all traveling, its chain is all firm ties, and no firm tie leads out of it.
pub spec fn Trip.is_unit(self, space: Space, unit: Unit) -> Bool {
  units.is_whole(unit, @firm_pairs(space))
    and unit.chain.all(link => @firm_pairs(space).has(link.pair))
    and unit.members.all(id => @web.travelers.has(id))
}

// A bus has no rules but its size.
pub fn Trip.breaches(self, space: Space, place: Place, guests: [TravelerId]) -> List<Breach> {
  if space == :room { @rules.breaches(@web, place, guests) } else { [] }
}

// Whether these guests could have a place if nobody else were in it.
pub fn Trip.suits(self, space: Space, place: Place, guests: [TravelerId]) -> Bool {
  guests.size <= place.capacity and @breaches(space, place, guests).is_empty()
}

// The rules and all the other ties are as they were before.
spec fn Trip.differs_only_in_tie(self, before: Trip, pair: Pair) -> Bool {
  @rules == before.rules and every other: Pair {
    other == pair or @web.ties.get(other) == before.web.ties.get(other)
  }
}

// The trip is as it was before, but for its plans.
pub spec fn Trip.differs_only_in_plans(self, before: Trip) -> Bool {
  @id == before.id
    and @name == before.name
    and @rules == before.rules
    and identical(@web, before.web)
    and @hotels.keys() == before.hotels.keys()
    and every id, hotel in before.hotels { @hotels.get(id)?.name == hotel.name }
}

// What's done in one hotel changes no other, nor the buses, and what's done to those changes none.
pub spec fn Trip.differs_only_in_plan(self, before: Trip, venue: Venue) -> Bool {
  @differs_only_in_plans(before) and every other: Venue {
    other == venue or identical(@plan(other), before.plan(other))
  }
}

spec fn Trip.differs_only_in_place(self, before: Trip, venue: Venue, id: PlaceId) -> Bool {
  @differs_only_in_plan(before, venue) and every other: PlaceId {
    other == id or @plan(venue).places.get(other) == before.plan(venue).places.get(other)
  }
}

pub fn Trip.add_traveler(edit self, traveler: Traveler) -> TravelerId {
  claim not (old @web.travelers).has(result) and @web.travelers.get(result) == traveler
  claim every id: TravelerId {
    id == result or @web.travelers.get(id) == (old @web.travelers).get(id)
  }

  claim @rules == old @rules

  @web.add(traveler)
}

pub fn Trip.update_traveler(edit self, id: TravelerId, traveler: Traveler) {
  claim every other: TravelerId {
    before = (old @web.travelers).get(other)
    @web.travelers.get(other) == if other == id and before is not none { traveler } else { before }
  }

  claim @rules == old @rules

  @web.update(id, traveler)
}

pub fn Trip.remove_traveler(edit self, id: TravelerId) {
  claim not @web.travelers.has(id) and @rules == old @rules

  // The others keep their details, their beds, their seats and the ties among them.
  claim every other: TravelerId {
    if other != id {
      @web.travelers.get(other) == (old @web.travelers).get(other) and every venue: Venue {
        @plan(venue).seats.get(other) == (old self).plan(venue).seats.get(other)
      }
    }
  }

  claim every pair: Pair {
    is_theirs = pair.first == id or pair.second == id
    @web.ties.get(pair) == if is_theirs { none } else { (old @web.ties).get(pair) }
  }

  hotels = @hotels.keys()
  for done, hotel in hotels {
    invariant @hotels.keys() == hotels
    invariant every other, before in old @hotels {
      after = @hotels[other]
      after.name == before.name
        and identical(after.rooms.places, before.rooms.places)
        and every guest: TravelerId {
          is_out = guest == id and hotels[..done].has(other)
          after.rooms.seats.get(guest) == if is_out { none } else { before.rooms.seats.get(guest) }
        }
    }

    @hotels[hotel].rooms.unseat(Set.of([id]))
  }

  @buses.unseat(Set.of([id]))
  @web.remove(id)
}

pub fn Trip.tie(edit self, pair: Pair, tie: Tie) {
  claim if @web.travelers.has(pair.first) and @web.travelers.has(pair.second) {
    @web.ties.get(pair) == tie
  }

  claim @differs_only_in_tie(old self, pair)

  @web.tie(pair, tie)
}

pub fn Trip.untie(edit self, pair: Pair) {
  claim not @web.ties.has(pair) and @differs_only_in_tie(old self, pair)

  @web.untie(pair)
}

// Turns whatever makes a tie firm in this space into a wish.
pub fn Trip.loosen(edit self, pair: Pair, space: Space) {
  claim if @web.ties.get(pair) is some(tie) { not @is_firm(tie, space) }
  claim @differs_only_in_tie(old self, pair)

  // The tie is still there, as a wish, and it gives up a room only if that's what made it firm.
  claim @web.ties.get(pair) == match (old @web.ties).get(pair) {
    some(tie) if @is_firm(tie, space) => match space {
      :room => Tie { ..tie, room: :wish }
      :bus if tie.room == :must and @rules.roommates_ride_together => Tie {
        ..tie,
        room: :wish,
        bus: :wish,
      }
      :bus => Tie { ..tie, bus: :wish }
    }
    else => (old @web.ties).get(pair)
  }

  tie = @web.ties.get(pair) else return
  if not @is_firm(tie, space) { return }  // Another tab may have just changed it.
  var loose = tie.with_need(space, :wish)
  if @is_firm(loose, space) { loose.room = :wish }
  @web.tie(pair, loose)
}

// Whether a hotel other than this one has the name, ignoring capitals.
fn Trip.is_taken(self, name: Name, id: HotelId) -> Bool {
  @hotels.any((other, it) => other != id and unicode.name_key(it.name) == unicode.name_key(name))
}

// It comes last, with empty, unlocked copies of `rooms`. Returns false if its id or name is taken.
pub fn Trip.add_hotel(edit self, id: HotelId, name: Name, rooms: Plan = Plan()) -> Bool {
  claim result == every other, hotel in old @hotels {
    other != id and unicode.name_key(hotel.name) != unicode.name_key(name)
  }

  claim if result {
    @hotels.keys() == old @hotels.keys() + [id]
      and @hotels[id].name == name
      and plan.is_blank_copy(rooms, @hotels[id].rooms)
      and @differs_only_in_hotel(old self, id)
  } else {
    identical(self, old self)
  }

  if @hotels.has(id) or @is_taken(name, id) { return false }
  @hotels[id] = Hotel { name, rooms: rooms.blank_copy() }
  true
}

// Returns false if the hotel is gone, or another has that name.
pub fn Trip.rename_hotel(edit self, id: HotelId, name: Name) -> Bool {
  claim result
    == ((old @hotels).has(id) and every other, hotel in old @hotels {
      other == id or unicode.name_key(hotel.name) != unicode.name_key(name)
    })

  claim if result { @hotels.get(id)?.name == name } else { identical(self, old self) }
  claim @hotels.keys() == old @hotels.keys() and @differs_only_in_hotel(old self, id)

  if not @hotels.has(id) or @is_taken(name, id) { return false }
  @hotels[id].name = name
  true
}

// Returns false if the hotel is gone already, or is the only one.
pub fn Trip.remove_hotel(edit self, id: HotelId) -> Bool {
  claim result == ((old @hotels).has(id) and old @hotels.size > 1)
  claim if result {
    @hotels.keys() == (old @hotels).keys().filter(other => other != id)
      and @differs_only_in_hotel(old self, id)
  } else {
    identical(self, old self)
  }

  if not @hotels.has(id) or @hotels.size == 1 { return false }
  @hotels.retain((other, _) => other != id)
  true
}

spec fn Trip.differs_only_in_hotel(self, before: Trip, id: HotelId) -> Bool {
  @rules == before.rules
    and identical(@buses, before.buses)
    and every other, hotel in before.hotels {
      other == id or (@hotels.has(other) and identical(@hotels[other], hotel))
    }
}

pub fn Trip.add_place(edit self, venue: Venue, place: Place) -> PlaceId {
  require @has(venue)
  claim not (old self).plan(venue).places.has(result) and @plan(venue).places.get(result) == place
  claim @differs_only_in_place(old self, venue, result)

  plan_to_edit(edit self, venue).add_place(place)
}

// Leaves its lock as it is. Returns false if the place would be too small for those who are in it.
pub fn Trip.update_place(edit self, venue: Venue, id: PlaceId, place: Place) -> Bool {
  spec before = (old self).plan(venue)
  claim result
    == (before.places.has(id) and before.seats.values().count(it => it == id) <= place.capacity)
  claim @plan(venue).places.get(id)
    == if result {
      Place { ..place, is_locked: before.places[id].is_locked }
    } else {
      before.places.get(id)
    }

  claim @differs_only_in_place(old self, venue, id)

  if not @has(venue) { return false }
  plan_to_edit(edit self, venue).update_place(id, place)
}

// Does nothing if the place is gone, as it may be in another tab.
pub fn Trip.set_lock(edit self, venue: Venue, id: PlaceId, is_locked: Bool) {
  claim @plan(venue).places.get(id) == match (old self).plan(venue).places.get(id) {
    some(place) => Place { ..place, is_locked }
    none => none
  }

  claim @differs_only_in_place(old self, venue, id)

  if not @has(venue) { return }
  plan_to_edit(edit self, venue).set_lock(id, is_locked)
}

pub fn Trip.remove_place(edit self, venue: Venue, id: PlaceId) {
  claim not @plan(venue).places.has(id) and @differs_only_in_place(old self, venue, id)
  claim every traveler: TravelerId {
    before = (old self).plan(venue).seats.get(traveler)
    @plan(venue).seats.get(traveler) == if before == id { none } else { before }
  }

  if not @has(venue) { return }
  plan_to_edit(edit self, venue).remove_place(id)
}

// Moves a group by hand, to a place or to none. That may break a tie or a rooming rule, which is
// the agent's choice, but it returns false if there aren't enough beds or seats.
pub fn Trip.move(edit self, venue: Venue, group: Set<TravelerId>, place: PlaceId?) -> Bool {
  claim @differs_only_in_plan(old self, venue)
  claim result
    == (@has(venue)
      and every id in group { @web.travelers.has(id) }
      and if place is some(id) { old @plan(venue).can_hold(group, id) })
  claim every id: TravelerId {
    @plan(venue).seats.get(id)
      == if result and group.has(id) { place } else { (old self).plan(venue).seats.get(id) }
  }

  if not @has(venue) or not group.all(id => @web.travelers.has(id)) { return false }
  edit chosen = plan_to_edit(edit self, venue)
  if place is some(id) { return chosen.seat(group, id) }
  chosen.unseat(group)
  true
}

// The only way to replace a whole plan, so no caller can save one that breaks a tie, a rule or a
// lock.
pub fn Trip.adopt(edit self, venue: Venue, take arranged: Plan) {
  proved require @has(venue) and soundness.is_sound(self, venue, arranged)
  claim identical(@plan(venue), old arranged) and @differs_only_in_plan(old self, venue)

  plan_to_edit(edit self, venue) = arranged
}
