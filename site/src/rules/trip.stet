// All that an agent saves: the web of ties, the rooming rules, and a plan each for rooms and buses.
import json { Json }
import uuid { Uuid }
import ./admit
import ./plan { Place, PlaceId, Plan }
import ./rooming { Breach, Rules }
import ./units { Unit }
import ./web { Name, Pair, Space, Tie, Traveler, TravelerId, Web }

pub type Trip {
  // Every trip numbers its travelers and places from 0, so this tells whose numbers they are. It's
  // new each time that a trip is started or opened, and nil in one that was saved without it.
  pub id: Uuid = uuid.nil,
  pub name: Name,
  pub rules: Rules = Rules {},
  pub readonly web: Web,
  pub readonly rooms: Plan,
  pub readonly buses: Plan,
}
  // No bed or seat is held by someone who isn't traveling.
  claim every id, _ in @rooms.seats { @web.travelers.has(id) }
  claim every id, _ in @buses.seats { @web.travelers.has(id) }
  // Each part changes only in the methods that are named here, which say how.
  claim every method except [add_traveler, update_traveler, remove_traveler] {
    identical(@web.travelers, old @web.travelers)
  }
  claim every method except [tie, untie, loosen, remove_traveler] {
    identical(@web.ties, old @web.ties)
  }
  claim every method except [add_place, update_place, remove_place] {
    identical(@rooms.places, old @rooms.places) and identical(@buses.places, old @buses.places)
  }
  claim every method except [move, adopt, remove_traveler, remove_place] {
    identical(@rooms.seats, old @rooms.seats) and identical(@buses.seats, old @buses.seats)
  }

pub Trip is Json { is_saved = true }

pub fn Trip.new(name: Name, rules: Rules = Rules {}) -> Trip {
  Trip { name, rules, web: Web(), rooms: Plan(), buses: Plan() }
}

pub fn Trip.plan(self, space: Space) -> read Plan {
  // Most claims name a plan through here, so they wouldn't notice if the two were swapped.
  claim identical(result, match space {
    :room => @rooms
    :bus => @buses
  })

  if space == :room { @rooms } else { @buses }
}

pub fn Trip.everyone(self) -> List<TravelerId> { @web.travelers.keys() }

// Those who are in a room or on a bus, or who have none if `place` is none.
pub fn Trip.list(self, space: Space, place: PlaceId?) -> List<TravelerId> {
  @plan(space).list(@everyone(), place)
}

pub fn Trip.is_firm(self, tie: Tie, space: Space) -> Bool {
  // Every "must" binds, and nothing else does. Sharing a bus never forces two people into one room.
  claim result == match space {
    :room => tie.room == :must
    :bus => tie.bus == :must or (tie.room == :must and @rules.roommates_ride_together)
  }

  tie.need(space) == :must
    or (space == :bus and tie.room == :must and @rules.roommates_ride_together)
}

pub fn Trip.firm_pairs(self, space: Space) -> List<Pair> {
  claim every pair, tie in @web.ties { result.has(pair) == @is_firm(tie, space) }
  claim every pair in result { @web.ties.has(pair) }

  @web.ties.filter((_, tie) => @is_firm(tie, space)).keys()
}

pub fn Trip.units(self, space: Space) -> List<Unit> {
  claim every id, _ in @web.travelers { result.count(unit => unit.members.has(id)) == 1 }
  claim every unit in result { @is_unit(space, unit) }

  units.merge(@everyone(), @firm_pairs(space))
}

// Its members are all traveling, its chain is all firm ties, and no firm tie leads out of it.
pub spec fn Trip.is_unit(self, space: Space, unit: Unit) -> Bool {
  units.is_whole(unit, @firm_pairs(space))
    and unit.chain.all(link => @firm_pairs(space).has(link.pair))
    and unit.members.all(id => @web.travelers.has(id))
}

// A bus has no rules but its size.
pub fn Trip.breaches(self, space: Space, place: Place, guests: [TravelerId]) -> List<Breach> {
  if space == :room { @rules.breaches(@web, place, guests) } else { [] }
}

// Whether these guests could have a place if nobody else were in it.
pub fn Trip.suits(self, space: Space, place: Place, guests: [TravelerId]) -> Bool {
  guests.size <= place.capacity and @breaches(space, place, guests).is_empty()
}

// The rules and all the other ties are as they were before.
spec fn Trip.differs_only_in_tie(self, before: Trip, pair: Pair) -> Bool {
  @rules == before.rules and every other: Pair {
    other == pair or @web.ties.get(other) == before.web.ties.get(other)
  }
}

// The trip is as it was before, but for one of its two plans.
pub spec fn Trip.differs_only_in_plan(self, before: Trip, space: Space) -> Bool {
  @id == before.id
    and @name == before.name
    and @rules == before.rules
    and identical(@web, before.web)
    and if space == :room {
      identical(@buses, before.buses)
    } else {
      identical(@rooms, before.rooms)
    }
}

spec fn Trip.differs_only_in_place(self, before: Trip, space: Space, id: PlaceId) -> Bool {
  @differs_only_in_plan(before, space) and every other: PlaceId {
    other == id or @plan(space).places.get(other) == before.plan(space).places.get(other)
  }
}

pub fn Trip.add_traveler(edit self, traveler: Traveler) -> TravelerId {
  claim not (old @web.travelers).has(result) and @web.travelers.get(result) == traveler
  claim every id: TravelerId {
    id == result or @web.travelers.get(id) == (old @web.travelers).get(id)
  }

  claim @rules == old @rules

  @web.add(traveler)
}

pub fn Trip.update_traveler(edit self, id: TravelerId, traveler: Traveler) {
  claim every other: TravelerId {
    before = (old @web.travelers).get(other)
    @web.travelers.get(other) == if other == id and before is not none { traveler } else { before }
  }

  claim @rules == old @rules

  @web.update(id, traveler)
}

pub fn Trip.remove_traveler(edit self, id: TravelerId) {
  claim not @web.travelers.has(id) and @rules == old @rules

  // The others keep their details, their beds, their seats and the ties among them.
  claim every other: TravelerId {
    if other != id {
      @web.travelers.get(other) == (old @web.travelers).get(other)
        and @rooms.seats.get(other) == (old @rooms.seats).get(other)
        and @buses.seats.get(other) == (old @buses.seats).get(other)
    }
  }

  claim every pair: Pair {
    is_theirs = pair.first == id or pair.second == id
    @web.ties.get(pair) == if is_theirs { none } else { (old @web.ties).get(pair) }
  }

  @rooms.unseat(Set.of([id]))
  @buses.unseat(Set.of([id]))
  @web.remove(id)
}

pub fn Trip.tie(edit self, pair: Pair, tie: Tie) {
  claim if @web.travelers.has(pair.first) and @web.travelers.has(pair.second) {
    @web.ties.get(pair) == tie
  }

  claim @differs_only_in_tie(old self, pair)

  @web.tie(pair, tie)
}

pub fn Trip.untie(edit self, pair: Pair) {
  claim not @web.ties.has(pair) and @differs_only_in_tie(old self, pair)

  @web.untie(pair)
}

// Turns whatever makes a tie firm in this space into a wish.
pub fn Trip.loosen(edit self, pair: Pair, space: Space) {
  claim if @web.ties.get(pair) is some(tie) { not @is_firm(tie, space) }
  claim @differs_only_in_tie(old self, pair)

  // The tie is still there, as a wish, and it gives up a room only if that's what made it firm.
  claim @web.ties.get(pair) == match (old @web.ties).get(pair) {
    some(tie) if @is_firm(tie, space) => match space {
      :room => Tie { ..tie, room: :wish }
      :bus if tie.room == :must and @rules.roommates_ride_together => Tie {
        ..tie,
        room: :wish,
        bus: :wish,
      }
      :bus => Tie { ..tie, bus: :wish }
    }
    else => (old @web.ties).get(pair)
  }

  tie = @web.ties.get(pair) else return
  if not @is_firm(tie, space) { return }  // Another tab may have just changed it.
  var loose = tie.with_need(space, :wish)
  if @is_firm(loose, space) { loose.room = :wish }
  @web.tie(pair, loose)
}

pub fn Trip.add_place(edit self, space: Space, place: Place) -> PlaceId {
  claim not (old self).plan(space).places.has(result) and @plan(space).places.get(result) == place
  claim @differs_only_in_place(old self, space, result)

  if space == :room { @rooms.add_place(place) } else { @buses.add_place(place) }
}

// Returns false if the place would be too small for those who are in it.
pub fn Trip.update_place(edit self, space: Space, id: PlaceId, place: Place) -> Bool {
  spec before = (old self).plan(space)
  claim result
    == (before.places.has(id) and before.seats.values().count(it => it == id) <= place.capacity)
  claim @plan(space).places.get(id) == if result { place } else { before.places.get(id) }
  claim @differs_only_in_place(old self, space, id)

  if space == :room { @rooms.update_place(id, place) } else { @buses.update_place(id, place) }
}

pub fn Trip.remove_place(edit self, space: Space, id: PlaceId) {
  claim not @plan(space).places.has(id) and @differs_only_in_place(old self, space, id)
  claim every traveler: TravelerId {
    before = (old self).plan(space).seats.get(traveler)
    @plan(space).seats.get(traveler) == if before == id { none } else { before }
  }

  if space == :room { @rooms.remove_place(id) } else { @buses.remove_place(id) }
}

// Moves a group by hand, to a place or to none. That may break a tie or a rooming rule, which is
// the agent's choice, but it returns false if there aren't enough beds or seats.
pub fn Trip.move(edit self, space: Space, group: Set<TravelerId>, place: PlaceId?) -> Bool {
  claim @differs_only_in_plan(old self, space)
  claim result
    == (every id in group { @web.travelers.has(id) }
      and if place is some(id) { old @plan(space).can_hold(group, id) })
  claim every id: TravelerId {
    @plan(space).seats.get(id)
      == if result and group.has(id) { place } else { (old self).plan(space).seats.get(id) }
  }

  if not group.all(id => @web.travelers.has(id)) { return false }
  edit chosen = if space == :room { @rooms } else { @buses }
  if place is some(id) { return chosen.seat(group, id) }
  chosen.unseat(group)
  true
}

// The only way to replace a whole plan, so no caller can save one that breaks a tie or a rule.
pub fn Trip.adopt(edit self, space: Space, take arranged: Plan) {
  proved require admit.is_sound(self, space, arranged)
  claim identical(@plan(space), old arranged) and @differs_only_in_plan(old self, space)

  if space == :room { @rooms = arranged } else { @buses = arranged }
}
