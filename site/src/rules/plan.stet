// Who sleeps in which room, or who rides which bus. A trip has a plan for each hotel, and one for
// its buses.
import json { Json }
import ./web { Name, Pair, TravelerId }

pub const max_capacity = 99

pub type PlaceId = distinct Int
pub type Capacity = Int where 1 <= it <= max_capacity, "That has to be from 1 to 99."

// A room or a bus. While it's locked, only a change by hand moves anyone in or out.
pub data Place {
  name: Name,
  capacity: Capacity,
  is_step_free: Bool = false,
  is_locked: Bool = false,
}

// `seats` is keyed by traveler, so nobody can be in two places. Whoever it lacks is unplaced.
pub type Plan {
  pub readonly places: Map<PlaceId, Place> = Map(),
  pub readonly seats: Map<TravelerId, PlaceId> = Map(),
}
  // Every seat is in a place that exists, and no place holds more than it can.
  claim every _, place in @seats { @places.has(place) }
  claim every id, place in @places { @seats.values().count(it => it == id) <= place.capacity }

pub Plan is Json

pub fn Plan.new() -> Plan { Plan {} }

pub fn Plan.place_of(self, traveler: TravelerId) -> PlaceId? { @seats.get(traveler) }

pub fn Plan.are_together(self, pair: Pair) -> Bool {
  @seats.has(pair.first) and @seats.get(pair.first) == @seats.get(pair.second)
}

pub fn Plan.is_locked(self, id: PlaceId) -> Bool {
  @places.get(id) is some(place) and place.is_locked
}

pub fn Plan.is_locked_in(self, traveler: TravelerId) -> Bool {
  @seats.get(traveler) is some(id) and @is_locked(id)
}

pub fn Plan.placed(self) -> Set<TravelerId> {
  claim every traveler: TravelerId { result.has(traveler) == @seats.has(traveler) }

  Set.of(@seats.keys())
}

// Those who have a place that isn't locked.
pub fn Plan.unlocked_travelers(self) -> Set<TravelerId> {
  claim every traveler: TravelerId {
    result.has(traveler) == (@seats.get(traveler) is some(id) and not @places[id].is_locked)
  }

  Set.of(@seats.filter((_, id) => not @is_locked(id)).keys())
}

pub fn Plan.head_count(self, id: PlaceId) -> Int { @seats.values().count(it => it == id) }

pub fn Plan.total_capacity(self) -> Int { @places.values().sum(place => Int(place.capacity)) }

pub fn Plan.largest_capacity(self) -> Capacity? {
  @places.values().map(place => place.capacity).max()
}

pub fn Plan.add_place(edit self, place: Place) -> PlaceId {
  claim not (old @places).has(result) and @places.get(result) == place
  claim identical(@seats, old @seats)

  var number = @places.size
  while @places.has(PlaceId(number)) { number += 1 }
  @places[PlaceId(number)] = place
  PlaceId(number)
}

// Leaves its lock as it is. Returns false, and changes nothing, if the place would be too small for
// those who are in it.
pub fn Plan.update_place(edit self, id: PlaceId, place: Place) -> Bool {
  claim result == ((old @places).has(id) and old @head_count(id) <= place.capacity)
  claim identical(@seats, old @seats)

  if not @places.has(id) or @head_count(id) > place.capacity { return false }
  @places[id] = Place { ..place, is_locked: @places[id].is_locked }
  true
}

pub fn Plan.set_lock(edit self, id: PlaceId, is_locked: Bool) {
  claim identical(@seats, old @seats)

  if @places.has(id) { @places[id].is_locked = is_locked }
}

// Whoever was in the place becomes unplaced.
pub fn Plan.remove_place(edit self, id: PlaceId) {
  claim every traveler: TravelerId {
    before = (old @seats).get(traveler)
    @seats.get(traveler) == if before == id { none } else { before }
  }

  @seats.retain((_, place) => place != id)
  @places.retain((other, _) => other != id)
}

// Whether a place would hold the group, along with the others who are already there.
pub fn Plan.can_hold(self, group: Set<TravelerId>, id: PlaceId) -> Bool {
  place = @places.get(id) else return false
  @seats.count((traveler, at) => at == id and not group.has(traveler)) + group.size
    <= place.capacity
}

// A move is refused only if it would overfill the place. Whoever's there already is counted once.
pub proof fn holds_all_that_fit(plan: Plan, group: Set<TravelerId>, id: PlaceId) {
  require plan.places.has(id)

  spec arriving = group.keys().count(traveler => plan.seats.get(traveler) != id)
  claim plan.can_hold(group, id)
    == (plan.seats.values().count(it => it == id) + arriving <= plan.places[id].capacity)

  spec staying = group.keys().filter(traveler => plan.seats.get(traveler) == id)
  spec same = plan.seats.entry_list().filter(it => it.value == id and group.has(it.key))
  pigeonhole(staying, it => it, same.map(it => it.key))
  pigeonhole(same, it => it.key, staying)
  prove staying.size + arriving == group.size
  prove same.size == plan.seats.count((traveler, at) => at == id and group.has(traveler))
  prove plan.seats.count((traveler, at) => at == id and not group.has(traveler)) + same.size
    == plan.seats.values().count(it => it == id)
}

// Moves the whole group, or returns false and moves nobody.
pub fn Plan.seat(edit self, group: Set<TravelerId>, id: PlaceId) -> Bool {
  claim result == old @can_hold(group, id)
  claim identical(@places, old @places)
  claim every traveler: TravelerId {
    @seats.get(traveler)
      == if result and group.has(traveler) { id } else { (old @seats).get(traveler) }
  }

  if not @can_hold(group, id) { return false }
  @seats.retain((traveler, _) => not group.has(traveler))
  spec staying = @seats
  for traveler in group {
    invariant @seats.values().count(it => it == id) + _rest.size()
      <= staying.values().count(it => it == id) + group.size

    @seats[traveler] = id
  }

  true
}

pub fn Plan.unseat(edit self, group: Set<TravelerId>) {
  claim identical(@places, old @places)
  claim every traveler: TravelerId {
    @seats.get(traveler) == if group.has(traveler) { none } else { (old @seats).get(traveler) }
  }

  @seats.retain((traveler, _) => not group.has(traveler))
}

// The same places, with nobody in them.
pub fn Plan.emptied(self) -> Plan {
  claim identical(result.places, @places) and result.seats.is_empty()

  Plan { places: @places }
}

// The same places, with nobody in them and no locks.
pub fn Plan.blank_copy(self) -> Plan {
  claim is_blank_copy(self, result)

  Plan { places: Map.of(@places.keys(), id => (id, Place { ..@places[id], is_locked: false })) }
}

pub spec fn is_blank_copy(original: Plan, plan: Plan) -> Bool {
  plan.seats.is_empty()
    and plan.places.keys() == original.places.keys()
    and every id, place in original.places {
      plan.places.get(id) == Place { ..place, is_locked: false }
    }
}

// One of the lists that's printed: those of `everyone` who are in a place, or else are unplaced.
pub fn Plan.list(self, everyone: [TravelerId], place: PlaceId?) -> List<TravelerId> {
  claim result == everyone.filter(traveler => @seats.get(traveler) == place)

  everyone.filter(traveler => @place_of(traveler) == place)
}

// The list that a place would have if the group moved there.
pub fn Plan.list_with(
  self,
  everyone: [TravelerId],
  id: PlaceId,
  group: Set<TravelerId>,
) -> List<TravelerId> {
  claim result == everyone.filter(traveler => group.has(traveler) or @seats.get(traveler) == id)

  everyone.filter(traveler => group.has(traveler) or @place_of(traveler) == id)
}
