// The changes that the agent can make to the trip. Each is one step of its history.
import uuid { Uuid }
import widgets/toasts
import ./board/sight
import ./board/spacing
import ./focus
import ./rules/locks
import ./rules/numbering
import ./rules/plan { Place, PlaceId, Plan }
import ./rules/rooming { Rules }
import ./rules/roster
import ./rules/trip { Trip }
import ./rules/venue { HotelId, Scope, Venue }
import ./rules/web { Name, Need, Pair, Relation, Space, Spot, Tie, Traveler, TravelerId }
import ./store
import ./words

pub fn loosen(pair: Pair, space: Space) { store.change(trip => trip.loosen(pair, space)) }

pub fn unplace_everyone(scope: Scope) {
  store.change(trip => locks.unplace_everyone(edit trip, scope))
}

// Moves travelers by hand, to a place or to none.
pub fn move(venue: Venue, group: Set<TravelerId>, target: PlaceId?) {
  if store.change(trip => trip.move(venue, group, target)) { return }
  name = words.destination(store.trip, venue, target)
  toasts.show(
    "{name} hasn't enough free {venue.space().slot}s, so nobody was moved.",
    kind: :warning,
  )
}

// Slides travelers across the web.
pub fn shift(group: Set<TravelerId>, x: F64, y: F64) {
  store.change(trip => {
    for id in group {
      traveler = copy (trip.web.travelers.get(id) else continue)
      spot = Spot.near(F64(traveler.spot.x) + x, F64(traveler.spot.y) + y)
      trip.update_traveler(id, Traveler { ..traveler, spot })
    }
  })
}

// Sets what a pair needs of one space, and ties them if they weren't tied.
pub fn set_need(pair: Pair, space: Space, need: Need) {
  store.change(trip => trip.tie(pair, (trip.web.ties.get(pair) else Tie {}).with_need(space, need)))
}

pub fn relate(pair: Pair, relation: Relation) {
  store.change(trip => {
    if copy trip.web.ties.get(pair) is some(tie) { trip.tie(pair, Tie { ..tie, relation }) }
  })
}

pub fn untie(pair: Pair) { store.change(trip => trip.untie(pair)) }

// One who's added by hand may be anyone's namesake.
pub fn add_traveler(newcomer: Traveler, spot: Spot?) {
  show_added(store.change(trip => book(edit trip, [newcomer], spot)), spot)
}

// Skips those who are on the trip by now, even if another tab has only just added them.
pub fn add_list(listed: [Traveler]) {
  ids = store.change(trip => {
    newcomers = roster.sift(listed, trip.web).newcomers
    book(edit trip, newcomers, none)
  })

  show_added(ids, none)
}

// They're drawn at `spot` if there's one, and else wherever there's room.
fn book(edit trip: Trip, newcomers: [Traveler], spot: Spot?) -> List<TravelerId> {
  free = spacing.free_spots(trip.web, newcomers.size)
  List.filled_by(newcomers.size, at => trip.add_traveler(Traveler {
    ..newcomers[at],
    spot: spot else free[at],
  }))
}

fn show_added(ids: [TravelerId], spot: Spot?) {
  if spot is none { sight.show_all() }
  if ids.size == 1 { focus.select_all(ids) } else { focus.select(:nothing) }
}

// What came of saving an Edit dialog.
pub type Outcome = saved | refused | trip_was_replaced

// This tab may not have heard yet that another has replaced the trip, in which the same ids are
// other people's. So an Edit dialog says which trip it's about.
fn change_in(trip_id: Uuid, try_change: pure fn(edit Trip) -> Bool) -> Outcome {
  store.change(trip => {
    if trip.id != trip_id { return Outcome.trip_was_replaced }
    if try_change(edit trip) { :saved } else { :refused }
  })
}

// Changes a traveler's details, but not where they're drawn. It's refused if they've left.
pub fn update_traveler(trip_id: Uuid, id: TravelerId, details: Traveler) -> Outcome {
  change_in(trip_id, trip => {
    spot = copy (trip.web.travelers.get(id)?.spot else return false)
    trip.update_traveler(id, Traveler { ..details, spot })
    true
  })
}

pub fn remove_travelers(take ids: List<TravelerId>) {
  toasts.show("Removed {words.names(store.trip, ids)}. Undo brings them back.")
  store.change(trip => {
    for id in ids { trip.remove_traveler(id) }
  })

  focus.select(:nothing)
}

// Returns false if another hotel has that name, or the one whose rooms it was to copy is gone.
pub fn add_hotel(name: Name, copied: HotelId?) -> Bool {
  // The id is random, so that no other tab can take it for that of a hotel that was removed.
  id = HotelId(1 + Random.below(1_000_000_000_000))
  is_added = store.change(trip => {
    rooms = if copied is some(from) {
      copy (trip.hotels.get(from)?.rooms else return false)
    } else {
      Plan()
    }

    trip.add_hotel(id, name, rooms: rooms)
  })

  if is_added { focus.show_hotel(id) }
  is_added
}

// It's refused if another hotel has that name.
pub fn rename_hotel(trip_id: Uuid, id: HotelId, name: Name) -> Outcome {
  change_in(trip_id, trip => trip.rename_hotel(id, name))
}

pub fn remove_hotel(id: HotelId) {
  name = words.hotel(store.trip, id)
  if store.change(trip => trip.remove_hotel(id)) {
    toasts.show("Removed {name}. Undo brings it back.")
  }
}

pub fn add_places(venue: Venue, first: Place, count: Size) {
  store.change(trip => {
    if not trip.has(venue) { return }  // Another tab may have just removed the hotel.
    for name in numbering.free_names(trip.plan(venue), first.name, count) {
      _ = trip.add_place(venue, Place { ..first, name })
    }
  })

  sight.show_all()
}

// It's refused if the place would be too small for those who are in it.
pub fn update_place(trip_id: Uuid, venue: Venue, id: PlaceId, place: Place) -> Outcome {
  change_in(trip_id, trip => trip.update_place(venue, id, place))
}

pub fn set_lock(venue: Venue, id: PlaceId, is_locked: Bool) {
  store.change(trip => trip.set_lock(venue, id, is_locked))
}

pub fn remove_place(venue: Venue, id: PlaceId) {
  toasts.show("Removed {words.place(store.trip, venue, id)}. Undo brings it back.")
  store.change(trip => trip.remove_place(venue, id))
  focus.select(:nothing)
}

pub fn set_rules(rules: Rules) { store.change(trip => trip.rules = rules) }

pub fn rename_trip(name: Name) { store.change(trip => trip.name = name) }

pub fn replace_trip(take next: Trip) {
  next.id = uuid.v4(Random.bytes(16))
  store.change(trip => trip = copy next)
  focus.select(:nothing)
  focus.show(:ties)
  sight.show_all()
}

// The agent is probably in the other tab, so this stays until it's dismissed.
pub fn say_trip_was_replaced(outcome: Str) {
  toasts.show("Another tab replaced the trip, so {outcome}.", kind: :warning, duration: 0s)
}

pub fn say_trip_was_changed(outcome: Str) {
  toasts.show(
    "Another tab changed the trip meanwhile, so {outcome}. Please try again.",
    kind: :warning,
    duration: 0s,
  )
}

pub action tidy() {
  skip if running

  await store.change_slowly(trip => {
    for id, spot in spacing.tidied(trip.web) {
      trip.update_traveler(id, Traveler { ..trip.web.travelers[id], spot })
    }
  }) else return say_trip_was_changed("the web wasn't tidied")

  sight.show_all()
}
