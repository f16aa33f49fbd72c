// How the page puts things into words.
import ./rules/arranging { Loss }
import ./rules/listing { Barrier, Unmet }
import ./rules/locks
import ./rules/plan { Place, PlaceId }
import ./rules/rooming { Breach }
import ./rules/standing { Cut, Outcome }
import ./rules/trip { Trip }
import ./rules/venue { HotelId, Venue }
import ./rules/web { Need, Pair, Relation, Sex, Space, Traveler, TravelerId }

// A view can be drawn once more with the id of someone who has just left.
pub fn name(trip: Trip, id: TravelerId) -> Text { trip.web.travelers.get(id)?.name else "" }

pub fn both(trip: Trip, pair: Pair) -> Text {
  "{name(trip, pair.first)} and {name(trip, pair.second)}"
}

pub fn need(need: Need, space: Space) -> Text {
  match need {
    :must => "must share a {space.name}"
    :wish => "would like to share a {space.name}"
    :free => "needn't share a {space.name}"
  }
}

// A name that's cut short to fit on the board.
pub fn shortened(name: Str, letters: Size) -> Text {
  if name.char_count() <= letters { name } else { "{name.first_chars(letters - 1).trim()}…" }
}

// Rooms and buses are told apart by the number at the end, so their names lose their middle.
pub fn shortened_place(name: Str, letters: Size) -> Text {
  if name.char_count() <= letters {
    name
  } else {
    shortened(name, letters - 4) + name.last_bytes(4)
  }
}

// A few names, as in "Sri, Ayu and 3 others".
pub fn names(trip: Trip, ids: [TravelerId]) -> Text {
  var parts = ids.map(id => name(trip, id))
  if parts.size > 5 {
    parts.truncate(4)
    parts.push("{ids.size - 4} others")
  }

  all_of(parts)
}

// As in "Sri, Ayu and Maya", however many there are.
pub fn all_of(take parts: List<Text>) -> Text {
  last = parts.pop() else return "nobody"
  if parts.is_empty() { last } else { "{parts.join(", ")} and {last}" }
}

pub fn slots(count: Int, space: Space) -> Text { count.with_noun(space.slot, "{space.slot}s") }

// Who would lose a bed in which hotel, who would lose a seat, and why.
pub fn losses(trip: Trip, all: [Loss]) -> Text {
  var text = ""
  for venue in trip.venues() {
    ids = all.filter(loss => loss.venue == venue).map(loss => loss.id)
    if ids.is_empty() { continue }
    what = if ids.size == 1 { "{venue.space().slot}" } else { "{venue.space().slot}s" }
    text.add("{ids.size} would lose their {what}{in_hotel(trip, venue)}: {names(trip, ids)}. ")
  }

  "{text}Their places break a firm tie or a rule."
}

// Why a plan gets no suggestion, if its locks are in the way.
pub fn why_not_arranged(trip: Trip, venue: Venue) -> Text? {
  reasons = [parted_tie(trip, venue), locked_breach(trip, venue)].filter_map(reason => reason)
  if reasons.is_empty() { return none }
  "The {venue.space().plural}{in_hotel(trip, venue)} were left as they are. {reasons.join(" ")}"
}

fn parted_tie(trip: Trip, venue: Venue) -> Text? {
  parted = locks.parted_ties(trip, venue)
  pair = try parted.first()
  inside = if trip.plan(venue).is_locked_in(pair.first) { pair.first } else { pair.second }
  others = if parted.size > 1 { " Locks part {parted.size} firm ties there in all." } else { "" }
  "{both(trip, pair)} {need(:must, venue.space())}, but only {name(trip, inside)} is in {whereabouts(trip, venue, inside)}, which is locked. "
    + "Put them together, loosen their tie, or unlock it.{others}"
}

fn locked_breach(trip: Trip, venue: Venue) -> Text? {
  rooms = locks.breached_rooms(trip, venue)
  id = try rooms.first()
  room = trip.plan(venue).places[id]
  breaches = trip.breaches(:room, room, trip.list(venue, id)).map(it => breach(trip, it))
  others = if rooms.size > 1 {
    " In all, {rooms.size} locked rooms there break a rule."
  } else {
    ""
  }

  "{room.name} is locked, and breaks the rooming rules: {breaches.join("; ")}. "
    + "Put that right, or unlock it.{others}"
}

pub fn hotel(trip: Trip, id: HotelId) -> Text { trip.hotels.get(id)?.name else "" }

// As in " in Madinah", to follow what's said of beds or rooms. An only hotel needs no naming.
pub fn in_hotel(trip: Trip, venue: Venue) -> Text {
  if venue is :hotel(id) and trip.hotels.size > 1 { " in {hotel(trip, id)}" } else { "" }
}

// As in "Madinah: Room 101", where several hotels are listed together.
pub fn labeled(trip: Trip, venue: Venue, text: Str) -> Text {
  if venue is :hotel(id) and trip.hotels.size > 1 { "{hotel(trip, id)}: {text}" } else { text }
}

pub fn place(trip: Trip, venue: Venue, id: PlaceId) -> Text {
  trip.plan(venue).places.get(id)?.name else ""
}

// The name of a traveler's room or bus.
pub fn whereabouts(trip: Trip, venue: Venue, id: TravelerId) -> Text {
  place(trip, venue, trip.plan(venue).place_of(id) else return "No {venue.space().slot}")
}

// Says what makes a tie firm. For a bus that may be a room, which loosening would give up too.
pub fn bond(trip: Trip, pair: Pair, space: Space) -> Text {
  tie = trip.web.ties.get(pair) else return ""
  is_by_room = tie.room == :must and trip.rules.roommates_ride_together
  "{tie.relation.name}, {need(:must, if is_by_room { :room } else { space })}"
}

pub fn breach(trip: Trip, breach: Breach) -> Text {
  match breach {
    :mixed(woman, man) if trip.rules.mixing == :apart => {
      "{name(trip, woman)} and {name(trip, man)} can't share, as men and women room apart"
    }
    :mixed(woman, man) => "{name(trip, woman)} and {name(trip, man)} have no family tie"
    :steps(id) => "{name(trip, id)} needs a step-free room"
    :too_many_elders(count) => "{count} elders are too many for one room"
  }
}

pub fn destination(trip: Trip, venue: Venue, target: PlaceId?) -> Text {
  place(trip, venue, target else return "Unplaced")
}

// As in "breaks 1 firm tie and 2 wishes".
pub fn cut(cut: Cut) -> Text {
  var parts = List<Text>()
  if not cut.firm.is_empty() { parts.push(cut.firm.size.with_noun("firm tie", "firm ties")) }
  if not cut.wished.is_empty() { parts.push(cut.wished.size.with_noun("wish", "wishes")) }
  if parts.is_empty() { "breaks no ties" } else { "breaks {parts.join(" and ")}" }
}

pub fn outcome(trip: Trip, space: Space, outcome: Outcome) -> Text {
  if not outcome.fits { return "hasn't enough free {space.slot}s" }
  ([cut(outcome.cut)] + outcome.breaches.map(it => breach(trip, it))).join("; ")
}

pub table relation(relation: Relation) -> Str {
  :family    => "Family"
  :helper    => "Helper"
  :companion => "Companions"
}

pub fn where_both_are(trip: Trip, venue: Venue, pair: Pair) -> Text {
  match standing.standing(trip, venue, pair) {
    :waiting => "Neither has a {venue.space().slot} yet."
    :kept => "Both are in {whereabouts(trip, venue, pair.first)}."
    :parted =>
      "{where_one_is(trip, venue, pair.first)}, and {where_one_is(trip, venue, pair.second)}."
  }
}

fn where_one_is(trip: Trip, venue: Venue, id: TravelerId) -> Text {
  at = trip.plan(venue).place_of(id) else return "{name(trip, id)} has no {venue.space().slot}"
  "{name(trip, id)} is in {place(trip, venue, at)}"
}

pub fn sex(sex: Sex) -> Str {
  if sex == :woman { "Woman" } else { "Man" }
}

pub fn description(traveler: Traveler) -> Text {
  "{sex(traveler.sex)}, {traveler.age}{if traveler.uses_wheelchair { ", wheelchair" } else { "" }}"
}

// As in "3 of 4 beds, step-free".
pub fn occupancy(guests: Size, place: Place, space: Space) -> Text {
  "{guests} of {slots(place.capacity, space)}{if place.is_step_free { ", step-free" } else { "" }}"
}

pub fn barrier(trip: Trip, space: Space, barrier: Barrier) -> Text {
  match barrier {
    :too_many(count) => "Firm ties make them {count}, too many for any {space.name}."
    :only_singles => "No {space.name} has {slots(2, space)}."
    :rule(:steps(id)) => "{name(trip, id)} needs a step-free room, and none is large enough."
    :rule(broken) => "{breach(trip, broken)}."
  }
}

pub fn why_unmet(trip: Trip, venue: Venue, wish: Unmet) -> Text {
  if wish.barrier is some(it) {
    barrier(trip, venue.space(), it)
  } else {
    where_both_are(trip, venue, wish.pair)
  }
}
