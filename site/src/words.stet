// How the page puts things into words.
import ./rules/trip { Trip }
import ./rules/web { Need, Pair, Space, Traveler, TravelerId }

// A view can be drawn once more with the id of someone who has just left.
pub fn name(trip: Trip, id: TravelerId) -> Text { trip.web.travelers.get(id)?.name else "" }

pub fn both(trip: Trip, pair: Pair) -> Text {
  "{name(trip, pair.first)} and {name(trip, pair.second)}"
}

pub fn need(need: Need, space: Space) -> Text {
  match need {
    :must => "must share a {space.name}"
    :wish => "would like to share a {space.name}"
    :free => "needn't share a {space.name}"
  }
}

// A name that fits under a figure on the board.
pub fn short_name(traveler: Traveler) -> Text {
  if traveler.name.char_count() <= 12 { return traveler.name }
  "{traveler.name.first_bytes(11).trim()}…"
}
