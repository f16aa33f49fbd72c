// Another tab changes the trip before a slow button has saved its work. test/two_windows.mjs does
// this to a page that's really busy.
import json
import test_tabs { css, wait }
import ./helpers { carry_out, open_trip, saved_trip }
import ../rules/example { id_of, pair_of }
import ../rules/plan { PlaceId }
import ../rules/samples { group_of, hotel, madinah_id }
import ../rules/trip { Trip }
import ../rules/web { Tie, Traveler }

with test_tabs

// Nurul's unit is too large for any room, so Place the rest asks first if she has a bed.
fn begun(with_a_bed: Str) -> Trip {
  var trip = example.trip()
  expect trip.move(hotel, group_of(trip, [with_a_bed]), PlaceId(5))
  trip
}

type Change = add | remove | tie | move | lock | rules | hotel | replace

fn changed(take trip: Trip, change: Change) -> Trip {
  match change {
    :add => _ = trip.add_traveler(Traveler { name: "Late", sex: :woman, age: 70 })
    :remove => trip.remove_traveler(id_of(trip, "Zaki"))
    :tie => trip.tie(pair_of(trip, "Maya", "Tuti"), Tie { room: :must })
    :move => expect trip.move(:bus, group_of(trip, ["Zaki"]), PlaceId(1))
    :lock => trip.set_lock(hotel, PlaceId(0), true)
    :rules => trip.rules.mixing = :apart
    :hotel => expect trip.add_hotel(madinah_id, "Madinah")
    :replace => trip = Trip("Another")
  }

  trip
}

test "whatever another tab changes meanwhile stays, Undo can't erase it, and a message says so" {
  set_time_limit(5m)
  button = each("Suggest rooms and buses", "Place the rest", "Take them out", "Tidy")
  tab = open_trip(begun(if button == "Take them out" { "Nurul" } else { "Maya" }))
  tab.click("Loosen Ratna – Putri")
  tab.click("Undo")
  if button == "Take them out" { carry_out(tab, "Place the rest") }
  theirs = changed(saved_trip(tab), each(Change.all))
  tab.click(button)
  tab.store(:local, "trip", json.encode(theirs), is_heard: each(true, false))
  wait(1m)
  expect saved_trip(tab) == theirs and tab.count(css(".person")) == theirs.web.travelers.size
  expect tab.is_disabled("Undo") and tab.is_disabled("Redo")
  outcome = if button == "Tidy" { "the web wasn't tidied" } else { "the suggestion wasn't saved" }
  expect tab.is_visible("Another tab changed the trip meanwhile, so {outcome}. Please try again.")
}

test "a key does nothing until the suggestion is saved, and works again afterward" {
  tab = open_trip(begun("Maya"))
  tab.click("Loosen Ratna – Putri")
  loosened = saved_trip(tab)
  tab.click("Suggest rooms and buses")
  tab.press("ctrl+z")
  wait(100ms)
  expect saved_trip(tab).web == loosened.web and saved_trip(tab).buses.seats.size == 30
  tab.press("ctrl+z")
  expect saved_trip(tab) == loosened
}

test "a suggestion keeps what a full storage couldn't save" {
  tab = open_trip(begun("Maya"))
  tab.set_storage_full(true)
  tab.click("Loosen Nurul – Khadijah")
  carry_out(tab, "Suggest rooms and buses")
  expect tab.texts(css(".tally p")) == ["30 of 30 have a bed", "30 of 30 have a seat"]
}
