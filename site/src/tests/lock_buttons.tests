// What Suggest, Place the rest and Unplace everyone do when something is locked.
import json
import test_tabs { BrowserTab, css, role, wait }
import ./helpers {
  begin_carrying, carry_out, choose_hotel, messages, open_screen, open_trip, pick, saved_trip,
}
import ../rules/example { pair_of }
import ../rules/plan { PlaceId }
import ../rules/samples { Journey, deal, hotel, madinah, makkah, one_hotel, rooms_of, two_hotels }
import ../rules/venue { Venue }
import ../rules/web { Tie, Traveler }
import ../words

with test_tabs

fn press_in_panel(tab: BrowserTab, place: Str, button: Str) {
  pick(tab, place)
  carry_out(tab, button)
  tab.click("Done")
}

// Who is in each room or bus, in order.
fn lists(tab: BrowserTab, venue: Venue) -> List<List<Text>> {
  trip = saved_trip(tab)
  trip.plan(venue).places.map((id, _) => trip.list(venue, id).map(it => words.name(trip, it)))
}

test "Unplace everyone leaves just those who are locked in, whatever their ties, as one step" {
  var trip = two_hotels(["Ani", "Rina", "Dewi"], [2, 2], [2, 2], buses: [2, 2])
  for venue in trip.venues() { deal(edit trip, venue, [["Ani", "Rina"], ["Dewi"]]) }
  trip.set_lock(makkah, PlaceId(0), true)
  trip.set_lock(:bus, PlaceId(1), true)
  if each(true, false) { trip.tie(pair_of(trip, "Ani", "Dewi"), Tie { room: :must }) }
  tab = open_trip(trip)
  tab.click("Unplace everyone")
  saved = saved_trip(tab)
  expect rooms_of(saved, makkah) == [["Ani", "Rina"]] and saved.plan(makkah).is_locked(PlaceId(0))
  expect rooms_of(saved, madinah) == [] and rooms_of(saved, :bus) == [["Dewi"]]
  tab.click("Undo")
  expect saved_trip(tab) == trip and tab.is_disabled("Undo")
}

test "the spare beds of a locked room stay empty at every press, until it's unlocked" {
  var trip = one_hotel(["Ani", "Rina", "Dewi", "Sari", "Maya"], rooms: [4, 2])
  deal(edit trip, hotel, [["Ani", "Rina"]])
  trip.tie(pair_of(trip, "Dewi", "Sari"), Tie { room: :wish })
  tab = open_screen(trip, "Rooms")
  press_in_panel(tab, "Room 101", "Lock")
  for button in List.filled(8, "Suggest rooms") + ["Place the rest"] {
    carry_out(tab, button)
    expect lists(tab, hotel) == [["Ani", "Rina"], ["Dewi", "Sari"]]
  }

  expect tab.texts(css(".problem :is(h3, p)"))[..2] == ["1 traveler has no bed", "Maya"]
  press_in_panel(tab, "Room 101", "Unlock")
  carry_out(tab, "Place the rest")
  expect lists(tab, hotel) == [["Ani", "Rina", "Maya"], ["Dewi", "Sari"]]
}

test "a wish that leads out of a locked room is left unmet, until it's unlocked" {
  var trip = one_hotel(["Ani", "Rina", "Dewi", "Sari"], rooms: [2, 2])
  deal(edit trip, hotel, [["Ani", "Rina"], ["Dewi", "Sari"]])
  trip.tie(pair_of(trip, "Ani", "Dewi"), Tie { room: :wish })
  trip.set_lock(hotel, PlaceId(0), true)
  tab = open_screen(trip, "Rooms")
  carry_out(tab, "Suggest rooms")
  expect saved_trip(tab) == trip and tab.is_visible("No better arrangement was found.")
  expect tab.texts(css(".side-panel h2, .entry b"))
    == ["Needs attention", "Room wishes left unmet", "Ani and Dewi"]

  press_in_panel(tab, "Room 101", "Unlock")
  carry_out(tab, "Suggest rooms")
  expect rooms_of(saved_trip(tab), hotel) == [["Ani", "Dewi"], ["Rina", "Sari"]]
}

test "a late booker gets on a locked bus only by hand, and Unplace everyone then leaves her" {
  set_time_limit(120s)
  var trip = one_hotel(["Ani", "Rina", "Dewi", "Sari", "Maya"], buses: [3, 3])
  deal(edit trip, :bus, [["Ani", "Rina"]])
  trip.set_lock(:bus, PlaceId(0), true)
  tab = open_screen(trip, "Buses")
  carry_out(tab, "Suggest buses")
  expect lists(tab, :bus) == [["Ani", "Rina"], ["Dewi", "Sari", "Maya"]]

  var joined = saved_trip(tab)
  _ = joined.add_traveler(Traveler { name: "Lina", sex: :woman, age: 40 })
  tab.store(:local, "trip", json.encode(joined))
  carry_out(tab, "Place the rest")
  expect saved_trip(tab) == joined

  begin_carrying(tab, "Lina", "Bus 1")
  tab.pointer_up()
  expect tab.is_visible("Bus 1 · 3/3 · locked")
  tab.press("escape")
  tab.click("Unplace everyone")
  expect lists(tab, :bus) == [["Ani", "Rina", "Lina"], []]
}

test "an elder gets neither a locked room's bed nor a spare room, until it's unlocked" {
  var trip = one_hotel(["Ani"], rooms: [1, 1])
  deal(edit trip, hotel, [["Ani"]])
  _ = trip.add_traveler(Traveler { name: "Aminah", sex: :woman, age: 80 })
  tab = open_screen(trip, "Rooms")
  for room in ["Room 101", "Room 102"] { press_in_panel(tab, room, "Lock") }
  carry_out(tab, "Suggest rooms")
  expect lists(tab, hotel) == [["Ani"], []]
  press_in_panel(tab, "Room 102", "Unlock")
  carry_out(tab, "Suggest rooms")
  expect lists(tab, hotel) == [["Ani"], ["Aminah"]]
}

test "each hotel is arranged round its own locks, and keeps what pairs it can" {
  var trip = two_hotels(["Ani", "Rina", "Dewi", "Sari"], [2, 2], [2, 2, 2], buses: [4])
  deal(edit trip, makkah, [["Ani", "Rina"]])
  deal(edit trip, madinah, [[], [], ["Sari"]])
  trip.set_lock(makkah, PlaceId(0), true)
  trip.set_lock(madinah, PlaceId(2), true)
  tab = open_trip(trip)
  carry_out(tab, "Suggest rooms and buses")
  expect lists(tab, makkah) == [["Ani", "Rina"], ["Dewi", "Sari"]]
  expect lists(tab, madinah)[2] == ["Sari"]
  expect rooms_of(saved_trip(tab), madinah) == [["Ani", "Rina"], ["Dewi"], ["Sari"]]
  choose_hotel(tab, "Madinah")
  expect tab.is_visible("1 of 2 pairs of roommates kept from Makkah")
  expect tab.texts(css(".tally.bus p")) == ["4 of 4 have a seat"]
    and tab.is_visible("Nothing does.")
}

test "while a lock parts a firm tie, neither button changes that hotel, and each says why" {
  var trip = one_hotel(["Ani", "Rina", "Dewi", "Maya"], rooms: [3, 3])
  trip.tie(pair_of(trip, "Ani", "Dewi"), Tie { room: :must })
  deal(edit trip, hotel, [["Rina", "Dewi"], if each(true, false) { ["Ani"] } else { [] }])
  trip.set_lock(hotel, PlaceId(0), true)
  tab = open_screen(trip, "Rooms")
  button = each("Suggest rooms", "Place the rest")
  carry_out(tab, button)
  expect saved_trip(tab) == trip and tab.is_disabled("Undo")
  expect messages(tab) == [
    "The rooms were left as they are. Ani and Dewi must share a room, but only Dewi is in Room 101, which is locked. Put them together, loosen their tie, or unlock it.",
  ]

  wait(21s)
  tab.press_in("Ani", "enter")
  tab.click(css(".choice b", text: "Room 101"))
  tab.click("Done")
  carry_out(tab, button)
  expect lists(tab, hotel) == [["Ani", "Rina", "Dewi"], ["Maya"]] and messages(tab) == []
}

test "on Ties, the plans that no lock stands in the way of are still arranged" {
  var trip = two_hotels(["Ani", "Dewi", "Sari"], [3], [3], buses: [3])
  for name in ["Dewi", "Sari"] { trip.tie(pair_of(trip, "Ani", name), Tie { room: :must }) }
  for venue in [makkah, :bus] {
    deal(edit trip, venue, [["Ani"]])
    trip.set_lock(venue, PlaceId(0), true)
  }

  tab = open_trip(trip)
  carry_out(tab, each("Suggest rooms and buses", "Place the rest"))
  expect trip.venues().map(venue => lists(tab, venue)[0])
    == [["Ani"], ["Ani", "Dewi", "Sari"], ["Ani"]]
  expect messages(tab) == [
    "The rooms in Makkah were left as they are. Ani and Dewi must share a room, but only Ani is in Room 101, which is locked. Put them together, loosen their tie, or unlock it. Locks part 2 firm ties there in all.",
    "The buses were left as they are. Ani and Dewi must share a bus, but only Ani is in Bus 1, which is locked. Put them together, loosen their tie, or unlock it. Locks part 2 firm ties there in all.",
  ]

  wait(21s)
  choose_hotel(tab, "Madinah")
  carry_out(tab, "Suggest rooms")
  expect messages(tab) == ["No better arrangement was found."]
}

test "while a locked room breaks a rule, neither button changes that hotel, and each says why" {
  var trip = one_hotel(["Ani", "Rina", "Dewi", "Sari"], rooms: [3, 2], buses: [9])
  _ = trip.add_traveler(Traveler { name: "Budi", sex: :man, age: 40 })
  deal(edit trip, hotel, [["Ani", "Rina", "Budi"]])
  trip.set_lock(hotel, PlaceId(0), true)
  tab = open_trip(trip)
  for button in ["Suggest rooms and buses", "Place the rest"] {
    carry_out(tab, button)
    expect saved_trip(tab).plan(hotel) == trip.plan(hotel) and saved_trip(tab).buses.seats.size == 5
    expect messages(tab) == [
      "The rooms were left as they are. Room 101 is locked, and breaks the rooming rules: Ani and Budi have no family tie. Put that right, or unlock it.",
    ]

    wait(21s)
  }

  expect tab.is_visible("Room 101 breaks a rooming rule")
  var tied = saved_trip(tab)
  for name in ["Ani", "Rina"] {
    tied.tie(pair_of(tied, name, "Budi"), Tie { relation: :family })
  }

  tab.store(:local, "trip", json.encode(tied))
  carry_out(tab, "Suggest rooms")
  expect lists(tab, hotel) == [["Ani", "Rina", "Budi"], ["Dewi", "Sari"]] and messages(tab) == []
}

test "a message gives all that stops one hotel, even if it's full, and the other is still arranged" {
  var trip = two_hotels(["Ani", "Dewi"], [2, 2], [2, 2])
  for name in ["Budi", "Karto"] {
    _ = trip.add_traveler(Traveler { name, sex: :man, age: 40, uses_wheelchair: name == "Budi" })
  }

  deal(edit trip, madinah, [["Ani", "Budi"], ["Dewi", "Karto"]])
  for id in 0..2 { trip.set_lock(madinah, PlaceId(id), true) }
  is_parted = each(false, true)
  if is_parted { trip.tie(pair_of(trip, "Ani", "Dewi"), Tie { room: :must }) }
  tab = open_screen(trip, "Rooms")
  choose_hotel(tab, "Madinah")
  carry_out(tab, "Place the rest")
  tie = "Ani and Dewi must share a room, but only Ani is in Room 101, which is locked. Put them together, loosen their tie, or unlock it. "
  expect saved_trip(tab) == trip
    and messages(tab) == [
      "The rooms in Madinah were left as they are. {if is_parted { tie } else { "" }}Room 101 is locked, and breaks the rooming rules: Ani and Budi have no family tie; Budi needs a step-free room. Put that right, or unlock it. In all, 2 locked rooms there break a rule.",
    ]

  tab.click(role(:tab, "Ties"))
  carry_out(tab, "Suggest rooms and buses")
  expect rooms_of(saved_trip(tab), makkah) == [["Ani", "Dewi"], ["Karto"]]
  expect saved_trip(tab).plan(madinah) == trip.plan(madinah)
}

// The claims stop at the trip, so this holds the buttons themselves to the rule.
test "whatever was placed and locked by hand, no button changes who is in a locked place" (
  journey: Journey,
  are_locked: [[Bool; 2]; 3],
) {
  set_time_limit(5m)
  var trip = journey.trip()
  for at, venue in trip.venues() {
    for id, is_locked in are_locked[at] { trip.set_lock(venue, PlaceId(id), is_locked) }
  }

  tab = open_trip(trip)
  for button in ["Place the rest", "Suggest rooms and buses", "Unplace everyone"] {
    tab.click(role(:tab, "Ties"))
    if not tab.is_visible(button) or tab.is_disabled(button) { continue }
    carry_out(tab, button)
    if tab.is_visible("Take them out") { carry_out(tab, "Take them out") }
    saved = saved_trip(tab)
    for venue in trip.venues() {
      expect saved.plan(venue).places == trip.plan(venue).places
      for id, place in trip.plan(venue).places {
        if place.is_locked { expect saved.list(venue, id) == trip.list(venue, id) }
      }
    }
  }
}
