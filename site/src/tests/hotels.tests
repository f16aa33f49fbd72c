// Adding, renaming, removing and choosing hotels, and how they're saved.
import json
import test_tabs { BrowserTab, css, open_tab, role }
import ./helpers { carry_out, choose_file, choose_hotel, open_trip, saved_trip, shown_hotel }
import ../rules/example { id_of }
import ../rules/plan { PlaceId, Plan }
import ../rules/samples { deal, hotel, madinah, makkah, two_hotels }
import ../rules/trip { Trip }
import ../rules/venue { Venue }

with test_tabs

// The example after "Suggest rooms and buses", as the page saved it while a trip had one hotel.
const old_example: Str = embed "one-hotel-example.json"

fn hotel_names(tab: BrowserTab) -> List<Text> { saved_trip(tab).hotels.map((_, it) => "{it.name}") }

test "a trip from before there were several hotels has one, with the beds and seats that it had" {
  tab = open_tab("/")
  if each(true, false) {
    tab.store(:local, "trip", old_example)
    tab.click("Loosen Nurul – Khadijah")  // It's saved in the new form at the next change.
    tab.click("Undo")
  } else {
    choose_file(tab, old_example)
    tab.click("Replace")
  }

  expect tab.texts(css(".tally p")) == ["25 of 30 have a bed", "30 of 30 have a seat"]
  (saved, before) = (saved_trip(tab), json.parse(old_example))
  expect hotel_names(tab) == ["Hotel"] and saved.web == example.trip().web
  expect saved.plan(hotel) == before.at("rooms").decode<Plan>()
  expect saved.buses == before.at("buses").decode<Plan>()
}

test "an old file is still refused if a room is overfull, or a bed or a seat is a stranger's" {
  (right, wrong) = each(
    (`"Room 208","capacity":2`, `"Room 208","capacity":1`),
    (`[29,5]]`, `[99,5]]`),
    (`[29,1]]`, `[99,1]]`),
  )

  tab = open_tab("/")
  choose_file(tab, old_example.replace(right, wrong))
  expect tab.is_visible("That file isn't a trip that this page can read.")
}

fn add_hotel(tab: BrowserTab, name: Str) {
  tab.click("Add a hotel")
  tab.type("Name", name)
  tab.click("Add")
}

test "the old example gets a second hotel, which is filled, removed and brought back" {
  tab = open_tab("/")
  choose_file(tab, old_example)
  tab.click("Replace")
  opened = saved_trip(tab)
  expect shown_hotel(tab) == "Hotel" and tab.is_disabled("Remove hotel")
  tab.click("Rename hotel")
  tab.type("Name", " Makkah ")
  tab.click("Save")

  add_hotel(tab, "makkah")
  expect tab.is_visible("Another hotel has that name.") and hotel_names(tab) == ["Makkah"]
  tab.type("Name", "Madinah")
  tab.click("Start with empty copies of the rooms in Makkah")
  tab.click("Add")
  expect hotel_names(tab) == ["Makkah", "Madinah"] and shown_hotel(tab) == "Madinah"
  added = Venue.hotel(saved_trip(tab).hotels.key_at(1))
  rooms = copy saved_trip(tab).plan(added)
  expect rooms.places.values() == opened.plan(hotel).places.values() and rooms.seats.is_empty()
  expect rooms.places.values().filter(room => room.is_step_free).map(room => room.name)
    == ["Room 101", "Room 102"]
  expect tab.count(css(".problem h3", text: "Tuti is an elder traveling alone")) == 1

  tab.click(role(:tab, "Rooms"))
  carry_out(tab, "Suggest rooms")
  filled = saved_trip(tab)
  expect filled.plan(added).seats.size == 25
  expect filled.plan(hotel) == opened.plan(hotel) and filled.buses == opened.buses

  tab.click("Remove hotel")
  expect hotel_names(tab) == ["Makkah"] and shown_hotel(tab) == "Makkah"
  expect saved_trip(tab).plan(hotel) == opened.plan(hotel) and saved_trip(tab).buses == opened.buses
  tab.click("Undo")
  expect saved_trip(tab) == filled and shown_hotel(tab) == "Makkah"

  // Suggesting, adding and renaming were one step each.
  for _ in 0..3 { tab.click("Undo") }
  expect saved_trip(tab) == opened
}

test "a new hotel has no rooms unless they're asked for, and the hotels keep their order" {
  tab = open_trip(two_hotels([], [2], [3]))
  add_hotel(tab, "Jeddah")
  expect saved_trip(tab).hotels.values()[2].rooms == Plan()
  choose_hotel(tab, "Madinah")
  tab.click("Add a hotel")
  tab.type("Name", "Aziziyah")
  tab.click("Start with empty copies of the rooms in Madinah")
  tab.click("Add")
  expect saved_trip(tab).hotels.values()[3].rooms == saved_trip(tab).plan(madinah)

  choose_hotel(tab, "Makkah")
  tab.click("Remove hotel")
  expect tab.texts(css(".hotels .segmented button")) == ["Madinah", "Jeddah", "Aziziyah"]
  expect shown_hotel(tab) == "Madinah"
  tab.click("Undo")
  expect hotel_names(tab) == ["Makkah", "Madinah", "Jeddah", "Aziziyah"]
}

test "a hotel can change its own capitals, but can't take another's name or a blank one" {
  tab = open_trip(two_hotels([], [], []))
  tab.click("Rename hotel")
  for name in [" MADINAH", "  "] {
    tab.type("Name", name)
    tab.click("Save")
    expect hotel_names(tab) == ["Makkah", "Madinah"] and tab.count(css("dialog")) == 1
  }

  tab.type("Name", "MAKKAH")
  tab.click("Save")
  expect hotel_names(tab) == ["MAKKAH", "Madinah"]
}

test "two tabs that add a hotel of one name at once add it once" {
  tab = open_trip(Trip("Empty"))
  tab.click("Add a hotel")
  tab.type("Name", "Madinah")
  add_hotel(open_tab("/"), "MADINAH")
  tab.click("Add")
  expect hotel_names(tab) == ["Hotel", "MADINAH"] and tab.is_visible("Another hotel has that name.")
}

test "choosing a hotel is no step of Undo, and other tabs keep their own" {
  trip = two_hotels(["Ani"], [2], [3, 4])
  tab = open_trip(trip)
  other = open_tab("/")
  for it in [tab, other] { it.click(role(:tab, "Rooms")) }
  tab.press_in("Room 101 · 0/2", "enter")
  choose_hotel(tab, "Madinah")
  expect tab.texts(css(".zone .title")) == ["Room 101 · 0/3", "Room 102 · 0/4", "Unplaced · 1"]
  expect other.texts(css(".zone .title")) == ["Room 101 · 0/2", "Unplaced · 1"]
  expect tab.is_disabled("Undo") and saved_trip(tab) == trip and not tab.is_visible("Edit")
}

test "moves by hand, and adding, editing and removing rooms, change just the shown hotel" {
  var trip = two_hotels(["Ani", "Dewi"], [2, 2], [2])
  deal(edit trip, makkah, [["Dewi"], ["Ani"]])
  tab = open_trip(trip)
  choose_hotel(tab, "Madinah")
  tab.press_in("Ani", "enter")
  tab.click(css(".choice b", text: "Room 101"))
  expect tab.texts(css(".whereabouts")) == ["Room 101"]

  // Makkah has a Room 102 too.
  tab.click(role(:tab, "Rooms"))
  tab.click("Add rooms")
  expect tab.is_visible("Add rooms in Madinah") and tab.value("Name") == "Room 102"
  tab.click("Add")
  tab.press_in("Room 101 · 1/2", "enter")
  tab.click("Edit")
  tab.type("Beds", "3")
  tab.click("Save")
  expect tab.texts(css(".zone .title")) == ["Room 101 · 1/3", "Room 102 · 0/2", "Unplaced · 1"]
  expect saved_trip(tab).list(madinah, PlaceId(0)) == [id_of(trip, "Ani")]
  tab.click("Remove")
  expect tab.texts(css(".zone .title")) == ["Room 102 · 0/2", "Unplaced · 2"]
  expect saved_trip(tab).plan(makkah) == trip.plan(makkah)
}

test "a dialog about a hotel or its rooms closes unsaved just when another tab removes it" {
  set_time_limit(120s)
  trip = two_hotels(["Ani"], [2], [2])
  tab = open_trip(trip)
  other = open_tab("/")
  tab.click(role(:tab, "Rooms"))
  choose_hotel(tab, "Madinah")
  tab.press_in("Room 101 · 0/2", "enter")
  tab.click(each("Edit", "Add rooms", "Rename hotel", "Add a hotel"))
  tab.type("Name", "Room 999")

  other.click("Remove hotel")
  expect hotel_names(tab) == ["Madinah"] and tab.value("Name") == "Room 999"
  other.click("Undo")
  choose_hotel(other, "Madinah")
  other.click("Remove hotel")
  expect tab.count(css("dialog")) == 0 and shown_hotel(tab) == "Makkah"
  expect tab.is_visible("Room 101 · 0/2") and not tab.is_visible("Edit")
  other.click("Undo")
  expect tab.count(css("dialog")) == 0 and shown_hotel(tab) == "Makkah" and saved_trip(tab) == trip
}

test "when another tab replaces the trip, a hotel's new name is dropped, and the first is shown" {
  trip = two_hotels([], [], [])
  tab = open_trip(trip)
  choose_hotel(tab, "Madinah")
  tab.click("Rename hotel")
  tab.type("Name", "Jeddah")
  other = open_tab("/")
  choose_file(other, json.encode(trip))
  other.click("Replace")
  expect tab.count(css("dialog")) == 0 and shown_hotel(tab) == "Makkah"
  expect tab.is_visible("Another tab replaced the trip, so your edit wasn't saved.")
}

test "a file is refused if it has no hotel, two of one name, or a second that's at fault" {
  var trip = two_hotels(["Ani", "Dewi", "Sari"], [4], [3, 1])
  deal(edit trip, madinah, [["Ani", "Dewi", "Sari"]])
  sound = json.encode(trip)
  unreadable = "That file isn't a trip that this page can read."
  (right, wrong, message) = each(
    (json.parse(sound).at("hotels").json(), "[]", unreadable),
    ("Madinah", "MAKKAH", unreadable),
    (`"capacity":3`, `"capacity":2`, unreadable),
    ("[2,0]]", "[7,0]]", unreadable),
    ("[2,0]]", "[2,7]]", unreadable),
    ("[2,0]]", "[1,1]]", unreadable),
    (
      "Room 102",
      "room 101",
      "That file has two rooms named “room 101” in Madinah, so their lists couldn't be told apart.",
    ),
  )

  tab = open_trip(example.trip())
  choose_file(tab, sound.replace(right, wrong))
  expect tab.texts(role(:alert)) == [message] and saved_trip(tab) == example.trip()
  tab.click("Done")
  choose_file(tab, sound)
  tab.click("Replace")
  expect saved_trip(tab).hotels == trip.hotels
}
