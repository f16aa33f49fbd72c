// Adding, editing and removing rooms and buses, and how their names show on the board.
import test_tabs { BrowserTab, css, role }
import ./helpers { open_screen, open_trip, pick, saved_trip }
import ../rules/example
import ../rules/numbering
import ../rules/plan { Place, PlaceId }
import ../rules/samples { group_of, hotel, venue_of }
import ../rules/trip { Trip }
import ../rules/web { Name, Space, Traveler }

with test_tabs

test "rooms are added in a batch, and a larger one cures the oversized unit" {
  tab = open_screen(example.trip(), "Rooms")
  tab.click("Add rooms")
  expect tab.value("Name") == "Room 209"
  tab.type("How many", "2")
  tab.type("Beds", "5")
  tab.click("Add")
  expect tab.texts(css(".zone .title"))[10..]
    == ["Room 209 · 0/5", "Room 210 · 0/5", "Unplaced · 30"]
  expect tab.texts(css(".problem h3"))
    == ["Tuti is an elder traveling alone", "Sumarni needs a younger adult near"]
}

fn added_rooms(tab: BrowserTab) -> List<Text> {
  saved_trip(tab).plan(hotel).places.values()[10..].map(room => "{room.name}")
}

test "at most 100 rooms are added at a time, and a name loses the spaces round it" {
  tab = open_screen(example.trip(), "Rooms")
  tab.click("Add rooms")
  tab.type("Name", " Kamar 9 ")
  tab.type("How many", "101")
  tab.click("Add")
  expect tab.is_visible("Add from 1 to 100 at a time.") and added_rooms(tab) == []
  tab.type("How many", "2")
  tab.click("Add")
  expect added_rooms(tab) == ["Kamar 9", "Kamar 10"]

  pick(tab, "Kamar 10")
  tab.click("Edit")
  tab.type("Name", " kamar 9 ")
  tab.click("Save")
  expect tab.is_visible("Another room has that name.") and added_rooms(tab)[1] == "Kamar 10"
  tab.type("Name", " Melati ")
  tab.click("Save")
  expect added_rooms(tab) == ["Kamar 9", "Melati"]
}

test "a room is step-free just when its form says so" {
  tab = open_screen(example.trip(), "Rooms")
  pick(tab, "Room 101")
  tab.click("Edit")
  tab.type("Beds", "4")
  tab.click("Save")
  expect saved_trip(tab).plan(hotel).places[PlaceId(0)]
    == Place { name: "Room 101", capacity: 4, is_step_free: true }

  tab.click("Edit")
  tab.click("Step-free")
  tab.click("Save")
  expect saved_trip(tab).plan(hotel).places[PlaceId(0)] == Place { name: "Room 101", capacity: 4 }

  tab.click("Add rooms")
  tab.type("How many", "2")
  tab.click("Step-free")
  tab.click("Add")
  expect saved_trip(tab).plan(hotel).places.values()[10..] == [
    Place { name: "Room 209", capacity: 2, is_step_free: true },
    Place { name: "Room 210", capacity: 2, is_step_free: true },
  ]
}

test "removing a room unplaces its guests, who keep their seats" {
  var trip = example.trip()
  for space in Space.all {
    expect trip.move(venue_of(space), group_of(trip, ["Sri", "Ayu"]), PlaceId(0))
  }

  tab = open_screen(trip, "Rooms")
  pick(tab, "Room 101")
  tab.click("Remove")
  saved = saved_trip(tab)
  expect saved.plan(hotel).places.values() == trip.plan(hotel).places.values()[1..]
  expect saved.plan(hotel).seats.is_empty() and saved.buses == trip.buses
}

test "a bus can't be made too small or take another's name, and removing it unplaces its riders" {
  tab = open_screen(example.trip(), "Buses")
  tab.press_in("Dewi", "enter")
  tab.click("Take them along")
  tab.click(css(".choice:first-child"))
  tab.press_in("Bus 1 · 4/16", "enter")
  expect tab.texts(css(".entry b")) == ["Aminah", "Dewi", "Budi", "Fajar"]

  tab.click("Edit")
  tab.type("Seats", "3")
  tab.click("Save")
  expect tab.is_visible("It has 4 seats in use. Move someone out first.")
  tab.type("Seats", "4")
  tab.type("Name", "bus 2")
  tab.click("Save")
  expect tab.is_visible("Another bus has that name.")
  tab.type("Name", "Van")
  tab.click("Save")
  expect tab.is_visible("Van · 4/4")

  tab.click("Remove")
  expect tab.texts(css(".zone .title")) == ["Bus 2 · 0/16", "Unplaced · 30"]
  expect tab.is_visible("14 seats short")
}

test "rooms with long names keep their numbers on the board" {
  tab = open_screen(example.trip(), "Rooms", is_still: true)
  tab.click("Add rooms")
  tab.type("Name", "Kamar Madinah 101")
  tab.type("How many", "2")
  tab.click("Add")
  expect tab.texts(css(".zone .title"))[10..12] == ["Kamar Mad… 101 · 0/2", "Kamar Mad… 102 · 0/2"]

  tab.press_in("Maya", "enter")
  tab.click(css(".choice b", text: "Kamar Madinah 102"))
  tab.click(role(:tab, "Ties"))
  expect tab.texts(css(".whereabouts")) == ["Kamar… 102"]
}

table Stem | written: Str {
  short    | "Room"
  long     | "Kamar Madinah"
  arabic   | "فندق دار التوحيد مكة"
}

test "places that are added together all look different on the board" (
  stem: Stem,
  number: u16?,
  space: Space,
) {
  set_time_limit(5m)
  first: Name = if number is some(it) { "{stem.written} {it}" } else { stem.written }
  var trip = Trip("Drawn")
  for name in numbering.free_names(trip.plan(venue_of(space)), first, 12) {
    guest = trip.add_traveler(Traveler { name: "Ani", sex: :woman, age: 40 })
    expect trip.move(
      venue_of(space),
      Set.of([guest]),
      trip.add_place(venue_of(space), Place { name, capacity: 1 }),
    )
  }

  tab = open_trip(trip)
  expect Set.of(tab.texts(css(".whereabouts"))).size == 12
  tab.click(role(:tab, if space == :room { "Rooms" } else { "Buses" }))
  expect Set.of(tab.texts(css(".zone:not(.tray) .title"))).size == 12
}
