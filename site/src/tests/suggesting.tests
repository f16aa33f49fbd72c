// Suggest and Place the rest, from the button as far as what's saved.
import test_tabs { css, open_tab }
import ./helpers { attention, carry_out, open_screen, open_trip, planeload, saved_trip }
import ../rules/arranging
import ../rules/example { id_of }
import ../rules/plan { Place, PlaceId }
import ../rules/rooming { Rules }
import ../rules/samples { group_of, hotel, venue_of }
import ../rules/suggest { Start }
import ../rules/trip { Trip }
import ../rules/web { Space }

with test_tabs

test "a suggestion places all but the oversized unit, and the rest once that's loosened" {
  tab = open_tab("/")
  expect tab.texts(css(".tally p")) == ["0 of 30 have a bed", "0 of 30 have a seat"]
  expect tab.texts(css(".tally small")) == ["0 of 8 wishes met", "0 of 5 wishes met"]
  carry_out(tab, "Suggest rooms and buses")
  expect tab.texts(css(".tally p")) == ["25 of 30 have a bed", "30 of 30 have a seat"]
  expect tab.texts(css(".tray .title")) == ["Unplaced · 5"]
  expect tab.count(css(".vacancy")) == 7

  tab.click("Loosen Nurul – Khadijah")
  before = saved_trip(tab).plan(hotel).seats
  carry_out(tab, "Place the rest")
  expect before.all((id, room) => saved_trip(tab).plan(hotel).place_of(id) == room)
  carry_out(tab, "Suggest rooms")
  expect tab.texts(css(".tray .title")) == ["Unplaced · 0"]
  expect tab.count(css(".strand.must.parted")) == 0
  expect tab.is_disabled("Place the rest")
}

test "on the buses' screen, the buttons leave the rooms alone" {
  tab = open_tab("/")
  carry_out(tab, "Suggest rooms and buses")
  rooms = saved_trip(tab).plan(hotel)
  tab.click("Buses")
  tab.click("Unplace everyone")
  expect tab.texts(css(".zone .title")) == ["Bus 1 · 0/16", "Bus 2 · 0/16", "Unplaced · 30"]
  carry_out(tab, "Suggest buses")
  expect saved_trip(tab).plan(hotel) == rooms and saved_trip(tab).buses.seats.size == 30
}

// Both plans are begun, and each breaks a firm tie. The rules aren't the default ones.
fn begun_by_hand() -> Trip {
  var trip = example.trip()
  trip.rules = Rules { elder_age: 70 }
  _ = trip.move(hotel, group_of(trip, ["Maya", "Dewi"]), PlaceId(5))
  _ = trip.move(:bus, group_of(trip, ["Maya", "Dewi"]), PlaceId(1))
  _ = trip.move(:bus, group_of(trip, ["Ratna", "Budi"]), PlaceId(0))
  trip
}

// The claims stop at `arranging.arrange`, so this follows each button as far as what's saved.
test "each button saves the suggestion for its screen, and changes nothing else" {
  set_time_limit(120s)
  (screen, what) = each(("Ties", "rooms and buses"), ("Rooms", "rooms"), ("Buses", "buses"))
  start = each(Start.afresh, Start.around_those_placed)
  before = begun_by_hand()
  tab = open_screen(before, screen)
  carry_out(tab, if start == :afresh { "Suggest {what}" } else { "Place the rest" })

  after = saved_trip(tab)
  expect after.name == before.name and after.rules == before.rules and after.web == before.web
  for space in Space.all {
    suggested = suggest.suggest(before, venue_of(space), start, 1)
    expect suggested != before.plan(venue_of(space))
    expect after.plan(venue_of(space))
      == if what.contains(space.plural) { suggested } else { before.plan(venue_of(space)) }
  }

  tab.click("Undo")
  expect saved_trip(tab) == before
}

test "with everyone seated, Place the rest is offered for a broken tie, and mends just that" {
  var trip = example.trip()
  expect arranging.arrange(edit trip, :only(:bus), :afresh, 1) == []
  sound = copy trip.buses
  ayu = id_of(trip, "Ayu")
  other_bus = sound.places.keys().first_where(id => sound.place_of(ayu) != id)
  _ = trip.update_place(:bus, other_bus else panic("there are two"), Place {
    name: "Big",
    capacity: 20,
  })

  expect trip.move(:bus, Set.of([ayu]), other_bus)

  tab = open_screen(trip, "Buses")
  carry_out(tab, "Place the rest")
  expect saved_trip(tab).buses.seats == sound.seats and tab.is_disabled("Place the rest")
}

test "a stricter rule is held against the plan, and the next suggestion keeps it" {
  tab = open_tab("/")
  tab.click("Loosen Nurul – Khadijah")
  carry_out(tab, "Suggest rooms and buses")
  tab.click("Rules")
  tab.click("Never")
  tab.click("Save")
  expect tab.count(css(".zone.breached")) == 2
  expect tab.is_visible("The rules allow no room for Slamet and Sumarni")
  tab.click("Buses")
  expect tab.is_disabled("Place the rest")
  tab.click("Rooms")

  carry_out(tab, "Place the rest")
  carry_out(tab, "Take them out")
  expect tab.count(css(".zone.breached")) == 0
  trip = saved_trip(tab)
  expect ["Slamet", "Sumarni", "Yusuf", "Intan"].all(
    name => trip.plan(hotel).place_of(id_of(trip, name)) is none
  )
}

test "placing the rest says so if nobody else can be placed" {
  tab = open_tab("/")
  carry_out(tab, "Suggest rooms and buses")
  expect not tab.is_visible("No better arrangement was found.")
  carry_out(tab, "Place the rest")
  expect tab.is_visible("No better arrangement was found.")
}

test "in a full hotel, Suggest takes nobody's bed away" {
  set_time_limit(120s)
  trip = samples.full_hotel(20, 792)  // From empty rooms, the first search leaves one of these out.
  tab = open_screen(trip, "Rooms")
  carry_out(tab, "Suggest rooms")
  expect tab.texts(css(".tally.room p")) == ["58 of 58 have a bed"]
  expect saved_trip(tab) == trip and tab.is_visible("No better arrangement was found.")
}

test "a planeload is placed, with not a bed to spare" {
  set_time_limit(120s)
  tab = open_trip(planeload())
  carry_out(tab, "Tidy")
  carry_out(tab, "Suggest rooms and buses")
  expect tab.texts(css(".tally p")) == ["448 of 448 have a bed", "448 of 448 have a seat"]
  expect tab.texts(css(".tally small")) == ["128 of 128 wishes met", "64 of 64 wishes met"]
  expect tab.is_visible("Nothing does.")

  // The bar still looks full with one of them left out.
  full = saved_trip(tab)
  tab.press_in("Pilgrim 6", "enter")
  tab.click("Take out of their room")
  tab.click("Done")
  expect attention(tab) == ["1 traveler has no bed", "Pilgrim 6"]

  // His own bed is the only one that's free, and nobody else may move.
  carry_out(tab, "Place the rest")
  expect saved_trip(tab) == full
}
