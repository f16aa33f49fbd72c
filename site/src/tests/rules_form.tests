// A suggestion keeps only the rules that were saved, so the forms must save just what they're told.
import test_tabs
import ./helpers { open_screen, open_trip, pick, saved_trip }
import ../rules/example { id_of }
import ../rules/plan { Place, PlaceId }
import ../rules/rooming { Rules }
import ../rules/samples { group_of, hotel, venue_of }
import ../rules/web { Space, Traveler }

with test_tabs

test "the rules' form keeps the rules that aren't touched" {
  var trip = example.trip()
  trip.rules = Rules {
    mixing: :apart,
    elder_age: 70,
    most_elders: 3,
    wheelchairs_need_step_free: false,
    roommates_ride_together: false,
  }

  tab = open_trip(trip)
  tab.click("Rules")
  tab.click("Save")
  expect saved_trip(tab) == trip

  tab.click("Rules")
  tab.click("A wheelchair needs a step-free room")
  tab.click("Save")
  expect saved_trip(tab).rules == Rules { ..trip.rules, wheelchairs_need_step_free: true }
}

test "a room is step-free just when its form says so" {
  tab = open_screen(example.trip(), "Rooms")
  pick(tab, "Room 101")
  tab.click("Edit")
  tab.type("Beds", "4")
  tab.click("Save")
  expect saved_trip(tab).plan(hotel).places[PlaceId(0)]
    == Place { name: "Room 101", capacity: 4, is_step_free: true }

  tab.click("Edit")
  tab.click("Step-free")
  tab.click("Save")
  expect saved_trip(tab).plan(hotel).places[PlaceId(0)] == Place { name: "Room 101", capacity: 4 }

  tab.click("Add rooms")
  tab.type("How many", "2")
  tab.click("Step-free")
  tab.click("Add")
  expect saved_trip(tab).plan(hotel).places.values()[10..] == [
    Place { name: "Room 209", capacity: 2, is_step_free: true },
    Place { name: "Room 210", capacity: 2, is_step_free: true },
  ]
}

test "removing a room unplaces its guests, who keep their seats" {
  var trip = example.trip()
  for space in Space.all {
    expect trip.move(venue_of(space), group_of(trip, ["Sri", "Ayu"]), PlaceId(0))
  }

  tab = open_screen(trip, "Rooms")
  pick(tab, "Room 101")
  tab.click("Remove")
  saved = saved_trip(tab)
  expect saved.plan(hotel).places.values() == trip.plan(hotel).places.values()[1..]
  expect saved.plan(hotel).seats.is_empty() and saved.buses == trip.buses
}

test "correcting a traveler's sex is saved, and held against their room" {
  var trip = example.trip()
  expect trip.move(hotel, group_of(trip, ["Maya", "Yanti"]), PlaceId(2))
  maya = id_of(trip, "Maya")
  tab = open_trip(trip)
  tab.press_in("Maya", "enter")
  tab.click("Edit")
  tab.click("Man")
  tab.click("Save")
  tab.click("Done")
  expect saved_trip(tab).web.travelers[maya] == Traveler { ..trip.web.travelers[maya], sex: :man }
  expect tab.is_visible("Yanti and Maya have no family tie.")
}

test "removing several travelers removes them all, and the others keep their places" {
  var trip = example.trip()
  for space in Space.all {
    expect trip.move(venue_of(space), group_of(trip, ["Maya", "Yanti", "Tuti"]), PlaceId(0))
  }

  tab = open_trip(trip)
  tab.press_in("Maya", "enter")
  tab.press_in("Tuti", "space")
  tab.click("Remove from the trip")
  saved = saved_trip(tab)
  expect saved.everyone()
    == trip.everyone().filter(id => not group_of(trip, ["Maya", "Tuti"]).has(id))
  for space in Space.all {
    expect saved.plan(venue_of(space)).seats.keys() == [id_of(trip, "Yanti")]
  }
}
