// Adding, editing and removing travelers.
import test_tabs { css, open_tab }
import ./helpers { carry_out, open_trip, saved_trip }
import ../rules/example { id_of }
import ../rules/plan { PlaceId }
import ../rules/samples { group_of, hotel, venue_of }
import ../rules/web { Space, Traveler }

with test_tabs

test "a traveler is added only once the form is whole, and can then be edited" {
  tab = open_tab("/")
  tab.click("Add a traveler")
  tab.type("Name", "   ")
  tab.type("Age", "121")
  tab.click("Add")
  expect tab.count(css(".field-error")) == 3 and tab.count(css(".person")) == 30

  tab.type("Name", " Mbah Karto ")
  tab.type("Age", "88")
  tab.click("Man")
  tab.click("Add")
  expect tab.texts(css(".profile p")) == ["Man, 88"]
  spot = saved_trip(tab).web.travelers[id_of(saved_trip(tab), "Mbah Karto")].spot

  tab.click("Edit")
  tab.click("Uses a wheelchair")
  tab.click("Save")
  expect saved_trip(tab).web.travelers.values().last()
    == Traveler { name: "Mbah Karto", sex: :man, age: 88, uses_wheelchair: true, spot }
}

test "a double click draws a traveler just there" {
  tab = open_tab("/")
  tab.point_at(css("#board"), 560.0, 260.0)
  tab.double_click(css("#board"))
  tab.type("Name", "Ani")
  tab.type("Age", "30")
  tab.click("Woman")
  tab.click("Add")
  spot = saved_trip(tab).web.travelers[id_of(saved_trip(tab), "Ani")].spot
  expect (spot.x - 560).abs() <= 2 and (spot.y - 260).abs() <= 2
}

test "correcting a traveler's sex is saved, and held against their room" {
  var trip = example.trip()
  expect trip.move(hotel, group_of(trip, ["Maya", "Yanti"]), PlaceId(2))
  maya = id_of(trip, "Maya")
  tab = open_trip(trip)
  tab.press_in("Maya", "enter")
  tab.click("Edit")
  tab.click("Man")
  tab.click("Save")
  tab.click("Done")
  expect saved_trip(tab).web.travelers[maya] == Traveler { ..trip.web.travelers[maya], sex: :man }
  expect tab.is_visible("Yanti and Maya have no family tie.")
}

test "removing a traveler frees their places and ties, and Undo brings it all back" {
  tab = open_tab("/")
  carry_out(tab, "Suggest rooms and buses")
  before = saved_trip(tab)
  tab.press_in("Dewi", "enter")
  expect tab.texts(css(".entry b")) == ["Aminah", "Budi", "Lestari"]
  expect tab.texts(css(".entry small")) == [
    "Family, must share a room",
    "Family, must share a bus",
    "Companions, would like to share a room",
  ]
  tab.click("Remove")
  expect tab.texts(css(".tally p")) == ["24 of 29 have a bed", "29 of 29 have a seat"]
  expect tab.is_visible("Aminah is an elder traveling alone")
  tab.click("Undo")
  expect saved_trip(tab) == before
}

test "removing several travelers removes them all, and the others keep their places" {
  var trip = example.trip()
  for space in Space.all {
    expect trip.move(venue_of(space), group_of(trip, ["Maya", "Yanti", "Tuti"]), PlaceId(0))
  }

  tab = open_trip(trip)
  tab.press_in("Maya", "enter")
  tab.press_in("Tuti", "space")
  tab.click("Remove from the trip")
  saved = saved_trip(tab)
  expect saved.everyone()
    == trip.everyone().filter(id => not group_of(trip, ["Maya", "Tuti"]).has(id))
  for space in Space.all {
    expect saved.plan(venue_of(space)).seats.keys() == [id_of(trip, "Yanti")]
  }
}
