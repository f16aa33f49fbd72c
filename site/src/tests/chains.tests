// A unit that has no place is shown with the chain of ties that binds it.
import test_tabs { css, open_tab }
import ./helpers { open_trip }
import ../rules/example { pair_of }
import ../rules/plan { Place }
import ../rules/samples { one_hotel }
import ../rules/web { Tie }

with test_tabs

test "an oversized unit is shown with its chain, and what loosening each tie would leave" {
  tab = open_tab("/")
  expect tab.texts(css(".problem h3")) == [
    "A unit of 5 is too large for any room",
    "Tuti is an elder traveling alone",
    "Sumarni needs a younger adult near",
  ]
  expect tab.texts(css(".chain b"))
    == ["Fatimah – Nurul", "Nurul – Khadijah", "Khadijah – Ratna", "Ratna – Putri"]
  expect tab.texts(css(".chain .parts")) == ["1 + 4", "2 + 3", "3 + 2", "4 + 1"]
  expect tab.count(css(".parts.enough")) == 4
}

test "a unit that's too large for any step-free room is shown with its chain too" {
  var trip = example.trip()
  trip.loosen(pair_of(trip, "Nurul", "Khadijah"), :room)
  trip.tie(pair_of(trip, "Fajar", "Rizki"), Tie { room: :must })
  tab = open_trip(trip)
  expect tab.is_visible("Darmawan needs a step-free room, and none is large enough.")
  expect tab.texts(css(".chain b")) == ["Budi – Fajar", "Fajar – Rizki", "Rizki – Darmawan"]
  expect tab.texts(css(".chain .parts")) == ["1 + 3", "2 + 2", "3 + 1"]
  expect tab.count(css(".parts.enough")) == 0  // Sizes alone don't say if the rules would be kept.

  tab.click("Loosen Fajar – Rizki")
  expect tab.texts(css(".problem h3"))
    == ["Tuti is an elder traveling alone", "Sumarni needs a younger adult near"]
}

test "a unit that's too large for any bus shows the room ties in its chain too" {
  var trip = example.trip()
  trip.tie(pair_of(trip, "Aminah", "Dewi"), Tie { relation: :family, room: :must, bus: :must })
  trip.loosen(pair_of(trip, "Nurul", "Khadijah"), :room)
  trip.loosen(pair_of(trip, "Intan", "Halimah"), :bus)
  for id in trip.buses.places.keys() {
    expect trip.update_place(:bus, id, Place { name: "Car {Int(id)}", capacity: 3 })
  }

  tab = open_trip(trip)
  expect tab.is_visible("A unit of 4 is too large for any bus")
  expect tab.texts(css(".chain b")) == ["Aminah – Dewi", "Dewi – Budi", "Budi – Fajar"]
  expect tab.texts(css(".chain small"))
    == ["family, must share a room", "family, must share a bus", "family, must share a room"]
  expect tab.texts(css(".chain .parts")) == ["1 + 3", "2 + 2", "3 + 1"]

  tab.click("Loosen Dewi – Budi")
  expect tab.count(css(".chain")) == 0
}

test "a ring's chain leaves out the tie that closes it, and splits once another is loosened" {
  var trip = one_hotel(["Ani", "Rina", "Dewi", "Sari"], rooms: [2, 2], buses: [4])
  for (a, b) in [("Ani", "Rina"), ("Rina", "Dewi"), ("Dewi", "Sari"), ("Sari", "Ani")] {
    trip.tie(pair_of(trip, a, b), Tie { room: :must })
  }

  tab = open_trip(trip)
  expect tab.texts(css(".chain .parts")) == ["no split", "no split", "no split"]
  tab.click("Loosen Ani – Rina")
  expect tab.texts(css(".chain :is(b, .parts)"))
    == ["Ani – Sari", "1 + 3", "Sari – Dewi", "2 + 2", "Dewi – Rina", "3 + 1"]
}
