// In each hotel after the first, the buttons keep together those who shared a room just before.
import json
import test_tabs { BrowserTab, css }
import ./helpers { carry_out, choose_hotel, open_screen, open_trip, saved_trip }
import ../rules/example { pair_of }
import ../rules/plan { Capacity }
import ../rules/samples { deal, madinah, makkah, rooms_of, two_hotels }
import ../rules/trip { Trip }
import ../rules/venue { HotelId, Venue }
import ../rules/web { Name, Tie }

with test_tabs

const six: List<Name> = ["Ani", "Dewi", "Sari", "Rina", "Wati", "Maya"]

fn figure(tab: BrowserTab) -> Text { tab.texts(css(".roommates")).join("") }

fn two_pairs() -> Trip {
  var trip = two_hotels(six[..4], [2, 2], [2, 2])
  deal(edit trip, makkah, [["Ani", "Rina"], ["Dewi", "Sari"]])
  trip
}

test "every press keeps Makkah's pairs, and the first hotel has no figure" {
  tab = open_screen(two_pairs(), "Rooms")
  choose_hotel(tab, "Madinah")
  expect figure(tab) == "0 of 2 pairs of roommates kept from Makkah"
  for _ in 0..8 {
    carry_out(tab, "Suggest rooms")
    expect rooms_of(saved_trip(tab), madinah) == [["Ani", "Rina"], ["Dewi", "Sari"]]
    expect figure(tab) == "2 of 2 pairs of roommates kept from Makkah"
  }

  choose_hotel(tab, "Makkah")
  expect figure(tab) == ""
}

test "one wish outweighs both pairs, and is unmet only in Makkah" {
  var trip = two_pairs()
  deal(edit trip, madinah, [["Ani", "Rina"], ["Dewi", "Sari"]])
  trip.tie(pair_of(trip, "Ani", "Dewi"), Tie { room: :wish })
  tab = open_screen(trip, "Rooms")
  choose_hotel(tab, "Madinah")
  carry_out(tab, "Suggest rooms")
  expect rooms_of(saved_trip(tab), madinah) == [["Ani", "Dewi"], ["Sari", "Rina"]]
  expect figure(tab) == "0 of 2 pairs of roommates kept from Makkah"
  expect saved_trip(tab).plan(makkah) == trip.plan(makkah)
  expect tab.texts(css(".side-panel h2, .entry b"))
    == ["Needs attention", "Room wishes left unmet in Makkah", "Ani and Dewi"]
  expect tab.texts(css(".problem h3")) == ["4 seats short"]
}

test "in rooms of other sizes, as many pairs are kept as can be" {
  (sizes, kept): (List<Capacity>, Int) = each(([4, 2], 4), ([2, 2, 2], 2))
  var trip = two_hotels(six, [3, 3], sizes)
  deal(edit trip, makkah, [["Ani", "Sari", "Wati"], ["Dewi", "Rina", "Maya"]])
  tab = open_screen(trip, "Rooms")
  choose_hotel(tab, "Madinah")
  carry_out(tab, "Suggest rooms")
  expect tab.texts(css(".tally.room p")) == ["6 of 6 have a bed in Madinah"]
  expect figure(tab) == "{kept} of 6 pairs of roommates kept from Makkah"
}

test "a third hotel follows the second, and the first once the second is removed" {
  var trip = two_pairs()
  deal(edit trip, madinah, [["Ani", "Dewi"], ["Sari", "Rina"]])
  expect trip.add_hotel(HotelId(2), "Jeddah", rooms: copy trip.plan(makkah))
  jeddah = Venue.hotel(HotelId(2))
  tab = open_screen(trip, "Rooms")
  choose_hotel(tab, "Jeddah")
  carry_out(tab, "Suggest rooms")
  expect rooms_of(saved_trip(tab), jeddah) == rooms_of(trip, madinah)
  expect figure(tab) == "2 of 2 pairs of roommates kept from Madinah"

  choose_hotel(tab, "Madinah")
  tab.click("Remove hotel")
  choose_hotel(tab, "Jeddah")
  expect figure(tab) == "0 of 2 pairs of roommates kept from Makkah"
}

test "on Ties, each hotel follows the new plan of the one before" {
  var trip = two_hotels(six, [2, 2, 2], [2, 2, 2])
  deal(edit trip, makkah, [["Ani"], ["Dewi"]])
  expect trip.add_hotel(HotelId(2), "Jeddah", rooms: copy trip.plan(makkah))
  tab = open_trip(trip)
  carry_out(tab, each("Suggest rooms and buses", "Place the rest"))
  saved = saved_trip(tab)
  expect saved.plan(makkah).seats.size == 6
  for venue in saved.venues()[1..3] { expect rooms_of(saved, venue) == rooms_of(saved, makkah) }
}

test "a planeload keeps all its pairs in rooms that match, and Place the rest puts them back" {
  set_time_limit(120s)
  trip = samples.dealt_planeload(each(1, 2))
  tab = open_screen(trip, "Rooms")
  choose_hotel(tab, "Madinah")
  carry_out(tab, "Suggest rooms")
  expect tab.texts(css(".tally.room p")) == ["440 of 440 have a bed in Madinah"]
  expect figure(tab) == "520 of 520 pairs of roommates kept from Makkah"

  var half = saved_trip(tab)
  expect half.move(madinah, Set.of(half.everyone()[..220]), none)
  tab.store(:local, "trip", json.encode(half))
  carry_out(tab, "Place the rest")
  expect figure(tab) == "520 of 520 pairs of roommates kept from Makkah"
}
