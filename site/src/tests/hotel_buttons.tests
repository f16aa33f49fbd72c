// Which hotels Suggest, Place the rest and Unplace everyone change, and what Place the rest asks.
import json
import test_tabs { css, open_tab, role }
import ./helpers { carry_out, choose_hotel, open_trip, question, saved_trip, shown_hotel }
import ../rules/example { id_of }
import ../rules/plan { Place, PlaceId }
import ../rules/samples { deal, madinah, makkah, rooms_of, two_hotels }
import ../rules/trip { Trip }
import ../rules/web { Traveler }

with test_tabs

fn placed(trip: Trip) -> List<Size> { trip.venues().map(venue => trip.plan(venue).seats.size) }

test "on Ties a button covers every plan as one step, and elsewhere just the one that's shown" {
  set_time_limit(120s)
  var trip = two_hotels(["Ani", "Dewi"], [2], [2], buses: [2])
  for venue in trip.venues() { deal(edit trip, venue, [["Ani"]]) }
  (screen, hotel, covered): (Str, Str, List<Int>) = each(
    ("Ties", "Makkah", [0, 1, 2]),
    ("Ties", "Madinah", [0, 1, 2]),
    ("Rooms", "Makkah", [0]),
    ("Rooms", "Madinah", [1]),
    ("Buses", "Madinah", [2]),
  )

  (button, count) =
    each((".primary", 2), (".halves > :first-child", 2), (".halves > :last-child", 0))
  tab = open_trip(trip)
  choose_hotel(tab, hotel)
  tab.click(role(:tab, screen))
  carry_out(tab, css(".side-panel section > {button}"))
  for at, venue in trip.venues() {
    plan = copy saved_trip(tab).plan(venue)
    expect if covered.has(at) { plan.seats.size == count } else { plan == trip.plan(venue) }
  }

  tab.click("Undo")
  expect saved_trip(tab) == trip and tab.is_disabled("Undo")
}

// The unit of three has been split over Madinah's rooms by hand, and Maya has booked late.
fn split_in_madinah() -> Trip {
  var trip = samples.chain_of_three()
  for venue in [makkah, :bus] { deal(edit trip, venue, [["Ani", "Dewi", "Sari"]]) }
  deal(edit trip, madinah, [["Ani", "Dewi"], ["Sari"]])
  _ = trip.add_traveler(Traveler { name: "Maya", sex: :woman, age: 40 })
  trip
}

test "Place the rest asks once about the beds in Madinah, and not at all when it's for Makkah" {
  trip = split_in_madinah()
  tab = open_trip(trip)
  carry_out(tab, "Place the rest")
  expect question(tab) == [
    "Take 3 travelers out?",
    "3 would lose their beds in Madinah: Ani, Dewi and Sari. Their places break a firm tie or a rule.",
  ]

  tab.click("Cancel")
  expect saved_trip(tab) == trip and tab.is_disabled("Undo")
  carry_out(tab, "Place the rest")
  carry_out(tab, "Take them out")
  expect question(tab) == [] and placed(saved_trip(tab)) == [4, 1, 4]
  expect rooms_of(saved_trip(tab), madinah) == [["Maya"]]
  tab.click("Undo")
  expect saved_trip(tab) == trip and tab.is_disabled("Undo")

  tab.click(role(:tab, "Rooms"))
  expect shown_hotel(tab) == "Makkah"
  carry_out(tab, "Place the rest")
  var expected = copy trip
  expect expected.move(makkah, Set.of([id_of(trip, "Maya")]), PlaceId(0))
  expect question(tab) == [] and saved_trip(tab) == expected
}

test "a yes for one hotel doesn't cover the same travelers' beds in another" {
  var trip = split_in_madinah()
  tab = open_trip(trip)
  carry_out(tab, "Place the rest")
  expect trip.move(makkah, Set.of([id_of(trip, "Sari")]), none)
  expect trip.update_place(makkah, PlaceId(0), Place { name: "Room 101", capacity: 2 })
  tab.store(:local, "trip", json.encode(trip))
  carry_out(tab, "Take them out")
  expect saved_trip(tab) == trip
    and question(tab) == [
      "Take 3 travelers out?",
      "2 would lose their beds in Makkah: Ani and Dewi. 3 would lose their beds in Madinah: Ani, Dewi and Sari. Their places break a firm tie or a rule.",
    ]

  carry_out(tab, "Take them out")
  expect placed(saved_trip(tab)) == [1, 1, 4]
}

test "the question stays if another tab removes a hotel that only an earlier one named" {
  var trip = split_in_madinah()
  expect trip.move(makkah, Set.of([id_of(trip, "Sari")]), none)
  expect trip.update_place(makkah, PlaceId(0), Place { name: "Room 101", capacity: 2 })
  tab = open_trip(trip)
  carry_out(tab, "Place the rest")
  tab.click("Cancel")

  tab.click(role(:tab, "Rooms"))
  carry_out(tab, "Place the rest")
  other = open_tab("/")
  choose_hotel(other, "Madinah")
  other.click("Remove hotel")
  expect question(tab)[0] == "Take 2 travelers out?"
}

test "the question goes if another tab removes the hotel that it names, and can be asked again" {
  trip = split_in_madinah()
  tab = open_trip(trip)
  other = open_tab("/")
  for it in [tab, other] { choose_hotel(it, "Madinah") }
  tab.click(role(:tab, each("Ties", "Rooms")))
  carry_out(tab, "Place the rest")
  other.click("Remove hotel")
  expect question(tab) == [] and shown_hotel(tab) == "Makkah" and placed(saved_trip(tab)) == [3, 3]

  other.click("Undo")
  choose_hotel(tab, "Madinah")
  carry_out(tab, "Place the rest")
  expect question(tab)[0] == "Take 3 travelers out?" and saved_trip(tab) == trip
}
