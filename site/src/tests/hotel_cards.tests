// Needs attention covers every hotel, whichever is shown.
import test_tabs { css, in_row, role }
import ./helpers {
  are_strands, attention, carry_out, choose_hotel, open_screen, open_trip, saved_trip, shown_hotel,
}
import ../rules/example { pair_of }
import ../rules/plan { Place, PlaceId }
import ../rules/samples { deal, madinah, makkah, two_hotels }
import ../rules/trip { Trip }
import ../rules/web { Tie, Traveler }

with test_tabs

test "a unit that's too large in one hotel gets a card for that one, and is red on Ties" {
  tab = open_trip(samples.chain_of_three())
  expect tab.count(css(".halo.oversized")) == 1
  carry_out(tab, "Suggest rooms and buses")
  expect saved_trip(tab).venues().map(venue => saved_trip(tab).plan(venue).seats.size) == [3, 0, 3]
  expect shown_hotel(tab) == "Makkah" and tab.count(css(".halo.oversized")) == 0
  expect tab.count(css(".problem")) == 1
    and attention(tab) == [
      "Nobody has a bed in Madinah yet.",
      "A unit of 3 is too large for any room in Madinah",
      "The largest has 2 beds. This chain of ties binds them:",
    ]

  expect tab.texts(css(".chain b")) == ["Ani – Dewi", "Dewi – Sari"]
  choose_hotel(tab, "Madinah")
  expect tab.count(css(".halo.oversized")) == 1

  before = saved_trip(tab)
  tab.click("Loosen Dewi – Sari")
  tab.click(role(:tab, "Ties"))
  carry_out(tab, "Place the rest")
  expect saved_trip(tab).plan(makkah) == before.plan(makkah)
  expect samples.rooms_of(saved_trip(tab), madinah) == [["Ani", "Dewi"], ["Sari"]]
  expect attention(tab) == ["Nothing does."]
  expect tab.is_visible("1 of 3 pairs of roommates kept from Makkah")
}

// All is well in Makkah and on the bus, and Madinah has every other kind of problem.
fn troubled_in_madinah() -> Trip {
  var trip = two_hotels(["Ani", "Dewi", "Sari"], [4], [2, 1], buses: [4])
  _ = trip.add_traveler(Traveler { name: "Tuti", sex: :woman, age: 70, uses_wheelchair: true })
  trip.tie(pair_of(trip, "Ani", "Dewi"), Tie { room: :must })
  _ = trip.update_place(makkah, PlaceId(0), Place {
    name: "Room 101",
    capacity: 4,
    is_step_free: true,
  })

  for venue in [makkah, :bus] { deal(edit trip, venue, [["Ani", "Dewi", "Sari", "Tuti"]]) }
  deal(edit trip, madinah, [["Ani", "Tuti"], ["Dewi"]])
  trip
}

test "each card about beds or rooms names its hotel, and an elder's appears once" {
  tab = open_trip(troubled_in_madinah())
  choose_hotel(tab, each("Makkah", "Madinah"))
  expect tab.texts(css(".problem h3")) == [
    "Ani and Dewi must share a room in Madinah",
    "Room 101 in Madinah breaks a rooming rule",
    "1 traveler has no bed in Madinah",
    "1 bed short in Madinah",
    "The rules allow no room in Madinah for Tuti",
    "Tuti is an elder traveling alone",
  ]
}

test "each card's link leads to its hotel" {
  (card, panel) = each(
    ("Ani and Dewi must share a room in Madinah", "Ani and Dewi"),
    ("Room 101 in Madinah breaks a rooming rule", "Room 101"),
    ("1 traveler has no bed in Madinah", "Sari"),
    ("The rules allow no room in Madinah for Tuti", "Tuti"),
  )

  tab = open_screen(troubled_in_madinah(), each("Ties", "Buses"))
  tab.click(in_row(card, "Show on the board"))
  expect shown_hotel(tab) == "Madinah" and tab.texts(css(".side-panel h2")) == [panel]
}

test "the button for a shortage adds rooms to the hotel that's short" {
  trip = troubled_in_madinah()
  tab = open_trip(trip)
  tab.click("Add rooms in Madinah to make up the shortage")
  tab.click("Add")
  expect shown_hotel(tab) == "Madinah" and saved_trip(tab).plan(madinah).places.size == 3
  expect saved_trip(tab).plan(makkah) == trip.plan(makkah)
}

test "the figures and the cut lines are the shown hotel's, and a tie's panel has every hotel" {
  tab = open_trip(troubled_in_madinah())
  expect tab.texts(css(".tally p")) == ["4 of 4 have a bed in Makkah", "4 of 4 have a seat"]
  expect are_strands(tab, ".parted", [])
  choose_hotel(tab, "Madinah")
  expect tab.texts(css(".tally p")) == ["3 of 4 have a bed in Madinah", "4 of 4 have a seat"]
  expect are_strands(tab, ".parted", ["Ani and Dewi must share a room"])

  tab.click(in_row("Ani and Dewi must share a room in Madinah", "Show on the board"))
  expect tab.texts(css(".side-panel .note"))[..2]
    == ["Makkah: Both are in Room 101.", "Madinah: Ani is in Room 101, and Dewi is in Room 102."]
}

test "an unmet wish is listed under its hotel, and leads there" {
  var trip = two_hotels(["Ani", "Dewi"], [2], [1, 1])
  trip.tie(pair_of(trip, "Ani", "Dewi"), Tie { room: :wish })
  deal(edit trip, makkah, [["Ani", "Dewi"]])
  deal(edit trip, madinah, [["Ani"], ["Dewi"]])
  tab = open_trip(trip)
  expect tab.texts(css(".side-panel h2"))
    == ["Needs attention", "Room wishes left unmet in Madinah"]
  tab.click(css(".entry"))
  expect shown_hotel(tab) == "Madinah"
}

test "the all clear needs a bed in every hotel" {
  var trip = two_hotels(["Ani"], [1], [1], buses: [1])
  lacking = each(0..4)
  for at, venue in trip.venues() {
    if at != lacking { deal(edit trip, venue, [["Ani"]]) }
  }

  expect attention(open_trip(trip)) == match lacking {
    0 => ["Nobody has a bed in Makkah yet."]
    1 => ["Nobody has a bed in Madinah yet."]
    2 => ["Nobody has a seat yet."]
    else => ["Nothing does."]
  }
}
