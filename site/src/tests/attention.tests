// Needs attention names whoever has no bed or no seat, and gives the all clear only after that.
import test_tabs { BrowserTab, css, open_tab, role }
import ./helpers { attention, carry_out, open_trip, planeload, saved_trip }
import ../rules/example { pair_of }
import ../rules/samples { hotel, one_hotel }
import ../rules/web { Tie, Traveler }

with test_tabs

fn shown_screen(tab: BrowserTab) -> List<Text> { tab.texts(css("[role=tab][aria-selected=true]")) }

fn selected(tab: BrowserTab) -> List<Text> { tab.texts(css(".person[aria-pressed=true] .name")) }

test "a man who can't share the only room needs attention until he has a bed" {
  var trip = one_hotel(["Ani", "Dewi", "Sari"], rooms: [4], buses: [45])
  _ = trip.add_traveler(Traveler { name: "Budi", sex: :man, age: 52 })
  tab = open_trip(trip)
  expect attention(tab) == ["Nobody has a bed yet.", "Nobody has a seat yet."]
  expect tab.count(css(".problem")) == 0

  carry_out(tab, "Suggest rooms and buses")
  expect attention(tab) == ["1 traveler has no bed", "Budi"]
  tab.click(role(:tab, "Ties"))
  tab.click("Show on the board")
  expect shown_screen(tab) == ["Rooms"] and selected(tab) == ["Budi"]

  tab.click("Done")
  tab.click("Add rooms")
  tab.type("Beds", "1")
  tab.click("Add")
  carry_out(tab, "Place the rest")
  expect attention(tab) == ["Nothing does."]
  tab.click("Undo")
  expect attention(tab) == ["1 traveler has no bed", "Budi"]
}

test "a pair whom neither bus has two seats for needs attention, and is shown on Buses" {
  var trip =
    one_hotel(["Ani", "Dewi", "Sari", "Sri", "Ayu", "Maya"], rooms: [2, 2, 2], buses: [3, 3])
  pairs: List<List<Text>> = [["Ani", "Dewi"], ["Sari", "Sri"], ["Ayu", "Maya"]]
  for names in pairs {
    trip.tie(pair_of(trip, names[0], names[1]), Tie { room: :must })
  }

  tab = open_trip(trip)
  carry_out(tab, "Suggest rooms and buses")
  expect tab.texts(css(".tally p")) == ["6 of 6 have a bed", "4 of 6 have a seat"]
  left_out = saved_trip(tab).list(:bus, none).map(id => "{trip.web.travelers[id].name}")
  expect pairs.has(left_out)
  expect attention(tab) == ["2 travelers have no seat", left_out.join(" and ")]
  tab.click("Show on the board")
  expect shown_screen(tab) == ["Buses"] and selected(tab) == left_out
}

test "those without a bed are counted even where another card says why" {
  tab = open_tab("/")
  carry_out(tab, "Suggest rooms and buses")
  expect attention(tab) == [
    "5 travelers have no bed",
    "Fatimah, Nurul, Khadijah, Ratna and Putri",
    "A unit of 5 is too large for any room",
    "The largest has 4 beds. This chain of ties binds them:",
    "Tuti is an elder traveling alone",
    "No firm tie keeps a relative or a helper near.",
    "Sumarni needs a younger adult near",
    "No firm tie keeps a relative or a helper near who is 18 or more and isn't an elder.",
  ]
}

test "a late booking ends the all clear" {
  tab = open_trip(one_hotel(["Ani"], rooms: [4], buses: [45]))
  carry_out(tab, "Suggest rooms and buses")
  expect attention(tab) == ["Nothing does."]

  tab.click(role(:tab, "Ties"))
  tab.click("Add a traveler")
  tab.type("Name", "Rina")
  tab.type("Age", "30")
  tab.click("Woman")
  tab.click("Add")
  tab.click("Done")
  expect attention(tab) == ["1 traveler has no bed", "Rina", "1 traveler has no seat", "Rina"]
}

test "taking someone out of her room by hand ends the all clear" {
  tab = open_trip(one_hotel(["Ani", "Dewi"], rooms: [4], buses: [45]))
  carry_out(tab, "Suggest rooms and buses")
  tab.press_in("Dewi", "enter")
  tab.click("Take out of their room")
  tab.click("Done")
  expect attention(tab) == ["1 traveler has no bed", "Dewi"]
}

test "a long list of the unplaced is shortened, but they're all counted and all shown" {
  var trip = one_hotel([], rooms: [9], buses: [9])
  ids = List.filled_by(7, at => trip.add_traveler(Traveler { name: "P{at}", sex: :man, age: 40 }))
  expect trip.move(:bus, Set.of([ids[2]]), trip.buses.places.key_at(0))
  tab = open_trip(trip)
  expect attention(tab)
    == ["Nobody has a bed yet.", "6 travelers have no seat", "P0, P1, P3, P4 and 2 others"]
  tab.click("Show on the board")
  expect selected(tab) == ["P0", "P1", "P3", "P4", "P5", "P6"]
}

test "a trip with no travelers needs no attention" {
  trip = each(one_hotel([]), one_hotel([], rooms: [4], buses: [45]))
  expect attention(open_trip(trip)) == ["Nothing does."]
}

test "a second planeload is pasted from its manifest, and everyone without a bed is shown" {
  set_time_limit(120s)
  var trip = planeload()
  expect trip.move(hotel, Set.of([trip.everyone()[6]]), trip.plan(hotel).places.key_at(0))
  tab = open_trip(trip)
  tab.click("Paste a list")
  tab.paste("List", List.filled_by(448, at => "{at + 1}.\tLate {at}\tP\t40").join("\n"))
  tab.click("Add 448 travelers")
  expect saved_trip(tab).web.travelers.values()[448..].map(traveler => "{traveler.name}")
    == List.filled_by(448, at => "Late {at}")
  expect attention(tab)[..3] == [
    "895 travelers have no bed",
    "Pilgrim 0, Pilgrim 1, Pilgrim 2, Pilgrim 3 and 891 others",
    "Nobody has a seat yet.",
  ]

  tab.click("Show on the board")
  expect shown_screen(tab) == ["Rooms"] and selected(tab).size == 895
}

type Booking { has_bed: Bool, has_seat: Bool }
type Bookings = List<Booking> where it.size <= 5

// The claims stop at the list of problems, so this holds the panel itself to the rule.
test "the all clear is given just when everyone has a bed and a seat" (bookings: Bookings) {
  set_time_limit(5m)
  var trip = one_hotel([], rooms: [5], buses: [5])
  for booking in bookings {
    one = Set.of([trip.add_traveler(Traveler { name: "Ani", sex: :woman, age: 40 })])
    if booking.has_bed {
      expect trip.move(hotel, one, trip.plan(hotel).places.key_at(0))
    }

    if booking.has_seat { expect trip.move(:bus, one, trip.buses.places.key_at(0)) }
  }

  expect open_trip(trip).is_visible("Nothing does.")
    == bookings.all(booking => booking.has_bed and booking.has_seat)
}
