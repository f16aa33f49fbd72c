// Place the rest asks before it leaves anyone without the bed or the seat that they had.
import json
import test_tabs { css }
import uuid
import ./helpers { carry_out, open_trip, planeload, question, saved_trip }
import ../rules/example { id_of, pair_of }
import ../rules/plan { Place, PlaceId }
import ../rules/samples { Sample, deal, group_of, hotel, one_hotel, venue_of }
import ../rules/trip { Trip }
import ../rules/web { Name, Space, Tie }
import ../words

with test_tabs

const family: List<Name> = ["Ani", "Dewi", "Sari", "Rina", "Wati"]

// A family that's too large for either room has been split over both, and Maya has booked late.
fn split_by_hand() -> Trip {
  var trip = one_hotel(family + ["Maya"], rooms: [3, 3], buses: [10])
  for at in 1..5 {
    trip.tie(pair_of(trip, family[at - 1], family[at]), Tie { room: :must })
  }

  deal(edit trip, hotel, [["Ani", "Dewi", "Sari"], ["Rina", "Wati"]])
  deal(edit trip, :bus, [["Ani", "Dewi", "Sari", "Rina", "Wati"]])
  trip
}

test "a family that was split by hand keeps its beds until the agent says to take them out" {
  trip = split_by_hand()
  tab = open_trip(trip)
  carry_out(tab, "Place the rest")
  expect saved_trip(tab) == trip
  expect question(tab) == [
    "Take 5 travelers out?",
    "5 would lose their beds: Ani, Dewi, Sari, Rina and Wati. Their places break a firm tie or a rule.",
  ]

  if each(true, false) { tab.click("Cancel") } else { tab.press("escape") }
  expect saved_trip(tab) == trip and question(tab) == [] and tab.is_disabled("Undo")

  carry_out(tab, "Place the rest")
  carry_out(tab, "Take them out")
  expect saved_trip(tab).plan(hotel).seats.keys() == [id_of(trip, "Maya")]
  expect saved_trip(tab).buses.seats.size == 6
  tab.click("Undo")
  expect saved_trip(tab) == trip and tab.is_disabled("Undo")
}

test "once their chain is loosened, nothing is asked and none of them moves" {
  var trip = split_by_hand()
  trip.loosen(pair_of(trip, "Sari", "Rina"), :room)
  tab = open_trip(trip)
  carry_out(tab, "Place the rest")
  expect question(tab) == []
  expect trip.move(hotel, group_of(trip, ["Maya"]), PlaceId(1))
  expect trip.move(:bus, group_of(trip, ["Maya"]), PlaceId(0))
  expect saved_trip(tab) == trip
}

// The claims stop at `arranging.arrange`, so this holds the button itself to the rule.
test "whatever was placed by hand, it asks just if someone would lose out, and names them" (
  sample: Sample,
) {
  set_time_limit(5m)
  before = sample.trip()
  tab = open_trip(before)
  if not tab.is_visible("Place the rest") or tab.is_disabled("Place the rest") { return }
  carry_out(tab, "Place the rest")
  asked = question(tab).join(" ")
  if not asked.is_empty() {
    expect saved_trip(tab) == before
    carry_out(tab, "Take them out")
  }

  after = saved_trip(tab)
  var has_anyone_lost = false
  for space in Space.all {
    lost =
      after.list(venue_of(space), none).filter(id => before.plan(venue_of(space)).seats.has(id))
    expect asked.contains("would lose their {space.slot}") == not lost.is_empty()
    if lost.is_empty() { continue }
    has_anyone_lost = true
    places = if lost.size == 1 { space.slot } else { "{space.slot}s" }
    expect asked.contains("{lost.size} would lose their {places}: {words.names(before, lost)}.")
  }

  expect has_anyone_lost == not asked.is_empty()
}

test "beds and seats are counted apart, and a long list is shortened" {
  var trip = split_by_hand()
  maya = id_of(trip, "Maya")
  trip.tie(pair_of(trip, "Wati", "Maya"), Tie { room: :must })
  expect trip.move(hotel, Set.of([maya]), PlaceId(1))
  expect trip.move(:bus, group_of(trip, ["Ani", "Dewi", "Sari", "Rina"]), none)
  expect trip.update_place(:bus, PlaceId(0), Place { name: "Car", capacity: 4 })
  tab = open_trip(trip)
  carry_out(tab, "Place the rest")
  expect question(tab) == [
    "Take 6 travelers out?",
    "6 would lose their beds: Ani, Dewi, Sari, Rina and 2 others. 1 would lose their seat: Wati. Their places break a firm tie or a rule.",
  ]
}

test "Suggest doesn't ask" {
  tab = open_trip(split_by_hand())
  carry_out(tab, "Suggest rooms and buses")
  expect question(tab) == [] and saved_trip(tab).plan(hotel).seats.size == 1
}

test "a yes covers only those who were named, whatever another tab has done meanwhile" {
  var trip = split_by_hand()
  tab = open_trip(trip)
  carry_out(tab, "Place the rest")
  trip.tie(pair_of(trip, "Wati", "Maya"), Tie { room: :must })
  has_maya_a_bed = each(true, false)
  if has_maya_a_bed {
    expect trip.move(hotel, group_of(trip, ["Maya"]), PlaceId(1))
  }

  tab.store(:local, "trip", json.encode(trip))

  carry_out(tab, "Take them out")
  if has_maya_a_bed {
    expect saved_trip(tab) == trip and question(tab)[0] == "Take 6 travelers out?"
    carry_out(tab, "Take them out")
  }

  expect question(tab) == [] and saved_trip(tab).web == trip.web
  expect saved_trip(tab).plan(hotel).seats.is_empty() and saved_trip(tab).buses.seats.size == 6
}

test "a yes does nothing to a trip that has replaced the one it was about" {
  var trip = split_by_hand()
  tab = open_trip(trip)
  carry_out(tab, "Place the rest")
  trip.id = uuid.max_value
  tab.store(:local, "trip", json.encode(trip))
  carry_out(tab, "Take them out")
  expect saved_trip(tab) == trip
  expect tab.is_visible("Another tab replaced the trip, so nobody was taken out.")
}

test "a planeload's couples are all counted when a new rule parts them" {
  set_time_limit(120s)
  var trip = planeload()
  for household in 0..64 {
    couple = trip.everyone()[household * 7..household * 7 + 2]
    expect trip.move(hotel, Set.of(couple), PlaceId(household * 3))
  }

  trip.rules.mixing = :apart
  tab = open_trip(trip)
  carry_out(tab, "Place the rest")
  expect question(tab)[1].starts_with(
    "128 would lose their beds: Pilgrim 0, Pilgrim 1, Pilgrim 7, Pilgrim 8 and 124 others."
  )
  carry_out(tab, "Take them out")
  expect tab.texts(css(".tally p")) == ["320 of 448 have a bed", "448 of 448 have a seat"]
}
