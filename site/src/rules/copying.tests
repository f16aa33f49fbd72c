import ./example
import ./samples { deal, madinah, makkah, two_hotels }
import ./web { Tie, Traveler }

// Aminah's triple is the step-free one, which Madinah lists last.
fn matching() -> Trip {
  var trip = two_hotels(["Ani", "Dewi", "Sari", "Maya"], [3, 2], [2, 3])
  _ = trip.add_traveler(Traveler { name: "Aminah", sex: :woman, age: 80, uses_wheelchair: true })
  for venue in [makkah, madinah] {
    _ = trip.add_place(venue, Place { name: "Ground", capacity: 3, is_step_free: true })
  }

  deal(edit trip, makkah, [["Ani"], ["Dewi"], ["Sari", "Aminah"]])
  trip
}

test "each room's guests get a room of the same kind, and the unplaced stay so" {
  trip = matching()
  plan = copied(trip, madinah, trip.plan(makkah)) else panic("the rooms match")
  expect trip.everyone().map(id => plan.place_of(id))
    == [PlaceId(1), PlaceId(0), PlaceId(2), none, PlaceId(2)]
}

test "there's no copy if a room has no match, or the plan breaks a tie" {
  var trip = matching()
  if each(true, false) {
    expect trip.update_place(madinah, PlaceId(2), Place { name: "Ground", capacity: 3 })
  } else {
    trip.tie(example.pair_of(trip, "Ani", "Dewi"), Tie { room: :must })
  }

  expect copied(trip, madinah, trip.plan(makkah)) is none
}
