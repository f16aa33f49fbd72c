import ./example { id_of, pair_of }
import ./samples { Sample, hotel, venue_of }

fn unit_sizes(trip: Trip, space: Space) -> List<Size> {
  trip.units(space).map(unit => unit.size()).filter(size => size > 1)
}

test "those who must share a room ride together too, unless the rules say otherwise" {
  var trip = example.trip()
  expect unit_sizes(trip, :room) == [2, 2, 2, 5, 2, 2, 2, 2, 2]
  expect unit_sizes(trip, :bus) == [4, 3, 5, 3, 4, 2, 2, 2]
  trip.rules.roommates_ride_together = false
  expect unit_sizes(trip, :bus) == [2, 2, 2, 2, 2]
}

test "a traveler who leaves frees a bed and a seat, which a newcomer doesn't inherit" {
  var trip = example.trip()
  maya = id_of(trip, "Maya")
  for space in Space.all {
    expect trip.move(venue_of(space), Set.of([maya]), PlaceId(0))
  }

  trip.remove_traveler(maya)
  expect not trip.move(hotel, Set.of([maya]), PlaceId(0))
  _ = trip.add_traveler(Traveler { name: "Ani", sex: :woman, age: 30 })
  for space in Space.all { expect trip.list(venue_of(space), PlaceId(0)) == [] }
}

test "a saved trip reads back, but not one that has been made to overfill a room" {
  var trip = Trip("Small")
  room = trip.add_place(hotel, Place { name: "201", capacity: 2 })
  guests = List.filled_by(2, _ => trip.add_traveler(Traveler { name: "Ani", sex: :woman, age: 30 }))
  expect trip.move(hotel, Set.of(guests), room)
  saved = json.encode(trip)
  expect json.try_decode<Trip>(saved) == trip
  expect json.try_decode<Trip>(saved.replace(`"capacity":2`, `"capacity":1`)) is none
}

test "a file is refused if a bed is a stranger's, is in no room, or is someone's second" {
  var trip = Trip("Small")
  rooms = List.filled_by(2, at => trip.add_place(hotel, Place { name: "20{at}", capacity: 2 }))
  ani = trip.add_traveler(Traveler { name: "Ani", sex: :woman, age: 30 })
  expect trip.move(hotel, Set.of([ani]), rooms[0])
  saved = json.encode(trip)
  expect json.try_decode<Trip>(saved.replace("[[0,0]]", "[[0,1]]")) is not none
  for seats in ["[[7,0]]", "[[0,7]]", "[[0,0],[0,1]]"] {
    expect json.try_decode<Trip>(saved.replace("[[0,0]]", seats)) is none
  }
}

test "any trip reads back as it was saved" (sample: Sample) {
  expect json.try_decode<Trip>(json.encode(sample.trip())) == sample.trip()
}

test "loosening a bus tie gives up the room only if the room is what made it firm" {
  var trip = example.trip()
  trip.rules.roommates_ride_together = each(true, false)
  pair = pair_of(trip, "Aminah", "Dewi")
  trip.tie(pair, Tie { relation: :family, room: :must, bus: :must })
  trip.loosen(pair, :bus)
  expect trip.web.ties[pair] == Tie {
    relation: :family,
    room: if trip.rules.roommates_ride_together { :wish } else { :must },
    bus: :wish,
  }
}

test "loosening a tie that isn't firm makes up no wish" {
  var trip = example.trip()
  trip.loosen(pair_of(trip, "Dewi", "Budi"), :room)
  expect trip == example.trip()
}
