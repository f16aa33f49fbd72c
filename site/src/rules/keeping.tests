import ./plan { Place }
import ./samples { Sample, hotel, venue_of }
import ./web { Sex, Space, Tie, Traveler }

test "a unit that's all in one place loses it only if it can't share with those who stay" (
  sample: Sample,
  space: Space,
) {
  trip = sample.trip()
  (present, kept) = (trip.plan(venue_of(space)), keepable(trip, venue_of(space)))
  for unit in trip.units(space) {
    id = present.place_of(unit.members[0]) else continue
    if unit.members.any(member => present.place_of(member) != id) { continue }
    stayed = trip.list(venue_of(space), id).filter(guest => kept.place_of(guest) == id)
    expect kept.place_of(unit.members[0]) == id
      or not trip.suits(space, present.places[id], stayed + unit.members)
  }
}

test "a unit is kept only in a place that one of its members has" (sample: Sample, space: Space) {
  trip = sample.trip()
  kept = keepable(trip, venue_of(space))
  for unit in trip.units(space) {
    id = kept.place_of(unit.members[0]) else continue
    expect unit.members.any(member => trip.plan(venue_of(space)).place_of(member) == id)
  }
}

test "a man who's parted from his helper doesn't turn the women out of their room" {
  var trip = Trip("Four")
  room = trip.add_place(hotel, Place { name: "Quad", capacity: 4 })
  men = List.filled_by(2, _ => trip.add_traveler(Traveler { name: "M", sex: :man, age: 40 }))
  women = List.filled_by(2, _ => trip.add_traveler(Traveler { name: "W", sex: :woman, age: 40 }))
  trip.tie(Pair { first: men[0], second: men[1] }, Tie { relation: :helper, room: :must })
  expect trip.move(hotel, Set.of(women + [men[0]]), room)
  expect keepable(trip, hotel).list(trip.everyone(), room) == women
}

test "one man in a room of three women is the one who leaves it" {
  var trip = Trip("Four")
  room = trip.add_place(hotel, Place { name: "Quad", capacity: 4 })
  man = trip.add_traveler(Traveler { name: "M", sex: :man, age: 40 })
  women = List.filled_by(3, _ => trip.add_traveler(Traveler { name: "W", sex: :woman, age: 40 }))
  expect trip.move(hotel, Set.of(women + [man]), room)
  expect keepable(trip, hotel).list(trip.everyone(), room) == women
}

type Party { sex: Sex, is_pair: Bool }
type Parties = List<Party> where it.size <= 5

test "a mixed room stays with the more numerous sex, whoever was booked first" (parties: Parties) {
  var trip = Trip("Mixed")
  room = trip.add_place(hotel, Place { name: "Hall", capacity: 10 })
  for party in parties {
    traveler = Traveler { name: "P", sex: party.sex, age: 40 }
    first = trip.add_traveler(traveler)
    if party.is_pair {
      trip.tie(Pair { first, second: trip.add_traveler(traveler) }, Tie { room: :must })
    }
  }

  expect trip.move(hotel, Set.of(trip.everyone()), room)
  women = trip.web.travelers.count((_, traveler) => traveler.sex == :woman)
  expect keepable(trip, hotel).seats.size == max(women, trip.web.travelers.size - women)
}
