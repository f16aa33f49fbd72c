import ./plan { Capacity, Place }
import ./samples { hotel }
import ./web { Age, Sex, Traveler }

// One room, in which the first `placed` of these guests have been put by hand.
fn one_room(beds: Capacity, guests: [(Sex, Age)], placed: Size) -> Trip {
  var trip = Trip("One room")
  room = trip.add_place(hotel, Place { name: "Room", capacity: beds })
  for (sex, age) in guests { _ = trip.add_traveler(Traveler { name: "P", sex, age }) }
  _ = trip.move(hotel, Set.of(trip.everyone()[..placed]), room)
  trip
}

fn ages_after_trading(trip: Trip, fixed: Set<TravelerId> = Set()) -> List<Int> {
  var plan = copy trip.plan(hotel)
  trade(trip, hotel, edit plan, fixed)
  plan.seats.keys().map(id => Int(trip.web.travelers[id].age)).sorted()
}

test "elders replace the young for as long as the rules allow, unless those are fixed" {
  ages: List<Age> = [30, 31, 32, 70, 71, 72]
  trip = one_room(3, ages.map(age => (Sex.woman, age)), 3)
  expect ages_after_trading(trip) == [32, 70, 71]
  expect ages_after_trading(trip, fixed: trip.plan(hotel).placed()) == [30, 31, 32]
}

test "an old man replaces a woman only if she's alone, and other men can then join him" {
  guests: List<(Sex, Age)> = [(:woman, 30), (:woman, 31), (:man, 40), (:man, 80)]
  expect ages_after_trading(one_room(2, guests, 2)) == [30, 31]
  expect ages_after_trading(one_room(2, guests[1..], 1)) == [40, 80]
}
