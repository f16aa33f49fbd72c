import random
import ./arranging { arrange }
import ./example { id_of, pair_of }
import ./plan { Capacity, Place, PlaceId }
import ./rooming { Mixing, Rules }
import ./samples { Beds, Journey, Sample, Who, hotel, madinah, madinah_id, makkah, venue_of }
import ./web { Pair, Sex, Space, Tie, Traveler, TravelerId }

fn wishes_met(trip: Trip, space: Space, seats: Map<TravelerId, PlaceId>) -> Int {
  trip.web.ties.count((pair, tie) => {
    is_together = seats.has(pair.first) and seats.get(pair.first) == seats.get(pair.second)
    tie.need(space) == :wish and not trip.is_firm(tie, space) and is_together
  })
}

test "the example's oversized unit is left whole and unplaced" {
  trip = example.trip()
  unplaced = suggest(trip, hotel, :afresh, 1).list(trip.everyone(), none)
  expect unplaced.map(id => trip.web.travelers[id].name)
    == ["Fatimah", "Nurul", "Khadijah", "Ratna", "Putri"]
}

test "once that unit is loosened, everyone has a bed" {
  seed = each(1, 2, 3)
  var trip = example.trip()
  trip.loosen(pair_of(trip, "Nurul", "Khadijah"), :room)
  expect suggest(trip, hotel, :afresh, seed).seats.size == 30
}

test "filling in keeps who's placed, and brings the rest of a unit to them" {
  var trip = example.trip()
  expect trip.move(hotel, Set.of([id_of(trip, "Maya")]), PlaceId(9))
  expect trip.move(hotel, Set.of([id_of(trip, "Ilham")]), PlaceId(0))
  plan = suggest(trip, hotel, :around_those_placed, 1)
  expect plan.place_of(id_of(trip, "Maya")) == PlaceId(9)
  expect plan.place_of(id_of(trip, "Ilham")) == PlaceId(0)
  expect plan.place_of(id_of(trip, "Usman")) == PlaceId(0)
}

test "gathering a half-placed unit doesn't push out a unit that's all there" {
  var trip = example.trip()
  expect trip.move(hotel, Set.of([id_of(trip, "Budi"), id_of(trip, "Zaki")]), PlaceId(9))
  plan = suggest(trip, hotel, :around_those_placed, 1)
  expect plan.place_of(id_of(trip, "Zaki")) == PlaceId(9)
  expect plan.place_of(id_of(trip, "Budi")) is some(id) and id != PlaceId(9)
}

test "the last seat goes to an elder" {
  seed = each(1, 2, 3)
  var trip = Trip("Short of seats")
  for age in [30, 80, 40] {
    _ = trip.add_traveler(Traveler { name: "{age}", sex: :man, age })
  }

  _ = trip.add_place(:bus, Place { name: "Taxi", capacity: 1 })
  expect suggest(trip, :bus, :afresh, seed).seats.keys() == [id_of(trip, "80")]
}

test "a couple is given the double, and not the quad" {
  var trip = Trip("Two")
  for name in ["Sri", "Ayu"] {
    _ = trip.add_traveler(Traveler { name, sex: :woman, age: 40 })
  }

  _ = trip.add_place(hotel, Place { name: "Quad", capacity: 4 })
  double = trip.add_place(hotel, Place { name: "Double", capacity: 2 })
  expect suggest(trip, hotel, :afresh, each(1, 2, 3)).head_count(double) == 2
}

test "three women get the triple and two men the double, whoever got there first" {
  var trip = Trip("Five")
  for (sex, age) in [(Sex.man, 30), (:man, 70), (:woman, 30), (:woman, 30), (:woman, 30)] {
    _ = trip.add_traveler(Traveler { name: "P", sex, age })
  }

  for capacity in [3, 2] { _ = trip.add_place(hotel, Place { name: "R", capacity }) }
  expect suggest(trip, hotel, :afresh, each(1..=10)).seats.size == 5
}

test "the only step-free room goes to the men if that gets an elder a bed" {
  var trip = Trip("Five")
  for (sex, age) in [(Sex.man, 70), (:woman, 30), (:man, 30), (:woman, 30)] {
    _ = trip.add_traveler(Traveler { name: "P", sex, age, uses_wheelchair: true })
  }

  _ = trip.add_traveler(Traveler { name: "P", sex: :woman, age: 30 })
  _ = trip.add_place(hotel, Place { name: "Triple", capacity: 3, is_step_free: true })
  _ = trip.add_place(hotel, Place { name: "Single", capacity: 1 })
  expect merit(trip, :room, suggest(trip, hotel, :afresh, each(1..=10)).seats) == (3, 1, 0)
}

type Person { sex: Sex, is_elder: Bool, uses_wheelchair: Bool }

fn small_trip(
  people: [Person],
  ties: [(Who, Who, Tie)],
  places: [(Beds, Bool)],
  mixing: Mixing,
) -> Trip {
  var trip = Trip("Small", rules: Rules { mixing })
  for person in people {
    age = if person.is_elder { 70 } else { 30 }
    _ = trip.add_traveler(Traveler {
      name: "P",
      sex: person.sex,
      age,
      uses_wheelchair: person.uses_wheelchair,
    })
  }

  for (a, b, tie) in ties {
    if Pair.between(TravelerId(a), TravelerId(b)) is some(pair) { trip.tie(pair, tie) }
  }

  for (capacity, is_step_free) in places {
    for space in Space.all {
      _ = trip.add_place(venue_of(space), Place { name: "R", capacity, is_step_free })
    }
  }

  trip
}

// What a suggestion aims for, in order: people placed, elders placed and wishes met.
fn merit(trip: Trip, space: Space, seats: Map<TravelerId, PlaceId>) -> (Int, Int, Int) {
  (
    seats.size,
    seats.count((id, _) => trip.web.travelers[id].age >= 65),
    wishes_met(trip, space, seats),
  )
}

// `suggest` and its claim both go by `worth`, so they wouldn't notice if it miscounted.
test "a plan's worth is its merit" (sample: Sample, space: Space) {
  trip = sample.trip()
  found = worth(trip, venue_of(space), Plan(), trip.plan(venue_of(space)))
  expect (Int(found.people), Int(found.elders), Int(found.wishes))
    == merit(trip, space, trip.plan(venue_of(space)).seats)
}

// Every way to give each traveler one of the places, or none, that's allowed and leaves `kept`
// where they are. A locked place has to have just those whom it has now.
fn allowed_plans(trip: Trip, venue: Venue, kept: Plan) -> List<Map<TravelerId, PlaceId>> {
  places = trip.plan(venue).places
  firm = trip.firm_pairs(venue.space())
  var found = List<Map<TravelerId, PlaceId>>()
  for code in 0..(places.size + 1).pow(trip.web.travelers.size) {
    var seats = Map<TravelerId, PlaceId>()
    for at, id in trip.everyone() {
      digit = code / (places.size + 1).pow(at) % (places.size + 1)
      if digit < places.size { seats[id] = places.key_at(digit) }
    }

    if kept.seats.any((id, place) => seats.get(id) != place) { continue }
    if firm.any(pair => seats.get(pair.first) != seats.get(pair.second)) { continue }
    if places.all((id, place) => {
      guests = seats.filter((_, at) => at == id).keys()
      (not place.is_locked or guests == trip.list(venue, id))
        and trip.suits(venue.space(), place, guests)
    }) {
      found.push(seats)
    }
  }

  found
}

fn best_merit(trip: Trip, space: Space, kept: Plan = Plan()) -> (Int, Int, Int)? {
  allowed_plans(trip, venue_of(space), kept).map(seats => merit(trip, space, seats)).max()
}

test "for five travelers, a suggestion is as good as the best of all plans" (
  people: [Person; 5],
  ties: List<(Who, Who, Tie)>,
  places: [(Beds, Bool); 2],
  mixing: Mixing,
  space: Space,
) {
  trip = small_trip(people, ties, places, mixing)
  expect merit(trip, space, suggest(trip, venue_of(space), :afresh, 1).seats)
    == best_merit(trip, space)
}

test "placing the rest is as good as the best plan that keeps the same travelers in place" (
  sample: Sample,
  space: Space,
) {
  trip = sample.trip()
  kept = keeping.keepable(trip, venue_of(space))
  plan = suggest(trip, venue_of(space), :around_those_placed, 1)
  expect kept.seats.all((id, place) => plan.place_of(id) == place)
  expect merit(trip, space, plan.seats) == best_merit(trip, space, kept: kept)
}

// In Madinah there's a fourth aim, which is the pairs who share a room in Makkah too.
fn merit_in_madinah(trip: Trip, seats: Map<TravelerId, PlaceId>) -> ((Int, Int, Int), Int) {
  before = trip.plan(makkah).seats
  var pairs = 0
  for a, room in seats {
    pairs += seats.count((b, other) => {
      a < b and other == room and before.has(a) and before.get(a) == before.get(b)
    })
  }

  (merit(trip, :room, seats), pairs)
}

test "in a second hotel, each button does as well as the best of all plans, roommates included" (
  journey: Journey,
  start: Start,
) {
  trip = journey.trip()
  kept = if start == :afresh { Plan() } else { keeping.keepable(trip, madinah) }
  best = allowed_plans(trip, madinah, kept).map(seats => merit_in_madinah(trip, seats)).max()
  plan = suggest(trip, madinah, start, 1, previous: trip.plan(makkah))
  expect merit_in_madinah(trip, plan.seats) == best
  expect Int(worth(trip, madinah, trip.plan(makkah), plan).roommate_pairs)
    == merit_in_madinah(trip, plan.seats).1
}

test "with locks, each button does as well as the best plan that keeps them, if any plan does" (
  journey: Journey,
  space: Space,
  start: Start,
  are_locked: [Bool; 3],
  is_locked_in_makkah: Bool,
) {
  var trip = journey.trip()
  venue = if space == :room { madinah } else { Venue.bus }
  _ = trip.add_place(venue, Place { name: "Third", capacity: 2 })
  for at, is_locked in are_locked { trip.set_lock(venue, PlaceId(at), is_locked) }
  trip.set_lock(makkah, PlaceId(0), is_locked_in_makkah)
  before = copy trip
  losses = arrange(edit trip, :only(venue), start, 1)
  if not losses.is_empty() {
    expect arrange(edit trip, :only(venue), start, 1, agreed: losses) == []
  }

  allowed = allowed_plans(before, venue, Plan())
  expect allowed.is_empty() == locks.are_in_the_way(before, venue)
  if allowed.is_empty() {
    expect trip == before
    return
  }

  seats = trip.plan(venue).seats
  kept = if start == :afresh { Plan() } else { keeping.keepable(before, venue) }
  rivals = allowed_plans(before, venue, kept)
  expect rivals.has(seats)
  if space == :room {
    expect merit_in_madinah(trip, seats) == rivals.map(it => merit_in_madinah(trip, it)).max()
  } else {
    expect merit(trip, :bus, seats) == rivals.map(it => merit(trip, :bus, it)).max()
  }
}

test "a planeload keeps all its pairs round the third of its rooms that are locked" {
  set_time_limit(2m)
  var trip = samples.dealt_planeload(1)
  expect arrange(edit trip, :only(madinah), :afresh, 1) == []
  for at in 0..140 by 3 { trip.set_lock(madinah, PlaceId(at), true) }
  locks.unplace_everyone(edit trip, :only(madinah))
  expect arrange(edit trip, :only(madinah), each(Start.afresh, :around_those_placed), 2) == []
  expect merit_in_madinah(trip, trip.plan(madinah).seats) == ((440, 0, 0), 520)
}

test "a hotel whose rooms match a full one, in another order, does at least as well" {
  var trip = samples.full_hotel(20, 792)
  expect trip.add_hotel(madinah_id, "Madinah")
  for room in trip.plan(makkah).places.values().reversed() { _ = trip.add_place(madinah, room) }
  expect arrange(edit trip, :only(madinah), :afresh, each(1..=3)) == []
  expect merit_in_madinah(trip, trip.plan(madinah).seats)
    >= merit_in_madinah(trip, trip.plan(makkah).seats)
}

test "two roommates are brought together, though each has to bring a friend" {
  var trip = samples.two_hotels(["Ani", "Dewi", "Sari", "Rina", "Maya"], [2, 1], [2, 4])
  samples.deal(edit trip, makkah, [["Ani", "Dewi"], ["Sari"]])
  trip.tie(pair_of(trip, "Dewi", "Rina"), Tie { room: :wish })
  trip.tie(pair_of(trip, "Ani", "Sari"), Tie { room: :wish })
  plan = suggest(trip, madinah, :afresh, each(1..=10), previous: trip.plan(makkah))
  expect merit_in_madinah(trip, plan.seats) == ((5, 0, 2), 1)
}

test "in a large, full hotel of other rooms, roommates cost nobody a bed or a wish" {
  set_time_limit(5m)
  seed = each(0..12)
  var trip = samples.hotel_of_households(65, seed)
  expect arrange(edit trip, :everywhere, :afresh, 1) == [] and trip.add_hotel(madinah_id, "Madinah")

  // Twelve quads become sixteen triples.
  var rooms = trip.plan(makkah).places.values().sorted_by(it => (it.is_step_free, -it.capacity))
  for edit room in rooms[..12] { room.capacity = 3 }
  rooms.grow_by(4, Place { name: "Annex", capacity: 3 })
  for room in rooms { _ = trip.add_place(madinah, room) }

  ignoring = merit_in_madinah(trip, suggest(trip, madinah, :afresh, 1).seats)
  minding =
    merit_in_madinah(trip, suggest(trip, madinah, :afresh, 1, previous: trip.plan(makkah)).seats)
  expect minding.0 >= ignoring.0 and minding.1 > ignoring.1
}

test "roommates are regrouped in the present plan, if that meets more wishes than a new one would" {
  set_time_limit(2m)
  var trip = samples.dealt_planeload(1), rng = random.new(1)
  for _ in 0..300 {
    if Pair.between(TravelerId(rng.below(440)), TravelerId(rng.below(440))) is some(pair) {
      trip.tie(pair, Tie { room: :wish })
    }
  }

  // The luckiest of several searches that ignore Makkah, and then the seed of the least lucky.
  plans = List
    .filled_by(6, seed => (seed, suggest(trip, madinah, :afresh, seed)))
    .sorted_by(it => merit(trip, :room, it.1.seats))
  trip.adopt(madinah, plans[5].1)
  plan = suggest(trip, madinah, :afresh, plans[0].0, previous: trip.plan(makkah))
  (before, after) = (merit_in_madinah(trip, plans[5].1.seats), merit_in_madinah(trip, plan.seats))
  expect after.0 >= before.0 and after.1 > before.1
}

type Headcount = Int where 1 <= it <= 14
type Seats = Int where 1 <= it <= 24

// A unit. Those in friendly ones would all like to ride with each other, within a unit too.
type Party { size: Headcount, are_elders: Bool, is_friendly: Bool }

// With `singles` friends who each travel alone.
fn one_bus(parties: [Party], singles: Headcount, seats: Capacity) -> Trip {
  var trip = Trip("One bus"), friends = List<TravelerId>()
  _ = trip.add_place(:bus, Place { name: "Bus", capacity: seats })
  for party in parties
      + List.filled(singles, Party { size: 1, are_elders: false, is_friendly: true }) {
    traveler = Traveler { name: "P", sex: :woman, age: if party.are_elders { 70 } else { 40 } }
    members = List.filled_by(party.size, _ => trip.add_traveler(traveler))
    if party.is_friendly {
      for second in members {
        for first in friends { trip.tie(Pair { first, second }, Tie { bus: :wish }) }
        friends.push(second)
      }
    }

    for second in members[1..] {
      trip.tie(Pair { first: members[0], second }, Tie { bus: :must })
    }
  }

  trip
}

test "a bus gets the most people, then elders, then wishes, however many there are of each" (
  parties: [Party; 3],
  singles: Headcount,
  seats: Seats,
) {
  set_time_limit(2m)
  trip = one_bus(parties, singles, seats)
  units = trip.units(:bus)

  // The singles are all alike, so it's enough to try each number of them.
  var best = (0, 0, 0)
  for chosen in 0..8 {
    for count in 0..=singles {
      var riders = units[3..3 + count].flat_map(unit => unit.members)
      for at in 0..3 {
        if (chosen >> at) & 1 == 1 { riders.extend(units[at].members) }
      }

      if riders.size <= seats {
        best = max(best, merit(trip, :bus, Map.of(riders, id => (id, PlaceId(0)))))
      }
    }
  }

  expect merit(trip, :bus, suggest(trip, :bus, :afresh, 1).seats) == best
}

test "a unit of ten gives way to two smaller ones, if that seats as many and more elders" {
  parties = [(10, false), (6, true), (5, false)].map(((size, are_elders)) => Party {
    size,
    are_elders,
    is_friendly: false,
  })

  trip = one_bus(parties, 4, 14)
  expect merit(trip, :bus, suggest(trip, :bus, :afresh, each(1..=10)).seats) == (14, 6, 3)
}

test "the wishes within a unit count too" {
  is_first = each(true, false)
  parties =
    [is_first, not is_first].map(is_friendly => Party { size: 3, are_elders: false, is_friendly })
  trip = one_bus(parties, 1, 3)
  expect merit(trip, :bus, suggest(trip, :bus, :afresh, 1).seats) == (3, 0, 1)
}

test "a unit of eight gives way to eight friends, if that meets more wishes" {
  parties = [
    Party { size: 3, are_elders: true, is_friendly: false },
    Party { size: 6, are_elders: false, is_friendly: false },
    Party { size: 8, are_elders: false, is_friendly: true },
  ]

  trip = one_bus(parties, 13, 16)
  expect merit(trip, :bus, suggest(trip, :bus, :afresh, each(1..=10)).seats) == (16, 3, 78)
}

test "a group of about 220 gets every bed of a hotel that has just enough" {
  set_time_limit(5m)
  trip = samples.hotel_of_households(65, each(0..120))
  expect suggest(trip, hotel, :afresh, 1).seats.size == trip.web.travelers.size
}
