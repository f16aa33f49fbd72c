// Generated trips. A Sample is small, and placed by hand with no care for ties or rules.
import random
import ./example { id_of, pair_of }
import ./plan { Capacity, Place, PlaceId }
import ./rooming { Mixing, Rules }
import ./trip { Trip }
import ./venue { HotelId, Venue, original_hotel }
import ./web { Name, Pair, Sex, Space, Tie, Traveler, TravelerId }

// The rooms of a trip that has just the hotel that it began with.
pub const hotel = Venue.hotel(original_hotel)

pub fn venue_of(space: Space) -> Venue {
  if space == :room { hotel } else { :bus }
}

pub const madinah_id = HotelId(1)
pub const makkah = hotel
pub const madinah = Venue.hotel(madinah_id)

// Women of 40 with no ties, and rooms and buses of these sizes.
pub fn one_hotel(names: [Name], rooms: [Capacity] = [], buses: [Capacity] = []) -> Trip {
  var trip = Trip("Small")
  for name in names {
    _ = trip.add_traveler(Traveler { name, sex: :woman, age: 40 })
  }

  add_places(edit trip, hotel, rooms)
  add_places(edit trip, :bus, buses)
  trip
}

// The same, in Makkah and then in Madinah.
pub fn two_hotels(
  names: [Name],
  in_makkah: [Capacity],
  in_madinah: [Capacity],
  buses: [Capacity] = [],
) -> Trip {
  var trip = one_hotel(names, rooms: in_makkah, buses: buses)
  add_madinah(edit trip)
  add_places(edit trip, madinah, in_madinah)
  trip
}

fn add_madinah(edit trip: Trip) {
  expect trip.rename_hotel(original_hotel, "Makkah") and trip.add_hotel(madinah_id, "Madinah")
}

// They're numbered from Room 101, or from Bus 1, after any that there are.
pub fn add_places(edit trip: Trip, venue: Venue, capacities: [Capacity]) {
  first = (if venue == :bus { 1 } else { 101 }) + trip.plan(venue).places.size
  for at, capacity in capacities {
    _ = trip.add_place(venue, Place { name: "{venue.space().title} {first + at}", capacity })
  }
}

pub fn group_of(trip: Trip, names: [Str]) -> Set<TravelerId> {
  Set.of(names.map(name => id_of(trip, name)))
}

// Puts each group in the next room or bus, as by hand.
pub fn deal(edit trip: Trip, venue: Venue, groups: [List<Str>]) {
  for at, names in groups { expect trip.move(venue, group_of(trip, names), PlaceId(at)) }
}

// Who shares with whom, whichever rooms they're in.
pub fn rooms_of(trip: Trip, venue: Venue) -> List<List<Text>> {
  trip.plan(venue).places
    .map((id, _) => trip.list(venue, id).map(guest => "{trip.web.travelers[guest].name}"))
    .filter(guests => not guests.is_empty())
    .sorted()
}

// A unit of three, which fits Makkah's room and the bus, but neither of Madinah's rooms.
pub fn chain_of_three() -> Trip {
  var trip = two_hotels(["Ani", "Dewi", "Sari"], [4], [2, 2], buses: [4])
  for name in ["Ani", "Sari"] { trip.tie(pair_of(trip, name, "Dewi"), Tie { room: :must }) }
  trip
}

pub type Who = Int where 0 <= it <= 4
pub type Beds = Int where 1 <= it <= 4
pub type Elders = Int where 1 <= it <= 2
pub type Where = first | second | nowhere

pub data Guest { sex: Sex, is_elder: Bool, uses_wheelchair: Bool, room: Where, bus: Where }

pub data Sample {
  guests: [Guest; 5],
  ties: [(Who, Who, Tie); 4],
  rooms: [(Beds, Bool); 2],
  buses: [Beds; 2],
  mixing: Mixing,
  most_elders: Elders?,
  roommates_ride_together: Bool,
}

pub fn Sample.trip(self) -> Trip {
  var trip = Trip("Sample", rules: Rules {
    mixing: @mixing,
    most_elders: @most_elders,
    roommates_ride_together: @roommates_ride_together,
  })

  for at, (capacity, is_step_free) in @rooms {
    _ = trip.add_place(hotel, Place { name: "Room {at + 1}", capacity, is_step_free })
  }

  add_places(edit trip, :bus, @buses.map(it => Capacity(it)))
  for at, guest in @guests {
    id = trip.add_traveler(Traveler {
      name: "P{at}",
      sex: guest.sex,
      age: if guest.is_elder { 65 } else { 64 },
      uses_wheelchair: guest.uses_wheelchair,
    })

    // Whoever finds their place full stays unplaced.
    for (space, choice) in [(Space.room, guest.room), (Space.bus, guest.bus)] {
      if choice != :nowhere {
        _ = trip.move(venue_of(space), Set.of([id]), PlaceId(Int(choice)))
      }
    }
  }

  for (a, b, tie) in @ties {
    if Pair.between(TravelerId(a), TravelerId(b)) is some(pair) { trip.tie(pair, tie) }
  }

  trip
}

// A Sample that goes on to a second hotel, which is filled by hand too.
pub data Journey { sample: Sample, rooms: [(Beds, Bool); 2], beds: [Where; 5] }

pub fn Journey.trip(self) -> Trip {
  var trip = @sample.trip()
  add_madinah(edit trip)
  for at, (capacity, is_step_free) in @rooms {
    _ = trip.add_place(madinah, Place { name: "Room {at + 1}", capacity, is_step_free })
  }

  for at, choice in @beds {
    if choice != :nowhere {
      _ = trip.move(madinah, Set.of([TravelerId(at)]), PlaceId(Int(choice)))
    }
  }

  trip
}

// 440 women, who are dealt out at random to fill Makkah. Madinah has rooms of the same sizes, with
// other names and in another order.
pub fn dealt_planeload(seed: Int) -> Trip {
  var rng = random.new(seed)
  var sizes =
    List<Capacity>.filled(40, 2) + List<Capacity>.filled(40, 3) + List<Capacity>.filled(60, 4)
  var trip = two_hotels(List<Name>.filled_by(440, at => "P{at}"), sizes, [])
  var waiting = trip.everyone()
  rng.shuffle(edit waiting)
  for at, size in sizes {
    expect trip.move(makkah, Set.of(waiting[..size]), PlaceId(at))
    waiting.remove_range(0, size)
  }

  rng.shuffle(edit sizes)
  for at, capacity in sizes {
    _ = trip.add_place(madinah, Place { name: "Kamar {at}", capacity })
  }

  trip
}

// A hotel with no bed to spare, in which everyone is placed within the rules. They're booked in no
// order, and their wishes are random, so a search can't count on finding as good a plan.
pub fn full_hotel(rooms: Size, seed: Int) -> Trip {
  var rng = random.new(seed), trip = Trip("Full")
  var bookings = List<(Traveler, PlaceId)>()
  for number in 0..rooms {
    (capacity, is_step_free) = (2 + rng.below(3), rng.chance(0.3))
    room = trip.add_place(hotel, Place { name: "Room {number}", capacity, is_step_free })
    sex: Sex = if rng.chance(0.5) { :woman } else { :man }
    for bed in 0..capacity {
      age = if bed < 2 { 70 } else { 40 }
      uses_wheelchair = is_step_free and bed == 0
      bookings.push((Traveler { name: "P{bookings.size}", sex, age, uses_wheelchair }, room))
    }
  }

  rng.shuffle(edit bookings)
  for (traveler, room) in bookings {
    _ = trip.move(hotel, Set.of([trip.add_traveler(traveler)]), room)
  }

  for room in trip.plan(hotel).places.keys() {
    guests = trip.list(hotel, room)
    trip.tie(Pair { first: guests[0], second: guests[1] }, Tie { relation: :helper, room: :must })
    stranger = TravelerId(rng.below(bookings.size))
    if Pair.between(guests[0], stranger) is some(pair) and not trip.web.ties.has(pair) {
      trip.tie(pair, Tie { room: :wish })
    }
  }

  trip
}

// A hotel with no bed to spare, built round a plan that places everyone and meets every wish, which
// is then thrown away. A fifth of its rooms are couples' doubles. The rest are of one sex, and
// mostly hold elders with their helpers.
pub fn hotel_of_households(rooms: Size, seed: Int) -> Trip {
  var rng = random.new(seed), trip = Trip("Households")
  var people = List<Traveler>(), ties = List<(Size, Size, Tie)>(), roommates = List<(Size, Size)>()
  for number in 0..rooms {
    first = people.size
    if rng.chance(0.2) {
      ties.push((first, first + 1, Tie { relation: :family, room: :must }))
      people.extend(Sex.all.map(sex => Traveler { name: "Spouse", sex, age: 50 }))
    } else {
      end = first + if rng.chance(0.25) { 3 } else { 4 }
      sex: Sex = if rng.chance(2.0 / 3.0) { :woman } else { :man }
      while people.size < end {
        for earlier in first..people.size { roommates.push((earlier, people.size)) }
        if people.size + 2 <= end and rng.chance(0.6) {
          ties.push((people.size, people.size + 1, Tie { relation: :helper, room: :must }))
          uses_wheelchair = rng.chance(1.0 / 7.0)
          people.push(Traveler { name: "Elder", sex, age: 75, uses_wheelchair })
        }

        people.push(Traveler { name: "Adult", sex, age: 40 })
      }
    }

    is_step_free = people[first..].any(guest => guest.uses_wheelchair)
    room = Place { name: "Room {number}", capacity: people.size - first, is_step_free }
    _ = trip.add_place(hotel, room)
  }

  for (a, b) in rng.sample(roommates, rooms * 7 / 10) { ties.push((a, b, Tie { room: :wish })) }
  var order = List.filled_by(people.size, at => at)
  rng.shuffle(edit order)
  ids = Map.of(order, at => (at, trip.add_traveler(people[at])))
  for (a, b, tie) in ties {
    trip.tie(Pair.between(ids[a], ids[b]) else panic("they're two people"), tie)
  }

  trip
}
