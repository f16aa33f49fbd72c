// Small generated trips, placed by hand with no care for ties or rules.
import ./plan { Place, PlaceId }
import ./rooming { Mixing, Rules }
import ./trip { Trip }
import ./web { Pair, Sex, Space, Tie, Traveler, TravelerId }

pub type Who = Int where 0 <= it <= 4
pub type Beds = Int where 1 <= it <= 4
pub type Elders = Int where 1 <= it <= 2
pub type Where = first | second | nowhere

pub data Guest { sex: Sex, is_elder: Bool, uses_wheelchair: Bool, room: Where, bus: Where }

pub data Sample {
  guests: [Guest; 5],
  ties: [(Who, Who, Tie); 4],
  rooms: [(Beds, Bool); 2],
  buses: [Beds; 2],
  mixing: Mixing,
  most_elders: Elders?,
  roommates_ride_together: Bool,
}

pub fn Sample.trip(self) -> Trip {
  var trip = Trip("Sample", rules: Rules {
    mixing: @mixing,
    most_elders: @most_elders,
    roommates_ride_together: @roommates_ride_together,
  })

  for at, (capacity, is_step_free) in @rooms {
    _ = trip.add_place(:room, Place { name: "Room {at + 1}", capacity, is_step_free })
  }

  for at, capacity in @buses {
    _ = trip.add_place(:bus, Place { name: "Bus {at + 1}", capacity })
  }

  for at, guest in @guests {
    id = trip.add_traveler(Traveler {
      name: "P{at}",
      sex: guest.sex,
      age: if guest.is_elder { 65 } else { 64 },
      uses_wheelchair: guest.uses_wheelchair,
    })

    // Whoever finds their place full stays unplaced.
    for (space, choice) in [(Space.room, guest.room), (Space.bus, guest.bus)] {
      if choice != :nowhere { _ = trip.move(space, Set.of([id]), PlaceId(Int(choice))) }
    }
  }

  for (a, b, tie) in @ties {
    if Pair.between(TravelerId(a), TravelerId(b)) is some(pair) { trip.tie(pair, tie) }
  }

  trip
}
