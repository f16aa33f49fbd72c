import ./example { id_of }
import ./samples { hotel }

// Room 101 is step-free and has three beds.
const room_101 = PlaceId(0)

fn names(trip: Trip, ids: [TravelerId]) -> List<Text> { ids.map(id => trip.web.travelers[id].name) }

fn admitted(trip: Trip, venue: Venue, wanted: [(TravelerId, PlaceId)]) -> Plan {
  var plan = trip.plan(venue).emptied()
  admit(trip, venue, edit plan, wanted)
  plan
}

test "a proposal that crams everyone into one room is cut down to what's allowed" {
  trip = example.trip()
  plan = admitted(trip, hotel, trip.everyone().map(id => (id, room_101)))
  expect names(trip, plan.seats.keys()) == ["Aminah", "Dewi", "Lestari"]
}

test "a proposal that parts a firm pair takes the second along" {
  trip = example.trip()
  wanted = [(id_of(trip, "Aminah"), room_101), (id_of(trip, "Dewi"), PlaceId(2))]
  expect admitted(trip, hotel, wanted).place_of(id_of(trip, "Dewi")) == room_101
}

test "filling seats whoever has somewhere to go" {
  trip = example.trip()
  var plan = admitted(trip, :bus, [])
  expect plan.seats.is_empty()
  fill(trip, :bus, edit plan)
  expect plan.seats.size == 30
}
