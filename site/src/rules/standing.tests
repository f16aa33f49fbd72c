import ./example { pair_of }
import ./samples { group_of, hotel }

const room_101 = PlaceId(0)
const room_201 = PlaceId(2)
const room_207 = PlaceId(8)

test "a circle cuts the ties that cross it, and a bus counts the room ties too" {
  trip = example.trip()
  circled = group_of(trip, ["Dewi", "Budi"])
  room_ties = [pair_of(trip, "Aminah", "Dewi"), pair_of(trip, "Budi", "Fajar")]
  expect cut_around(trip, :room, circled)
    == Cut { firm: room_ties, wished: [pair_of(trip, "Dewi", "Lestari")] }
  expect cut_around(trip, :bus, circled) == Cut { firm: room_ties, wished: [] }
}

test "a move cuts no tie to someone who's already there" {
  var trip = example.trip()
  expect trip.move(hotel, group_of(trip, ["Aminah"]), room_101)
  expect broken_ties(trip, hotel) == [pair_of(trip, "Aminah", "Dewi")]
  dewi = group_of(trip, ["Dewi"])
  expect preview(trip, hotel, dewi, room_101).cut.firm == []
  expect preview(trip, hotel, dewi, room_201).cut.firm == [pair_of(trip, "Aminah", "Dewi")]
}

test "a preview tells of too few beds and of a broken rule" {
  trip = example.trip()
  expect not preview(trip, hotel, group_of(trip, ["Sri", "Ayu", "Tuti"]), room_207).fits
  aminah = group_of(trip, ["Aminah"])
  expect preview(trip, hotel, aminah, room_201).breaches == [:steps(aminah.key_at(0))]
}

test "a wish between two unplaced travelers isn't met" {
  var trip = example.trip()
  expect unmet_wishes(trip, hotel).size == 8
  expect trip.move(hotel, group_of(trip, ["Zaki", "Bambang"]), room_207)
  expect unmet_wishes(trip, hotel).size == 7
}
