import ./example { id_of, pair_of }
import ./plan { Place }
import ./samples { group_of, hotel }
import ./venue { original_hotel }
import ./web { Tie }

const unbegun: List<Problem> = [:nobody_placed(hotel), :nobody_placed(:bus)]

// The example, with its three problems mended. Nobody is placed in it yet.
fn mended() -> Trip {
  var trip = example.trip()
  trip.loosen(pair_of(trip, "Nurul", "Khadijah"), :room)
  trip.tie(pair_of(trip, "Tuti", "Maya"), Tie { relation: :helper, bus: :must })
  trip.tie(pair_of(trip, "Sumarni", "Agus"), Tie { relation: :family, bus: :must })
  trip
}

test "the example has an oversized unit, an elder on her own, and one with only her old husband" {
  trip = example.trip()
  expect all(trip)[..2] == unbegun
  expect all(trip)[2..] is [:oversized(venue, unit), :unattended(elder), :needs_adult(wife)]
    and venue == hotel
    and unit.size() == 5
    and elder == id_of(trip, "Tuti")
    and wife == id_of(trip, "Sumarni")
  expect all(mended()) == unbegun
}

test "a unit that just fills the largest room isn't oversized" {
  var trip = example.trip()
  _ = trip.add_place(hotel, Place { name: "Suite", capacity: 5 })
  expect oversized(trip, hotel) == []
}

test "a companion, or a relative who only wishes to be near, doesn't look after an elder" {
  var trip = mended()
  tie = each(Tie { relation: :companion, room: :must }, Tie { relation: :family, room: :wish })
  trip.tie(pair_of(trip, "Tuti", "Maya"), tie)
  expect all(trip) == unbegun + [:unattended(id_of(trip, "Tuti"))]
}

test "a move by hand is reported if it breaks a tie or a rule" {
  var trip = mended()
  expect trip.move(hotel, group_of(trip, ["Aminah"]), PlaceId(2))
  expect all(trip) == [
    :broken(hotel, pair_of(trip, "Aminah", "Dewi")),
    :breached(original_hotel, PlaceId(2), :steps(id_of(trip, "Aminah"))),
    :unplaced(hotel, trip.everyone().filter(id => id != id_of(trip, "Aminah"))),
    :nobody_placed(:bus),
  ]
}

test "couples have no room if men and women may never share" {
  var trip = mended()
  trip.rules.mixing = :apart
  expect all(trip)[..2] == unbegun
  expect all(trip)[2..] is [:unsuited(_, _, :mixed(first, _)), :unsuited(_, _, :mixed(second, _))]
    and first == id_of(trip, "Sumarni")
    and second == id_of(trip, "Intan")
}

test "missing seats are counted" {
  var trip = mended()
  trip.remove_place(:bus, PlaceId(0))
  expect all(trip) == unbegun + [:short(:bus, 14)]
}
