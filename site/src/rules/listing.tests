import ./example { id_of, pair_of }
import ./samples { hotel }
import ./web { Tie }

test "a wish that could never be met says why" {
  var trip = example.trip()
  trip.tie(pair_of(trip, "Maya", "Zaki"), Tie { room: :wish })
  trip.tie(pair_of(trip, "Maya", "Putri"), Tie { room: :wish })
  expect unmet(trip, hotel).filter_map(wish => wish.barrier) == [
    :rule(:steps(id_of(trip, "Darmawan"))),  // Fajar and Rizki bring Budi and him, and need a quad.
    :rule(:mixed(id_of(trip, "Maya"), id_of(trip, "Zaki"))),
    :too_many(6),
  ]
}

test "only the oversized unit is barred from every room" {
  trip = example.trip()
  expect barriers(trip, hotel).values() == List<Barrier>.filled(5, :too_many(5))
  expect barriers(trip, :bus).is_empty()
}
