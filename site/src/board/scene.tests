import ../rules/example
import ../rules/plan { Capacity, Place }
import ../rules/samples { venue_of }
import ../rules/web { Space }

test "no two beds, seats or places in the tray overlap, whatever the capacities" (
  capacities: [Capacity; 3],
  space: Space,
) {
  var trip = example.trip()
  for capacity in capacities {
    _ = trip.add_place(venue_of(space), Place { name: "Extra", capacity })
  }

  drawn = of_plan(trip, venue_of(space))
  expect drawn.points.size == 30

  slots = drawn.zones.flat_map(zone => zone.slots)
  for at, slot in slots {
    expect slots[..at].all(other => slot.distance_to(other) >= 79.0)
  }
}
