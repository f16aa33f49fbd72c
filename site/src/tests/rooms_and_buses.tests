import test_tabs { css, role }
import ./helpers { open_trip }
import ../rules/numbering
import ../rules/plan { Place }
import ../rules/samples { venue_of }
import ../rules/trip { Trip }
import ../rules/web { Name, Space, Traveler }

with test_tabs

table Stem | written: Str {
  short    | "Room"
  long     | "Kamar Madinah"
  arabic   | "فندق دار التوحيد مكة"
}

test "places that are added together all look different on the board" (
  stem: Stem,
  number: u16?,
  space: Space,
) {
  set_time_limit(5m)
  first: Name = if number is some(it) { "{stem.written} {it}" } else { stem.written }
  var trip = Trip("Drawn")
  for name in numbering.free_names(trip.plan(venue_of(space)), first, 12) {
    guest = trip.add_traveler(Traveler { name: "Ani", sex: :woman, age: 40 })
    expect trip.move(
      venue_of(space),
      Set.of([guest]),
      trip.add_place(venue_of(space), Place { name, capacity: 1 }),
    )
  }

  tab = open_trip(trip)
  expect Set.of(tab.texts(css(".whereabouts"))).size == 12
  tab.click(role(:tab, if space == :room { "Rooms" } else { "Buses" }))
  expect Set.of(tab.texts(css(".zone:not(.tray) .title"))).size == 12
}
