// What Suggest, Place the rest and Unplace everyone do when something is locked.
import test_tabs { BrowserTab, css, role }
import ./helpers { open_trip, saved_trip }
import ../rules/example { pair_of }
import ../rules/plan { Place, PlaceId }
import ../rules/samples { deal, madinah, makkah, rooms_of, two_hotels }
import ../rules/trip { Trip }
import ../rules/web { Tie }

with test_tabs

test "Unplace everyone leaves just those who are locked in, whatever their ties, as one step" {
  var trip = two_hotels(["Ani", "Rina", "Dewi"], [2, 2], [2, 2])
  for number in 1..=2 {
    _ = trip.add_place(:bus, Place { name: "Bus {number}", capacity: 2 })
  }

  for venue in trip.venues() { deal(edit trip, venue, [["Ani", "Rina"], ["Dewi"]]) }
  trip.set_lock(makkah, PlaceId(0), true)
  trip.set_lock(:bus, PlaceId(1), true)
  if each(true, false) { trip.tie(pair_of(trip, "Ani", "Dewi"), Tie { room: :must }) }
  tab = open_trip(trip)
  tab.click("Unplace everyone")
  saved = saved_trip(tab)
  expect rooms_of(saved, makkah) == [["Ani", "Rina"]] and saved.plan(makkah).is_locked(PlaceId(0))
  expect rooms_of(saved, madinah) == [] and rooms_of(saved, :bus) == [["Dewi"]]
  tab.click("Undo")
  expect saved_trip(tab) == trip and tab.is_disabled("Undo")
}
