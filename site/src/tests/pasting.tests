// The manifest is pasted again whenever it grows.
import test_tabs { BrowserTab, css }
import ./helpers { open_trip, saved_trip }
import ../rules/plan { Place }
import ../rules/trip { Trip }
import ../rules/web { Space, Traveler }
import ../words

with test_tabs

fn paste(tab: BrowserTab, lines: [Str]) {
  tab.click("Paste a list")
  tab.type("List", lines.join("\n"))
}

fn remarks(tab: BrowserTab) -> List<Text> { tab.texts(css("dialog p")) }

fn booked(tab: BrowserTab) -> List<Text> {
  saved_trip(tab).web.travelers.values().map(it => "{it.name}: {words.description(it)}")
}

test "those who are already on the trip are skipped, and their namesakes aren't" {
  var trip = Trip("Two")
  _ = trip.add_traveler(Traveler { name: "Siti Aminah", sex: :woman, age: 70 })
  _ = trip.add_traveler(Traveler { name: "Budi", sex: :man, age: 40 })
  for space in Space.all {
    place = trip.add_place(space, Place { name: space.title, capacity: 2 })
    expect trip.move(space, Set.of(trip.everyone()), place)
  }

  tab = open_trip(trip)
  lines = ["SITI AMINAH, P, 70, kursi roda", "Budi, L, 40", "Budi, L, 41", "Siti Aminah, P, 70"]
  paste(tab, lines)
  expect remarks(tab) == [
    "1 woman and 1 man",
    "2 are already on the trip and will be skipped",
    "Siti Aminah and Budi",
  ]
  tab.click("Add 2 travelers")
  expect booked(tab)
    == ["Siti Aminah: Woman, 70", "Budi: Man, 40", "Budi: Man, 41", "Siti Aminah: Woman, 70"]
  expect saved_trip(tab).rooms == trip.rooms and saved_trip(tab).buses == trip.buses

  paste(tab, lines)
  expect remarks(tab) == [
    "0 women and 0 men",
    "4 are already on the trip and will be skipped",
    "Siti Aminah, Budi, Budi and Siti Aminah",
  ]

  expect tab.is_disabled("Add 0 travelers")
}
