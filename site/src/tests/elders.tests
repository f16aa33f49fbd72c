// Who counts as looking after an elder.
import test_tabs { BrowserTab, css, open_tab }
import ./helpers { open_trip }
import ../rules/plan { Place }
import ../rules/trip { Trip }
import ../rules/web { Pair, Space, Tie, Traveler }

with test_tabs

fn cards(tab: BrowserTab) -> List<Text> { tab.texts(css(".problem h3")) }

test "an elder who's tied only to a child, or to another elder, needs a younger adult" {
  age = each(3, 17, 18, 64, 65)
  var trip = Trip("Two")
  aminah = trip.add_traveler(Traveler { name: "Aminah", sex: :woman, age: 90 })
  nisa = trip.add_traveler(Traveler { name: "Nisa", sex: :woman, age })
  trip.tie(Pair { first: aminah, second: nisa }, Tie { relation: :family, room: :must })
  for space in Space.all {
    _ = trip.add_place(space, Place { name: space.title, capacity: 2 })
  }

  tab = open_trip(trip)
  tab.click("Suggest rooms and buses")
  expect tab.texts(css(".tally p")) == ["2 of 2 have a bed", "2 of 2 have a seat"]
  expect tab.is_visible("Nothing does.") == (age is 18 | 64)
  expect cards(tab) == match age {
    3 | 17 => ["Aminah needs a younger adult near"]
    65 => ["Aminah needs a younger adult near", "Nisa needs a younger adult near"]
    else => []
  }
}
