// Who gets a place when there aren't enough for everyone.
import test_tabs { BrowserTab, css }
import ./helpers { carry_out, open_screen, saved_trip }
import ../rules/example { id_of }
import ../rules/plan { PlaceId }
import ../rules/samples { one_hotel }
import ../rules/trip { Trip }
import ../rules/web { Age, Pair, Tie, Traveler, TravelerId }

with test_tabs

fn add_women(edit trip: Trip, count: Size, age: Age) -> List<TravelerId> {
  List.filled_by(count, at => trip.add_traveler(Traveler { name: "W{age}-{at}", sex: :woman, age }))
}

// Twelve women who would all like to ride together, an elder, and one bus of 12.
fn friends_and_aminah() -> Trip {
  var trip = one_hotel([], buses: [12])
  friends = add_women(edit trip, 12, 40)
  for at, second in friends {
    for first in friends[..at] { trip.tie(Pair { first, second }, Tie { bus: :wish }) }
  }

  _ = trip.add_traveler(Traveler { name: "Aminah", sex: :woman, age: 80 })
  trip
}

fn tally(tab: BrowserTab) -> List<Text> { tab.texts(css(".tally.bus :is(p, small)")) }

test "twelve friends' wishes don't cost an elder her seat" {
  var trip = friends_and_aminah()
  are_friends_seated = each(false, true)
  if are_friends_seated {
    expect trip.move(:bus, Set.of(trip.everyone()[..12]), PlaceId(0))
  }

  tab = open_screen(trip, "Buses")
  if are_friends_seated {
    carry_out(tab, "Place the rest")
    expect tab.count(css("dialog")) == 0 and saved_trip(tab) == trip
  }

  carry_out(tab, "Suggest buses")
  expect saved_trip(tab).buses.seats.has(id_of(trip, "Aminah"))
  expect tally(tab) == ["12 of 13 have a seat", "55 of 66 wishes met"]
}

test "nor do they if she needs a second seat for her daughter" {
  var trip = friends_and_aminah()
  aminah = id_of(trip, "Aminah")
  dewi = trip.add_traveler(Traveler { name: "Dewi", sex: :woman, age: 50 })
  trip.tie(Pair { first: aminah, second: dewi }, Tie { relation: :family, bus: :must })
  tab = open_screen(trip, "Buses")
  carry_out(tab, "Suggest buses")
  expect [aminah, dewi].all(id => saved_trip(tab).buses.seats.has(id))
  expect tally(tab) == ["12 of 14 have a seat", "45 of 66 wishes met"]
}

test "twenty elders don't get a bus that twenty-one others would fill" {
  var trip = one_hotel([], buses: [21])
  elders = add_women(edit trip, 20, 70)
  others = add_women(edit trip, 21, 40)
  for unit in [elders, others] {
    for second in unit[1..] {
      trip.tie(Pair { first: unit[0], second }, Tie { bus: :must })
    }
  }

  tab = open_screen(trip, "Buses")
  carry_out(tab, "Suggest buses")
  expect saved_trip(tab).list(:bus, PlaceId(0)) == others
}
