// The claims stop at the problems and the lists that are found. These follow them onto the page.
import test_tabs { css, role }
import ./helpers { are_strands, open_screen, open_trip }
import ../rules/example
import ../rules/plan { Place, PlaceId }
import ../rules/problems
import ../rules/samples { Journey, Sample, Who, group_of, hotel, venue_of }
import ../rules/standing
import ../rules/trip { Trip }
import ../rules/units { Unit }
import ../rules/web { Pair, Space, TravelerId }

with test_tabs

// The example, made to have every kind of problem, and most kinds more than once.
fn troubled() -> Trip {
  var trip = example.trip()
  trip.rules.mixing = :apart
  trip.rules.most_elders = 1
  _ = trip.update_place(:bus, PlaceId(0), Place { name: "Bus 1", capacity: 4 })
  _ = trip.update_place(:bus, PlaceId(1), Place { name: "Bus 2", capacity: 4 })
  _ = trip.move(hotel, group_of(trip, ["Aminah", "Tuti", "Zaki"]), PlaceId(2))
  _ = trip.move(hotel, group_of(trip, ["Darmawan"]), PlaceId(3))
  _ = trip.move(hotel, group_of(trip, ["Rizki"]), PlaceId(0))
  _ = trip.move(:bus, group_of(trip, ["Endang", "Sri"]), PlaceId(0))
  _ = trip.move(:bus, group_of(trip, ["Hendra"]), PlaceId(1))
  trip
}

test "every kind of problem gets its card, however many there are" {
  expect open_trip(troubled()).texts(css(".problem h3")) == [
    "Aminah and Dewi must share a room",
    "Darmawan and Rizki must share a room",
    "Sri and Ayu must share a bus",
    "Endang and Hendra must share a bus",
    "Room 201 breaks a rooming rule",
    "Room 201 breaks a rooming rule",
    "Room 201 breaks a rooming rule",
    "Room 202 breaks a rooming rule",
    "25 travelers have no bed",
    "27 travelers have no seat",
    "A unit of 5 is too large for any room",
    "A unit of 5 is too large for any bus",
    "22 seats short",
    "The rules allow no room for Slamet and Sumarni",
    "The rules allow no room for Yusuf and Intan",
    "Tuti is an elder traveling alone",
    "Sumarni needs a younger adult near",
  ]
}

test "each printed sheet cautions of all that its own plan breaks" {
  tab = open_screen(troubled(), "Lists")
  expect tab.texts(css("[aria-label='Rooming list'] .caution")) == [
    "Aminah and Dewi must share a room. Aminah is in Room 201, and Dewi has no bed.",
    "Darmawan and Rizki must share a room. Darmawan is in Room 202, and Rizki is in Room 101.",
    "Room 201: Aminah and Zaki can't share, as men and women room apart.",
    "Room 201: Aminah needs a step-free room.",
    "Room 201: 2 elders are too many for one room.",
    "Room 202: Darmawan needs a step-free room.",
  ]

  expect tab.texts(css("[aria-label='Bus lists'] .caution")) == [
    "Sri and Ayu must share a bus. Sri is in Bus 1, and Ayu has no seat.",
    "Endang and Hendra must share a bus. Endang is in Bus 1, and Hendra is in Bus 2.",
  ]
}

fn names_in(trip: Trip, space: Space, place: PlaceId?) -> List<Text> {
  trip.web.travelers
    .filter((id, _) => trip.plan(venue_of(space)).seats.get(id) == place)
    .map((_, traveler) => "{traveler.name}")
}

fn names_of(trip: Trip, pair: Pair) -> Text {
  "{trip.web.travelers[pair.first].name} and {trip.web.travelers[pair.second].name}"
}

fn links_of(unit: Unit) -> List<Text> {
  unit.chain.map(link => "P{Int(link.from)} – P{Int(link.to)}")
}

test "the cards and the lists show all that's found in a plan made by hand" (sample: Sample) {
  set_time_limit(5m)
  trip = sample.trip()
  found = problems.all(trip)
  tab = open_trip(trip)
  expect tab.count(css(".problem h3")) == found.count(it => it is not :nobody_placed(_))
  expect tab.texts(css(".chain b")) == found.flat_map(problem => {
    (:oversized(_, unit) | :unsuited(_, unit, _)) = problem else return []
    links_of(unit)
  })

  // Whatever it is that keeps a unit out of every place, the ties that bind it are shown.
  homeless = Space.all.flat_map(space => {
    places = trip.plan(venue_of(space)).places.values()
    trip.units(space).filter(unit => not places.any(it => trip.suits(space, it, unit.members)))
  })

  expect tab.texts(css(".chain b")).sorted() == homeless.flat_map(links_of).sorted()

  tab.click(role(:tab, "Lists"))
  for (space, sheet) in [(Space.room, "Rooming list"), (Space.bus, "Bus lists")] {
    for id, place in trip.plan(venue_of(space)).places {
      expect tab.texts(css("[aria-label='{place.name}'] li b")) == names_in(trip, space, id)
    }

    expect tab.texts(css("[aria-label='Without a {space.slot}'] li b"))
      == names_in(trip, space, none)
    expect tab.texts(css("[aria-label='Unmet {space.name} wishes'] li b"))
      == standing.unmet_wishes(trip, venue_of(space)).map(pair => names_of(trip, pair))

    breaches = if space == :room { found.count(it => it is :breached(_, _, _)) } else { 0 }
    expect tab.count(css("[aria-label='{sheet}'] .caution"))
      == standing.broken_ties(trip, venue_of(space)).size + breaches
  }
}

test "each of two hotels has its own cards and lists, whatever was placed by hand" (
  journey: Journey,
) {
  set_time_limit(5m)
  trip = journey.trip()
  found = problems.all(trip)
  tab = open_trip(trip)
  headings = tab.texts(css("#attention > .note, .problem h3"))
  expect headings.size == found.size
  tab.click(role(:tab, "Lists"))
  for id, it in trip.hotels {
    own = found.filter(problem => problem.venue() == :hotel(id))
    expect headings.count(heading => heading.contains(" in {it.name}")) == own.size

    sheet = "[aria-label='{it.name}: Rooming list']"
    names =
      trip.web.travelers.map((guest, traveler) => (it.rooms.place_of(guest), "{traveler.name}"))
    for room, place in it.rooms.places {
      expect tab.texts(css("{sheet} [aria-label='{place.name}'] li b"))
        == names.filter(name => name.0 == room).map(name => name.1)
    }

    expect tab.texts(css("{sheet} .unplaced li b"))
      == names.filter(name => name.0 is none).map(name => name.1)
    expect tab.count(css("{sheet} .caution"))
      == own.count(problem => problem is :broken(_, _) | :breached(_, _, _))
    expect tab.texts(css("[aria-label='Unmet room wishes in {it.name}'] li b"))
      == standing.unmet_wishes(trip, :hotel(id)).map(pair => names_of(trip, pair))
  }
}

// The labels of the web's lines that are cut, if `is_apart` says which pairs each plan parts.
fn cut_lines(trip: Trip, is_apart: fn(Pair, Space) -> Bool) -> List<Text> {
  var labels = List<Text>()
  for pair, tie in trip.web.ties {
    (names, in_rooms, on_buses) =
      (names_of(trip, pair), is_apart(pair, :room), is_apart(pair, :bus))
    if tie.room == :must and (in_rooms or (on_buses and trip.rules.roommates_ride_together)) {
      labels.push("{names} must share a room")
    }

    if tie.room == :wish and in_rooms { labels.push("{names} would like to share a room") }
    if tie.bus == :must and on_buses { labels.push("{names} must share a bus") }
    if tie.bus == :wish and on_buses { labels.push("{names} would like to share a bus") }
  }

  labels
}

test "the web shows just the lines that the plans cut, and that a circle would" (
  sample: Sample,
  first: Who,
  circled_for: Space,
) {
  set_time_limit(5m)
  trip = sample.trip()
  tab = open_trip(trip)
  parted = cut_lines(trip, (pair, space) => {
    trip.plan(venue_of(space)).seats.get(pair.first)
      != trip.plan(venue_of(space)).seats.get(pair.second)
  })

  expect are_strands(tab, ".parted", parted)

  circled = [TravelerId(first), TravelerId((first + 1) % 5)]
  tab.click("{circled_for.title} tool: Circle")
  for id in circled { tab.press_in("P{Int(id)}", "space") }
  threatened = cut_lines(trip, (pair, space) => {
    space == circled_for and circled.has(pair.first) != circled.has(pair.second)
  })

  expect are_strands(tab, ".threatened", threatened)
}
