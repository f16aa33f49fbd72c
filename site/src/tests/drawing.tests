// What the board draws, and how the agent draws on it: sliding travelers, tying them, and Tidy.
import test_tabs { BrowserTab, css, open_tab, role }
import ./helpers { are_strands, begin_loop, caption, carry_out, person, saved_trip }
import ../rules/example { id_of, pair_of }
import ../rules/samples { venue_of }
import ../rules/web { Space, Spot, Tie, Traveler }

with test_tabs

test "a first visit draws the example's travelers, ties and units" {
  tab = open_tab("/")
  expect tab.count(css(".person")) == 30
  expect tab.count(css(".strand.room.must")) == 12 and tab.count(css(".strand.bus.must")) == 5
  expect tab.count(css(".strand.room.wish")) == 8 and tab.count(css(".strand.bus.wish")) == 5
  expect tab.count(css(".halo.room")) == 9 and tab.count(css(".halo.bus")) == 8

  expect tab.count(css(".mark .family")) == 15 and tab.count(css(".mark .helper")) == 3
  expect tab.texts(css(".person:has(.wheelchair)")) == ["Aminah", "Darmawan"]
  expect tab.count(css(".figure.woman")) == 18 and tab.count(css(".figure.elder")) == 11

  // The band runs through Fatimah, Nurul, Khadijah, Ratna and Putri.
  expect tab.attribute(css(".halo.oversized"), "d")
    == "M410.0 470.0 L520.0 400.0 M520.0 400.0 L640.0 450.0 M640.0 450.0 L750.0 380.0 M750.0 380.0 L690.0 280.0"
}

test "each tie's line runs between the two whom it ties" {
  tab = open_tab("/")
  trip = example.trip()
  for pair, _ in trip.web.ties {
    (first, second) = (trip.web.travelers[pair.first], trip.web.travelers[pair.second])
    path = tab.attribute(css(".strand[aria-label^='{first.name} and {second.name} '] .line"), "d")
      else ""
    expect path.starts_with("M{first.spot.x}.0 {first.spot.y}.0 ")
      and path.ends_with(" {second.spot.x}.0 {second.spot.y}.0")
  }
}

fn middle_of(tab: BrowserTab, target: Str) -> (F64, F64) {
  box = tab.bounding_box(target)
  (box.x + box.width / 2.0, box.y + box.height / 2.0)
}

test "each traveler is drawn inside their own room and their own bus" {
  tab = open_tab("/")
  tab.set_reduced_motion(true)
  carry_out(tab, "Suggest rooms and buses")
  trip = saved_trip(tab)
  for (space, screen) in [(Space.room, "Rooms"), (:bus, "Buses")] {
    tab.click(screen)
    for id, traveler in trip.web.travelers {
      title = if trip.plan(venue_of(space)).seats.get(id) is some(at) {
        trip.plan(venue_of(space)).places[at].name
      } else {
        "Unplaced"
      }

      zone = tab.bounding_box(css(".zone[aria-label^='{title} '] .outline"))
      (x, y) = middle_of(tab, person(traveler.name))
      expect zone.x < x < zone.x + zone.width and zone.y < y < zone.y + zone.height
    }
  }
}

test "circled travelers are dragged across the web together, as one step" {
  tab = open_tab("/")
  begin_loop(tab, 160.0, 30.0, 390.0, 200.0)
  tab.pointer_up()
  tab.point_at(css("#board"), 210.0, 140.0)
  tab.pointer_down()
  tab.point_at(css("#board"), 250.0, 200.0)
  tab.pointer_up()
  trip = saved_trip(tab)
  expect ["Dewi", "Budi", "Fajar"].map(name => trip.web.travelers[id_of(trip, name)].spot)
    == [Spot { x: 250, y: 200 }, Spot { x: 380, y: 140 }, Spot { x: 460, y: 130 }]
  tab.click("Undo")
  expect saved_trip(tab) == example.trip()
}

test "Shift and an arrow slide those who are picked across the web" {
  tab = open_tab("/")
  tab.press_in("Dewi", "enter")
  tab.press_in("Budi", "space")
  for key in ["right", "right", "down", "left", "down", "up", "down"] { tab.press("shift+{key}") }
  trip = saved_trip(tab)
  expect ["Dewi", "Budi", "Fajar"].map(name => trip.web.travelers[id_of(trip, name)].spot)
    == [Spot { x: 235, y: 190 }, Spot { x: 365, y: 130 }, Spot { x: 460, y: 130 }]

  tab.click(role(:tab, "Rooms"))
  tab.press_in("Dewi", "shift+right")
  expect saved_trip(tab) == trip
}

test "a pen ties two travelers by a drag, which merges their units" {
  tab = open_tab("/")
  tab.click("Room tool: Must share")
  tab.drag(person("Lestari"), person("Dewi"))
  trip = saved_trip(tab)
  expect trip.web.ties.size == 30
    and trip.web.ties[pair_of(trip, "Dewi", "Lestari")] == Tie { room: :must }

  // The bus units round Dewi and round Darmawan are now one.
  expect tab.count(css(".halo.bus")) == 7
}

test "a pen ties two travelers by two presses, and the tie can then be changed and removed" {
  tab = open_tab("/")
  tab.click("Bus tool: Must share")
  tab.press_in("Tuti", "enter")
  expect caption(tab) == "Now click whoever must share a bus with Tuti."
  tab.press_in("Maya", "enter")
  tab.click("Helper")
  tab.click("Room: Would like")
  trip = saved_trip(tab)
  expect trip.web.ties[pair_of(trip, "Tuti", "Maya")]
    == Tie { relation: :helper, room: :wish, bus: :must }
  expect are_strands(tab, ".selected", [
    "Tuti and Maya would like to share a room",
    "Tuti and Maya must share a bus",
  ])

  tab.click("Done")
  expect tab.texts(css(".problem h3"))
    == ["A unit of 5 is too large for any room", "Sumarni needs a younger adult near"]
  tab.click(css(".strand[aria-label='Nurul and Khadijah must share a room'] .mark"))
  tab.click("Remove this tie")
  expect tab.texts(css(".problem h3")) == ["Sumarni needs a younger adult near"]
  tab.press_in("Sumarni", "enter")
  tab.press_in("Agus", "enter")
  tab.click("Family")
  tab.click("Done")
  expect tab.count(css(".problem")) == 0
  carry_out(tab, "Suggest rooms and buses")
  expect tab.is_visible("Nothing does.")
}

test "a pen ties nobody to themselves or to thin air" {
  tab = open_tab("/")
  tab.click("Room tool: Would like")
  tab.click(person("Tuti"))
  tab.click(person("Tuti"))
  tab.drag(person("Tuti"), css(".caption"))
  expect tab.is_disabled("Undo") and tab.count(css(".wire")) == 0
}

test "Escape lets go of whoever is picked, and then of the pen, once any tooltip is closed" {
  tab = open_tab("/")
  tab.click("Room tool: Must share")
  tab.press_in("Tuti", "enter")

  // Her tooltip shows while she has the focus, and takes an Escape of its own.
  expect tab.is_visible("Tuti, 69")
  if each(true, false) { tab.focus("Done") } else { tab.press("escape") }
  expect tab.texts(css(".person[aria-pressed=true]")) == ["Tuti"] and not tab.is_visible("Tuti, 69")

  tab.press("escape")
  expect tab.count(css(".person[aria-pressed=true]")) == 0
  expect tab.attribute("Room tool: Must share", "aria-pressed") == "true"
  tab.press("escape")
  expect tab.attribute("Room tool: Circle", "aria-pressed") == "true"
  expect tab.stored(:local, "trip") is none
}

test "Tidy redraws the web, changes nothing else, and can be undone" {
  tab = open_tab("/")
  carry_out(tab, "Tidy")
  (tidy, before) = (saved_trip(tab).web, example.trip().web)
  expect tidy.ties == before.ties and tidy.travelers != before.travelers
  expect tidy.travelers.all(
    (id, it) => Traveler { ..it, spot: before.travelers[id].spot } == before.travelers[id]
  )
  tab.click("Undo")
  expect saved_trip(tab) == example.trip()
}
