import json
import test_tabs { BrowserTab, css, open_tab, role, wait }
import uuid
import ../board/spacing
import ../rules/plan { Capacity }
import ../rules/samples { add_places, hotel }
import ../rules/trip { Trip }
import ../rules/web { Pair, Sex, Tie, Traveler }

pub fn open_trip(trip: Trip) -> BrowserTab {
  tab = open_tab("/")
  tab.store(:local, "trip", json.encode(trip))
  tab
}

// Figures that stand still can be measured and picked up at once, but that takes Chromium.
pub fn open_screen(trip: Trip, screen: Str, is_still: Bool = false) -> BrowserTab {
  tab = open_trip(trip)
  if is_still { tab.set_reduced_motion(true) }
  tab.click(role(:tab, screen))
  tab
}

// What the page has saved, which the tests compare with what it shows.
pub fn saved_trip(tab: BrowserTab) -> Trip {
  json.try_decode<Trip>(tab.stored(:local, "trip") else "") else panic("no trip has been saved")
}

// What's saved, less the id that it was given when it replaced another trip.
pub fn saved_contents(tab: BrowserTab) -> Trip {
  var trip = saved_trip(tab)
  trip.id = uuid.nil
  trip
}

// Clicks a button whose work is saved only after a pause, such as Suggest, and waits for that.
pub fn carry_out(tab: BrowserTab, button: Str) {
  tab.click(button)
  wait(100ms)
}

pub fn choose_file(tab: BrowserTab, text: Str) {
  tab.add_file("trip.json", "application/json", text)
  tab.click("Trip")
  tab.type(css("input[type=file]"), "trip.json")
}

pub fn choose_hotel(tab: BrowserTab, name: Str) { tab.click(css(".hotels button", text: name)) }

pub fn shown_hotel(tab: BrowserTab) -> Text {
  tab.texts(css(".hotels [aria-pressed=true]")).join(", ")
}

// Opens the panel of a room or a bus.
pub fn pick(tab: BrowserTab, place: Str) {
  tab.press_in(css(".zone[aria-label^='{place} ']"), "enter")
}

// All that the panel says under "Needs attention".
pub fn attention(tab: BrowserTab) -> List<Text> { tab.texts(css("#attention h3, #attention p")) }

// The title and the text of the dialog that's open.
pub fn question(tab: BrowserTab) -> List<Text> { tab.texts(css("dialog :is(h2, p)")) }

// The toasts, oldest first, without their buttons.
pub fn messages(tab: BrowserTab) -> List<Text> {
  tab.texts(css(".toasts [data-kind]")).reversed().map(it => it.replace(" ×", ""))
}

pub fn caption(tab: BrowserTab) -> Text { tab.texts(css(".caption")).join("") }

// Draws a loop round a box of the board, and keeps the pointer down.
pub fn begin_loop(tab: BrowserTab, left: F64, top: F64, right: F64, bottom: F64) {
  tab.point_at(css("#board"), left, top)
  tab.pointer_down()
  for (x, y) in [(right, top), (right, bottom), (left, bottom)] {
    tab.point_at(css("#board"), x, y)
  }
}

// Whether the lines that have these classes are exactly those with these labels.
pub fn are_strands(tab: BrowserTab, classes: Str, labels: [Str]) -> Bool {
  tab.count(css(".strand{classes}")) == labels.size
    and labels.all(label => tab.count(css(".strand{classes}[aria-label='{label}']")) == 1)
}

pub fn person(name: Str) -> Text { css(".person[aria-label='{name}'] .glow") }

// Drags a traveler over a room, a bus or the tray, and keeps the pointer down.
pub fn begin_carrying(tab: BrowserTab, name: Str, zone: Str) {
  tab.hover(person(name))
  tab.pointer_down()
  tab.hover(css(".zone[aria-label^='{zone}'] .title"))
}

// A group of 448, which is about a planeload. Each of its 64 households has an elderly couple,
// their two daughters, a widower with his helper, and a man on his own.
pub fn planeload() -> Trip {
  var trip = Trip("Kloter 12")
  people = [
    (Sex.man, 72),
    (:woman, 68),
    (:woman, 40),
    (:woman, 35),
    (:man, 80),
    (:man, 30),
    (:man, 50),
  ]
  ties = [
    (0, 1, Tie { relation: :family, room: :must }),
    (0, 2, Tie { relation: :family, bus: :must }),
    (1, 2, Tie { relation: :family, bus: :must }),
    (2, 3, Tie { relation: :family, room: :wish }),
    (4, 5, Tie { relation: :helper, room: :must }),
    (5, 6, Tie { room: :wish, bus: :wish }),
  ]

  spots = spacing.free_spots(trip.web, 448)
  for household in 0..64 {
    ids = List.filled_by(7, at => {
      (sex, age) = people[at]
      trip.add_traveler(Traveler {
        name: "Pilgrim {household * 7 + at}",
        sex,
        age,
        spot: spots[household * 7 + at],
      })
    })

    for (a, b, tie) in ties { trip.tie(Pair { first: ids[a], second: ids[b] }, tie) }
    add_places(edit trip, hotel, [2, 2, 3])
  }

  add_places(edit trip, :bus, List<Capacity>.filled(10, 45))
  trip
}
