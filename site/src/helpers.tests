import json
import test_tabs { BrowserTab, css }
import ./rules/trip { Trip }

// What the page has saved, which the tests compare with what it shows.
pub fn saved_trip(tab: BrowserTab) -> Trip {
  json.try_decode<Trip>(tab.stored(:local, "trip") else "") else panic("no trip has been saved")
}

pub fn caption(tab: BrowserTab) -> Text { tab.texts(css(".caption")).join("") }

// Draws a loop round a box of the board, and keeps the pointer down.
pub fn begin_loop(tab: BrowserTab, left: F64, top: F64, right: F64, bottom: F64) {
  tab.point_at(css("#board"), left, top)
  tab.pointer_down()
  for (x, y) in [(right, top), (right, bottom), (left, bottom)] {
    tab.point_at(css("#board"), x, y)
  }
}

// Whether the lines that have these classes are exactly those with these labels.
pub fn are_strands(tab: BrowserTab, classes: Str, labels: [Str]) -> Bool {
  tab.count(css(".strand{classes}")) == labels.size
    and labels.all(label => tab.count(css(".strand{classes}[aria-label='{label}']")) == 1)
}

pub fn person(name: Str) -> Text { css(".person[aria-label='{name}'] .glow") }

// Drags a traveler over a room, a bus or the tray, and keeps the pointer down.
pub fn begin_carrying(tab: BrowserTab, name: Str, zone: Str) {
  tab.hover(person(name))
  tab.pointer_down()
  tab.hover(css(".zone[aria-label^='{zone}'] .title"))
}
