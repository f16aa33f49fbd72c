// Finding one's way round a board that's zoomed in, with no mouse.
import test_tabs { BrowserTab, css, in_row, open_tab, role }
import ./helpers { open_screen, person, saved_trip }
import ../rules/example { id_of }
import ../rules/web { Spot }

with test_tabs

fn zoom_in_twice(tab: BrowserTab) {
  for _ in 0..2 { tab.press_in("Zoom in", "enter") }
}

fn is_in_view(tab: BrowserTab, target: Str) -> Bool {
  (board, box) = (tab.bounding_box(css("#board")), tab.bounding_box(target))
  board.x < box.x + box.width / 2.0 < board.x + board.width
    and board.y < box.y + box.height / 2.0 < board.y + board.height
}

test "the arrows look around" {
  set_time_limit(120s)
  tab = open_screen(example.trip(), "Ties", is_still: true)
  zoom_in_twice(tab)
  tab.focus("Aminah")
  expect not is_in_view(tab, person("Aminah"))
  for _ in 0..18 { tab.press("left") }  // Each press goes a tenth of the view, which is 285 by 205.
  for _ in 0..15 { tab.press("up") }
  expect is_in_view(tab, person("Aminah"))
  for _ in 0..34 { tab.press("right") }
  for _ in 0..29 { tab.press("down") }
  expect is_in_view(tab, person("Bambang")) and tab.is_disabled("Undo")
}

test "Shift and an arrow slide those who are picked across the web" {
  tab = open_tab("/")
  tab.press_in("Dewi", "enter")
  tab.press_in("Budi", "space")
  for key in ["right", "right", "down", "left", "down", "up", "down"] { tab.press("shift+{key}") }
  trip = saved_trip(tab)
  expect ["Dewi", "Budi", "Fajar"].map(name => trip.web.travelers[id_of(trip, name)].spot)
    == [Spot { x: 235, y: 190 }, Spot { x: 365, y: 130 }, Spot { x: 460, y: 130 }]

  tab.click(role(:tab, "Rooms"))
  tab.press_in("Dewi", "shift+right")
  expect saved_trip(tab) == trip
}

test "whatever Tab goes to on the board is in view" {
  set_time_limit(5m)
  tab = open_screen(example.trip(), each("Ties", "Rooms", "Buses"), is_still: true)
  zoom_in_twice(tab)
  stops = tab.count(css("#board [tabindex]"))
  tab.focus(css(".adders button:last-child"))
  for key in List.filled(stops, "tab") + List.filled(stops - 1, "shift+tab") {
    tab.press(key)
    expect is_in_view(tab, css("#board :focus > :is(.glow, .title)"))
  }
}

test "whoever a link leads to on the board is in view" {
  tab = open_screen(example.trip(), "Ties", is_still: true)
  zoom_in_twice(tab)
  expect not is_in_view(tab, person("Tuti"))
  if each(true, false) {
    tab.click(in_row("Tuti is an elder traveling alone", "Show on the board"))
  } else {
    tab.click(role(:tab, "Travelers"))
    tab.click("Tuti")
  }

  expect is_in_view(tab, person("Tuti"))
}
