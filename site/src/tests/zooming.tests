// Zooming the board and finding one's way round it, with the keys or with two fingers.
import test_tabs { BrowserTab, css, in_row, open_tab, role }
import ./helpers { begin_loop, open_screen, person }
import ../rules/example

with test_tabs

fn zoom_in_twice(tab: BrowserTab) {
  for _ in 0..2 { tab.press_in("Zoom in", "enter") }
}

fn is_in_view(tab: BrowserTab, target: Str) -> Bool {
  (board, box) = (tab.bounding_box(css("#board")), tab.bounding_box(target))
  board.x < box.x + box.width / 2.0 < board.x + board.width
    and board.y < box.y + box.height / 2.0 < board.y + board.height
}

test "the arrows look around" {
  set_time_limit(120s)
  tab = open_screen(example.trip(), "Ties", is_still: true)
  zoom_in_twice(tab)
  tab.focus("Aminah")
  expect not is_in_view(tab, person("Aminah"))
  for _ in 0..18 { tab.press("left") }  // Each press goes a tenth of the view, which is 285 by 205.
  for _ in 0..15 { tab.press("up") }
  expect is_in_view(tab, person("Aminah"))
  for _ in 0..34 { tab.press("right") }
  for _ in 0..29 { tab.press("down") }
  expect is_in_view(tab, person("Bambang")) and tab.is_disabled("Undo")
}

test "whatever Tab goes to on the board is in view" {
  set_time_limit(5m)
  tab = open_screen(example.trip(), each("Ties", "Rooms", "Buses"), is_still: true)
  zoom_in_twice(tab)
  stops = tab.count(css("#board [tabindex]"))
  tab.focus(css(".adders button:last-child"))
  for key in List.filled(stops, "tab") + List.filled(stops - 1, "shift+tab") {
    tab.press(key)
    expect is_in_view(tab, css("#board :focus > :is(.glow, .title)"))
  }
}

test "whoever a link leads to on the board is in view" {
  tab = open_screen(example.trip(), "Ties", is_still: true)
  zoom_in_twice(tab)
  expect not is_in_view(tab, person("Tuti"))
  if each(true, false) {
    tab.click(in_row("Tuti is an elder traveling alone", "Show on the board"))
  } else {
    tab.click(role(:tab, "Travelers"))
    tab.click("Tuti")
  }

  expect is_in_view(tab, person("Tuti"))
}

test "two fingers zoom, without circling or moving anyone, and a loop then still takes whom it goes round" {
  tab = open_tab("/")
  board = css("#board")
  whole = tab.bounding_box(person("Dewi")).width
  tab.finger_down(board, 210.0, 140.0)
  tab.finger_down(board, 300.0, 220.0, finger: 2)
  tab.finger_move(board, 340.0, 260.0, finger: 2)
  tab.finger_up(2)
  tab.finger_up()
  expect tab.bounding_box(person("Dewi")).width > whole * 1.3
  expect tab.is_disabled("Undo") and tab.count(css(".person[aria-pressed=true]")) == 0

  begin_loop(tab, 160.0, 50.0, 390.0, 200.0)
  tab.pointer_up()
  expect tab.texts(css(".person[aria-pressed=true]")) == ["Dewi", "Budi"]
  tab.click("Show all")
  expect (tab.bounding_box(person("Dewi")).width - whole).abs() < 0.5
}

test "two fingers slide the board along with them" {
  tab = open_tab("/")
  board = css("#board")
  before = tab.bounding_box(person("Dewi"))
  pixels_per_unit = before.width / 61.0  // The ring round a figure is 61 across, with its stroke.
  tab.finger_down(board, 300.0, 200.0)
  tab.finger_down(board, 800.0, 200.0, finger: 2)
  tab.finger_move(board, 300.0, 220.0)
  tab.finger_up()
  tab.finger_up(2)

  // One finger went 20 down, so the middle of the two went 10.
  moved = tab.bounding_box(person("Dewi")).y - before.y
  expect (moved / pixels_per_unit - 10.0).abs() < 2.0
}
