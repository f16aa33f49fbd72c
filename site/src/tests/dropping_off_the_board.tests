// A drag that's let go off a zoomed board, where the scene goes on out of sight.
import test_tabs { BrowserTab, css, role }
import ./helpers { begin_carrying, caption, carry_out, open_screen, person, pick, saved_trip }
import ../rules/example

with test_tabs

fn point_in_window(tab: BrowserTab, x: F64, y: F64) { tab.point_at(css(".app"), x, y) }

test "someone who's let go over the side panel or the caption keeps their bed" {
  set_time_limit(120s)
  tab = open_screen(example.trip(), "Rooms", is_still: true)
  tab.resize(1400, 900)
  begin_carrying(tab, "Maya", "Room 206")
  tab.pointer_up()
  pick(tab, "Room 208")
  for button in ["Lock", "Done", "Zoom in"] { tab.click(button) }
  before = saved_trip(tab)
  maya = tab.bounding_box(person("Maya"))
  tab.hover(person("Maya"))
  tab.pointer_down()
  if each(true, false) {
    point_in_window(tab, 1300.0, maya.y + maya.height / 2.0)
  } else {
    tab.hover(css(".caption"))
  }

  said = caption(tab)
  tab.pointer_up()
  expect saved_trip(tab) == before and said.starts_with("Drag ")
  tab.click("Undo")
  expect tab.is_visible("Room 208 · 0/2") and tab.count(css(".zone .padlock")) == 0
}

test "a pen that's let go over the side panel ties nobody" {
  tab = open_screen(example.trip(), "Ties", is_still: true)
  tab.resize(1400, 900)
  tab.click("Zoom in")
  tab.click("Room tool: Must share")
  tab.hover(person("Fatimah"))
  tab.pointer_down()
  point_in_window(tab, 1386.0, 152.0)
  tab.pointer_up()
  expect tab.is_disabled("Undo")
}

// Those that are in the window, since a test's pointer can't leave it.
fn middles(tab: BrowserTab, selector: Str) -> List<(F64, F64)> {
  tab.bounding_boxes(css(selector))
    .map(it => (it.x + it.width / 2.0, it.y + it.height / 2.0))
    .filter(((x, y)) => 0.0 < x < 1400.0 and 0.0 < y < 900.0)
}

test "wherever the board doesn't show, a drag promises nothing and does nothing, until it's back" {
  set_time_limit(5m)
  screen = each("Ties", "Rooms", "Buses")
  tab = open_screen(example.trip(), "Ties", is_still: true)
  tab.resize(1400, 900)
  carry_out(tab, "Suggest rooms and buses")
  tab.click(role(:tab, screen))
  tab.click("Zoom in")
  if screen == "Ties" { tab.click("Bus tool: Would like") }
  (before, board) = (saved_trip(tab), tab.bounding_box(css("#board")))

  // Every figure is something for a pen to tie, and stands in a room, a bus or the tray.
  var shown = List<(F64, F64)>(), hidden = middles(tab, ".caption, .canvas button")
  for (x, y) in middles(tab, ".person .glow") {
    is_shown = board.x < x < board.x + board.width and board.y < y < board.y + board.height
    if is_shown { shown.push((x, y)) } else { hidden.push((x, y)) }
  }

  expect hidden.size > 4 and shown.size > 1
  for (x, y) in hidden {
    point_in_window(tab, shown[0].0, shown[0].1)
    tab.pointer_down()
    point_in_window(tab, x, y)
    expect caption(tab).starts_with("Drag ") and tab.count(css(".aimed, .threatened")) == 0
    expect tab.count(css(".person[aria-pressed=true]")) == 1
    tab.pointer_up()
    expect saved_trip(tab) == before
  }

  point_in_window(tab, shown[0].0, shown[0].1)
  tab.pointer_down()
  for (x, y) in [hidden[0], shown[shown.size - 1]] { point_in_window(tab, x, y) }
  expect tab.count(css(".aimed, .person[aria-pressed=true]")) == 2
  tab.pointer_up()
  if screen == "Ties" { expect saved_trip(tab).web.ties != before.web.ties }
}
