// A drag that's let go off a zoomed board, where the scene goes on out of sight.
import test_tabs { BrowserTab, css, open_tab, role }
import ./helpers { begin_carrying, caption, person, pick, saved_trip }

with test_tabs

fn open_screen(screen: Str) -> BrowserTab {
  tab = open_tab("/")
  tab.resize(1400, 900)
  tab.set_reduced_motion(true)
  tab.click(role(:tab, screen))
  tab
}

fn point_in_window(tab: BrowserTab, x: F64, y: F64) { tab.point_at(css(".app"), x, y) }

test "someone who's let go over the side panel or the caption keeps their bed" {
  set_time_limit(120s)
  tab = open_screen("Rooms")
  begin_carrying(tab, "Maya", "Room 206")
  tab.pointer_up()
  pick(tab, "Room 208")
  for button in ["Lock", "Done", "Zoom in"] { tab.click(button) }
  before = saved_trip(tab)
  maya = tab.bounding_box(person("Maya"))
  tab.hover(person("Maya"))
  tab.pointer_down()
  if each(true, false) {
    point_in_window(tab, 1300.0, maya.y + maya.height / 2.0)
  } else {
    tab.hover(css(".caption"))
  }

  said = caption(tab)
  tab.pointer_up()
  expect saved_trip(tab) == before and said.starts_with("Drag ")
  tab.click("Undo")
  expect tab.is_visible("Room 208 · 0/2") and tab.count(css(".zone .padlock")) == 0
}

test "a pen that's let go over the side panel ties nobody" {
  tab = open_screen("Ties")
  tab.click("Zoom in")
  tab.click("Room tool: Must share")
  tab.hover(person("Fatimah"))
  tab.pointer_down()
  point_in_window(tab, 1386.0, 152.0)
  tab.pointer_up()
  expect tab.is_disabled("Undo")
}
