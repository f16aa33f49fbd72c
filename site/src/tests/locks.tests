// Locking a room or a bus, what the board then shows, and how a lock is kept.
import json
import test_tabs { BrowserTab, css, open_tab, role }
import ./helpers {
  carry_out, choose_file, choose_hotel, open_screen, open_trip, pick, saved_contents, saved_trip,
}
import ../rules/plan { Place, PlaceId }
import ../rules/samples { deal, makkah, two_hotels }
import ../rules/trip { Trip }

with test_tabs

// The example with a second hotel, after "Suggest rooms and buses", as the page saved it before
// there were locks.
const file_before_locks: Str = embed "example-before-locks.json"

// The names of what's locked, for each hotel and then for the buses.
fn locks(trip: Trip) -> List<List<Text>> {
  trip.venues().map(venue => {
    trip.plan(venue).places.values().filter(it => it.is_locked).map(it => "{it.name}")
  })
}

// The titles that have a padlock, which must be those that a screen reader hears are locked.
fn marked(tab: BrowserTab) -> List<Text> {
  titles = tab.texts(css(".zone[aria-label$=' · locked'] .title"))
  expect tab.texts(css(".title:has(.padlock)")) == titles
  titles
}

test "a lock is one step of Undo, and outlasts an edit, a reload and a file, but isn't copied" {
  set_time_limit(120s)
  tab = open_tab("/")
  carry_out(tab, "Suggest rooms and buses")
  suggested = saved_trip(tab)
  pick(tab, "Room 201")
  tab.click("Lock")
  locked = saved_trip(tab)
  expect locks(locked) == [["Room 201"], []] and not tab.is_visible("Lock")
  for venue in locked.venues() {
    expect locked.plan(venue).seats == suggested.plan(venue).seats
  }

  tab.click("Undo")
  expect saved_trip(tab) == suggested and marked(tab) == [] and tab.is_visible("Lock")
  tab.click("Redo")
  expect saved_trip(tab) == locked and tab.is_visible("Unlock")

  tab.click("Edit")
  tab.type("Name", "Room 301")
  tab.type("Beds", "5")
  tab.click("Save")
  title = "Room 301 · {locked.plan(makkah).head_count(PlaceId(2))}/5"
  expect marked(tab) == [title]
  tab.reload()
  tab.click(role(:tab, "Rooms"))
  expect marked(tab) == [title]

  tab.click("Trip")
  tab.click("Save a file")
  elsewhere = open_tab("/", browser: "laptop")
  choose_file(elsewhere, tab.downloads()[0].text())
  elsewhere.click("Replace")
  expect saved_contents(elsewhere) == saved_trip(tab)

  elsewhere.click("Add a hotel")
  elsewhere.type("Name", "Madinah")
  elsewhere.click("Start with empty copies of the rooms in Hotel")
  elsewhere.click("Add")
  expect locks(saved_trip(elsewhere)) == [["Room 301"], [], []]
  expect saved_trip(elsewhere).hotels.values()[1].rooms.places[PlaceId(2)]
    == Place { name: "Room 301", capacity: 5 }
}

test "a trip from before there were locks has its hotels, beds and seats, and nothing locked" {
  tab = open_tab("/")
  if each(true, false) {
    tab.store(:local, "trip", file_before_locks)
    tab.click("Rename hotel")  // It's saved in the new form at the next change.
    tab.type("Name", "Makkah")
    tab.click("Save")
    tab.click("Undo")
  } else {
    choose_file(tab, file_before_locks)
    tab.click("Replace")
  }

  saved = saved_contents(tab)
  expect locks(saved) == [[], [], []]
  expect saved.venues().map(venue => saved.plan(venue).seats.size) == [25, 25, 30]
  expect json.encode(saved).replace(`,"is_locked":false`, "") == file_before_locks
}

fn with_two_buses() -> Trip {
  var trip = two_hotels(["Ani", "Dewi"], [2, 2], [2, 2], buses: [2, 2])
  for venue in trip.venues() { deal(edit trip, venue, [["Ani"]]) }
  trip
}

test "a lock belongs to one room of one hotel, or to one bus, which may be empty" {
  trip = with_two_buses()
  tab = open_screen(trip, "Rooms")
  choose_hotel(tab, "Madinah")
  pick(tab, "Room 101")
  tab.click("Lock")
  expect marked(tab) == ["Room 101 · 1/2"]
  choose_hotel(tab, "Makkah")
  expect marked(tab) == []

  tab.click(role(:tab, "Buses"))
  pick(tab, "Bus 2")
  tab.click("Lock")
  expect marked(tab) == ["Bus 2 · 0/2"] and locks(saved_trip(tab)) == [[], ["Room 101"], ["Bus 2"]]
  tab.click("Unlock")
  expect marked(tab) == [] and saved_trip(tab).buses == trip.buses
}

test "a locked room stays locked as people come and go by hand, and its lock goes with it" {
  var trip = with_two_buses()
  trip.set_lock(makkah, PlaceId(1), true)
  tab = open_screen(trip, "Rooms")
  for name in ["Ani", "Dewi"] {
    tab.press_in(name, "enter")
    tab.click(css(".choice b", text: "Room 102"))
  }

  expect marked(tab) == ["Room 102 · 2/2"]
  tab.click("Take out of their room")
  expect marked(tab) == ["Room 102 · 1/2"]
  tab.press_in("Ani", "enter")
  tab.click("Remove")
  expect marked(tab) == ["Room 102 · 0/2"]

  // A new room copies the last one's size, and once that's removed it gets its id.
  tab.click("Add rooms")
  tab.click("Add")
  expect marked(tab) == ["Room 102 · 0/2"]
  tab.click("Undo")
  pick(tab, "Room 102")
  tab.click("Remove")
  tab.click("Add rooms")
  tab.click("Add")
  expect saved_trip(tab).plan(makkah).places[PlaceId(1)] == Place { name: "Room 102", capacity: 2 }
}

test "an edit that's open while another tab locks or unlocks the room doesn't take that back" {
  was_locked = each(true, false)
  var trip = with_two_buses()
  trip.set_lock(makkah, PlaceId(0), was_locked)
  (tab, other) = (open_trip(trip), open_tab("/"))
  for it in [tab, other] {
    it.click(role(:tab, "Rooms"))
    pick(it, "Room 101")
  }

  tab.click("Edit")
  tab.type("Beds", "3")
  other.click(if was_locked { "Unlock" } else { "Lock" })
  tab.click("Save")
  expect saved_trip(tab).plan(makkah).places[PlaceId(0)]
    == Place { name: "Room 101", capacity: 3, is_locked: not was_locked }
}

// The figures and the cards, the lists, the table and its download.
fn reports(trip: Trip) -> List<Text> {
  tab = open_trip(trip)
  var found = tab.texts(css(".tally, #attention"))
  tab.click(role(:tab, "Lists"))
  found.push(tab.screen())
  tab.click(role(:tab, "Travelers"))
  tab.click("Download all as CSV")
  found + [tab.screen(), tab.downloads()[0].text()]
}

test "the figures, the lists and the download are the same whatever is locked" {
  trip = with_two_buses()
  var locked = copy trip
  for venue in trip.venues() {
    for id in trip.plan(venue).places.keys() { locked.set_lock(venue, id, true) }
  }

  expect reports(locked) == reports(trip)
}
