// Ids begin again in each trip, so an edit that's begun in one mustn't be saved in another.
import json
import test_tabs { BrowserTab, css, open_tab, role, wait }
import uuid
import ./helpers { choose_file, messages, open_trip, pick, saved_trip }
import ../rules/example
import ../rules/samples { hotel, one_hotel }
import ../rules/trip { Trip }

with test_tabs

const message = "Another tab replaced the trip, so your edit wasn't saved."

fn only_siti() -> Trip { one_hotel(["Siti"], rooms: [2], buses: [2]) }

// The first traveler, room or bus of whichever trip is open.
table Subject | screen: Str {
  traveler    | "Ties"
  room        | "Rooms"
  bus         | "Buses"
}

fn begin_renaming(tab: BrowserTab, subject: Subject) {
  trip = saved_trip(tab)
  tab.click(role(:tab, subject.screen))
  match subject {
    :traveler => tab.press_in(trip.web.travelers.values()[0].name, "enter")
    :room => pick(tab, trip.plan(hotel).places.values()[0].name)
    :bus => pick(tab, trip.buses.places.values()[0].name)
  }

  tab.click("Edit")
  tab.type("Name", "Siti Aminah")
}

fn load_example(tab: BrowserTab) {
  tab.click("Trip")
  tab.click("Load the example")
  tab.click("Replace")
}

test "an Edit dialog closes, and says why, when another tab loads the example" {
  tab = open_trip(only_siti())
  begin_renaming(tab, each(Subject.traveler, Subject.room, Subject.bus))
  load_example(open_tab("/"))
  expect tab.count(css("dialog")) == 0 and tab.is_visible(message)
  (saved, fresh) = (saved_trip(tab), example.trip())
  expect saved.web == fresh.web
    and saved.plan(hotel) == fresh.plan(hotel)
    and saved.buses == fresh.buses
}

test "an edit isn't saved in a trip that this tab hadn't yet heard had replaced its own" {
  tab = open_trip(only_siti())
  if each(Subject.traveler, Subject.room, Subject.bus, none) is some(subject) {
    begin_renaming(tab, subject)
  } else {
    tab.click("Rename hotel")
    tab.type("Name", "Makkah")
  }

  var theirs = only_siti()
  theirs.id = uuid.max_value
  tab.store(:local, "trip", json.encode(theirs), is_heard: false)
  expect tab.count(css("dialog")) == 1
  tab.click("Save")
  expect saved_trip(tab) == theirs and tab.count(css("dialog")) == 0 and messages(tab) == [message]
}

fn add_budi(tab: BrowserTab) {
  tab.click("Add a traveler")
  tab.type("Name", "Budi")
  tab.type("Age", "40")
  tab.click("Man")
  tab.click("Add")
}

test "it stays open if the other tab only adds a traveler" {
  tab = open_trip(only_siti())
  begin_renaming(tab, :traveler)
  add_budi(open_tab("/"))
  tab.click("Save")
  expect saved_trip(tab).web.travelers.values().map(it => it.name) == ["Siti Aminah", "Budi"]
  expect not tab.is_visible(message)
}

// The file is the very trip that's open, so nothing in it shows that it's another.
type Step = add_traveler | rename_trip | load_example | start_new | open_file | undo | redo

fn take_step(tab: BrowserTab, step: Step) {
  if step is :rename_trip | :start_new { tab.click("Trip") }
  match step {
    :add_traveler => add_budi(tab)
    :rename_trip => {
      tab.type("Name", "{saved_trip(tab).name} 2")
      tab.click("Done")
    }
    :load_example => load_example(tab)
    :start_new => tab.click("Start a new trip")
    :open_file => choose_file(tab, json.encode(saved_trip(tab)))
    :undo => tab.click("Undo")
    :redo => tab.click("Redo")
  }

  if step is :start_new | :open_file { tab.click("Replace") }
}

test "an edit ends just when another tab replaces the trip, or undoes or redoes that" {
  set_time_limit(5m)
  subject = each(Subject.traveler, Subject.room, Subject.bus)
  (before, step, is_replaced): (List<Step>, Step, Bool) = each(
    ([], :rename_trip, false),
    ([:add_traveler], :undo, false),
    ([:load_example, :rename_trip, :undo], :redo, false),
    ([], :start_new, true),
    ([], :open_file, true),
    ([:open_file], :open_file, true),
    ([:load_example], :load_example, true),
    ([:load_example], :undo, true),
    ([:open_file], :undo, true),
    ([:load_example, :undo], :redo, true),
    ([:load_example, :undo], :load_example, true),
  )

  tab = open_trip(only_siti())
  other = open_tab("/")
  for earlier in before { take_step(other, earlier) }
  begin_renaming(tab, subject)
  take_step(other, step)
  expect (tab.count(css("dialog")) == 0) == is_replaced and tab.is_visible(message) == is_replaced
  if not is_replaced { tab.click("Save") }
  expect json.encode(saved_trip(tab)).contains("Siti Aminah") == not is_replaced
}

test "the message waits for the agent to come back, and nobody in the new trip is left picked" {
  tab = open_trip(only_siti())
  begin_renaming(tab, :traveler)
  expect tab.count(css(".person[aria-pressed=true]")) == 1
  load_example(open_tab("/"))
  wait(10m)
  expect tab.is_visible(message) and tab.count(css(".person[aria-pressed=true]")) == 0
}

test "a name that was typed for one trip isn't given to the next" {
  tab = open_trip(only_siti())
  tab.click("Trip")
  tab.type("Name", "Haji 2027")
  load_example(open_tab("/"))
  tab.click("Done")
  expect saved_trip(tab).name == example.title
}

// As the page saved it, in the browser and in files, before trips had ids.
const trip_without_id = `{"name":"Old","rules":{"mixing":"family","elder_age":65,"most_elders":2,`
  + `"wheelchairs_need_step_free":true,"roommates_ride_together":true},"web":{"travelers":[[0,`
  + `{"name":"Siti","sex":"woman","age":70,"uses_wheelchair":false,"spot":{"x":0,"y":0}}]],`
  + `"ties":[]},"rooms":{"places":[[0,{"name":"Room 1","capacity":2,"is_step_free":false}]],`
  + `"seats":[[0,0]]},"buses":{"places":[],"seats":[]}}`

test "a trip that was saved without an id still opens, from the browser and from a file" {
  tab = open_tab("/")
  if each(true, false) {
    tab.store(:local, "trip", trip_without_id)
  } else {
    choose_file(tab, trip_without_id)
    tab.click("Replace")
  }

  expect tab.texts(css(".person .name")) == ["Siti", "Room 1"]
  expect tab.texts(css(".tally p")) == ["1 of 1 have a bed", "0 of 1 have a seat"]
}
