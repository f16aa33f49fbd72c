// Keeping the trip in the browser and in files, Undo, and starting another trip.
import json
import test_tabs { css, open_tab, role }
import ./helpers { carry_out, choose_file, messages, open_trip, pick, saved_contents, saved_trip }
import ../rules/example { id_of, pair_of }
import ../rules/plan { Place }
import ../rules/rooming { Rules }
import ../rules/samples { hotel }
import ../rules/trip { Trip }
import ../rules/web { Name }

with test_tabs

test "loosening a tie is saved, and can be undone and redone" {
  tab = open_tab("/")
  expect tab.is_disabled("Undo")
  tab.click("Loosen Nurul – Khadijah")
  expect tab.count(css(".halo.oversized")) == 0 and tab.count(css(".strand.room.wish")) == 9
  tab.press("ctrl+z")
  expect tab.count(css(".halo.oversized")) == 1
  tab.click("Redo")
  tab.reload()
  expect tab.texts(css(".problem h3"))
    == ["Tuti is an elder traveling alone", "Sumarni needs a younger adult near"]
}

fn x_of(trip: Trip, name: Str) -> Int { trip.web.travelers[id_of(trip, name)].spot.x }

test "Undo goes back 200 steps, and no further" {
  set_time_limit(5m)
  tab = open_trip(example.trip())
  expect x_of(saved_trip(tab), "Dewi") == 210
  tab.press_in("Dewi", "enter")
  for _ in 0..201 { tab.press("shift+right") }
  expect x_of(saved_trip(tab), "Dewi") == 5235
  for _ in 0..200 {
    expect not tab.is_disabled("Undo")
    tab.click("Undo")
  }

  expect tab.is_disabled("Undo") and x_of(saved_trip(tab), "Dewi") == 235
}

test "removing a traveler or a room says that Undo brings them back" {
  tab = open_tab("/")
  tab.press_in("Maya", "enter")
  tab.click("Remove")
  tab.click(role(:tab, "Rooms"))
  pick(tab, "Room 208")
  tab.click("Remove")
  expect messages(tab)
    == ["Removed Maya. Undo brings them back.", "Removed Room 208. Undo brings it back."]
}

test "a trip is saved to a file, and opens again after a new one was started" {
  tab = open_tab("/")
  carry_out(tab, "Suggest rooms and buses")
  tab.click("Rules")
  tab.click("Always")
  tab.click("Save")
  before = saved_trip(tab)
  tab.click("Trip")
  tab.click("Save a file")
  tab.click("Start a new trip")
  tab.click("Cancel")
  expect saved_trip(tab) == before

  tab.click("Start a new trip")
  tab.click("Replace")
  expect tab.is_visible("Nobody is traveling yet") and saved_trip(tab).rules.mixing == :anyone

  choose_file(tab, tab.downloads()[0].text())
  tab.click("Replace")
  expect saved_contents(tab) == before and tab.count(css(".person")) == 30
}

test "a name that's typed goes to the new trip, and Undo brings back the old one as it was" {
  tab = open_tab("/")
  tab.click("Begin your own")
  tab.type("Name", "Haji 2027")
  tab.click("Start a new trip")
  tab.click("Replace")
  expect saved_contents(tab) == Trip("Haji 2027")
  tab.click("Undo")
  expect saved_trip(tab) == example.trip()
}

test "a name that's typed is in the file that's then saved" {
  tab = open_tab("/")
  tab.click("Trip")
  tab.type("Name", "Haji 2027")
  tab.click("Save a file")
  file = tab.downloads()[0]
  expect file.name == "Haji 2027.json" and json.try_decode<Trip>(file.text()) == saved_trip(tab)
  expect saved_trip(tab).name == "Haji 2027"
}

test "a look at the example doesn't cost the agency its rules" {
  tab = open_tab("/")
  tab.click("Rules")
  tab.click("Never")
  tab.click("Save")
  for button in ["Load the example", "Start a new trip"] {
    tab.click("Trip")
    tab.click(button)
    tab.click("Replace")
  }

  expect saved_contents(tab) == Trip("New trip", rules: Rules { mixing: :apart })
}

table Button | label: Str         | asks: Bool {
  done       | "Done"             | false
  save       | "Save a file"      | false
  start      | "Start a new trip" | true
  load       | "Load the example" | true
}

test "each of the dialog's buttons keeps the rules, and what's typed names the agent's trip" (
  rules: Rules,
  button: Button,
  is_typed: Bool,
) {
  set_time_limit(5m)
  tab = open_trip(Trip("Umrah", rules: rules))
  tab.click("Trip")
  if is_typed { tab.type("Name", " Haji 2027 ") }
  tab.click(button.label)
  if button.asks { tab.click("Replace") }
  expect saved_trip(tab).rules == rules
  expect saved_trip(tab).name == match button {
    :load => example.title
    _ if is_typed => "Haji 2027"
    :start => "New trip"
    :done | :save => "Umrah"
  }
}

test "a file that isn't a trip changes nothing" {
  tab = open_tab("/")
  choose_file(tab, `{"name":"Other"}`)
  expect tab.is_visible("That file isn't a trip that this page can read.")
  tab.type("Name", "Haji 2027")
  tab.click("Done")
  expect tab.texts(css("h1")) == ["Haji 2027"] and tab.count(css(".person")) == 30
}

test "a file in which two rooms have one name is refused, and the name is given" {
  var trip = example.trip()
  _ = trip.add_place(hotel, Place { name: "room 201", capacity: 2 })
  tab = open_tab("/")
  choose_file(tab, json.encode(trip))
  expect tab.texts(role(:alert))
    == ["That file has two rooms named “room 201”, so their lists couldn't be told apart."]
  expect not tab.is_visible("Replace")
}

// Those with the same `meant` are one name, written in different ways.
table Spelling | written: Name | meant: Int {
  plain        | "Melati"      | 1
  capitals     | "MELATI"      | 1
  padded       | " melati "    | 1
  numbered     | "Melati 2"    | 2
  other        | "Mawar"       | 3
}

test "a file can be opened just if its rooms' names all differ, and its buses' too" (
  rooms: [Spelling; 3],
  buses: [Spelling; 2],
) {
  set_time_limit(5m)
  var trip = Trip("Drawn")
  for room in rooms {
    _ = trip.add_place(hotel, Place { name: room.written, capacity: 2 })
  }

  for bus in buses {
    _ = trip.add_place(:bus, Place { name: bus.written, capacity: 2 })
  }

  tab = open_tab("/")
  choose_file(tab, json.encode(trip))
  expect tab.is_visible("Replace")
    == (Set.of(rooms.map(room => room.meant)).size == 3 and buses[0].meant != buses[1].meant)
}

test "the page says so if what was saved can't be read" {
  tab = open_tab("/")
  expect tab.count(css(".alert")) == 0
  tab.store(:local, "trip", "\{")
  expect tab.has_text(css(".alert"), "The trip that was saved here can't be read")
}

test "a saved trip that can't be read is left until the next change, and is then set aside" {
  tab = open_tab("/")
  tab.store(:local, "trip", "\{")
  tab.reload()
  expect tab.texts(css(".alert"))
    == ["The trip that was saved here can't be read, so this is the example."]
  expect tab.count(css(".person")) == 30 and tab.stored(:local, "trip") == "\{"

  tab.click("Loosen Nurul – Khadijah")
  var loosened = example.trip()
  loosened.loosen(pair_of(loosened, "Nurul", "Khadijah"), :room)
  expect tab.count(css(".alert")) == 0 and saved_trip(tab) == loosened
  expect tab.stored(:local, "trip.unread") == "\{"
}
