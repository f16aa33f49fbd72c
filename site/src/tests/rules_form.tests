// A suggestion keeps only the rules that were saved, so their form must save just what it's told.
import test_tabs { css, open_tab }
import ./helpers { open_trip, saved_trip }
import ../rules/example
import ../rules/rooming { Rules }

with test_tabs

test "each rule is saved as it was set, and Cancel saves none" {
  tab = open_tab("/")
  tab.click("Rules")
  tab.click("Always")
  tab.click("Cancel")
  expect tab.is_disabled("Undo")

  tab.click("Rules")
  tab.type("Elders are aged from", "75")
  tab.type("Most elders in a room", "")
  tab.click("Those who must share a room must share a bus too")
  tab.click("Save")
  expect saved_trip(tab).rules
    == Rules { elder_age: 75, most_elders: none, roommates_ride_together: false }
  expect tab.count(css(".figure.elder")) == 3
}

test "the rules' form keeps the rules that aren't touched" {
  var trip = example.trip()
  trip.rules = Rules {
    mixing: :apart,
    elder_age: 70,
    most_elders: 3,
    wheelchairs_need_step_free: false,
    roommates_ride_together: false,
  }

  tab = open_trip(trip)
  tab.click("Rules")
  tab.click("Save")
  expect saved_trip(tab) == trip

  tab.click("Rules")
  tab.click("A wheelchair needs a step-free room")
  tab.click("Save")
  expect saved_trip(tab).rules == Rules { ..trip.rules, wheelchairs_need_step_free: true }
}
