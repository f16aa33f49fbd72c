// A trip's hotels, and how they're saved.
import json
import test_tabs { BrowserTab, css, open_tab }
import ./helpers { saved_trip }
import ../rules/example
import ../rules/plan { Plan }
import ../rules/samples { hotel }

with test_tabs

// The example after "Suggest rooms and buses", as the page saved it while a trip had one hotel.
const old_example: Str = embed "one-hotel-example.json"

fn choose_file(tab: BrowserTab, text: Str) {
  tab.add_file("trip.json", "application/json", text)
  tab.click("Trip")
  tab.type(css("input[type=file]"), "trip.json")
}

fn hotel_names(tab: BrowserTab) -> List<Text> { saved_trip(tab).hotels.map((_, it) => "{it.name}") }

test "a trip from before there were several hotels has one, with the beds and seats that it had" {
  tab = open_tab("/")
  if each(true, false) {
    tab.store(:local, "trip", old_example)
    tab.click("Loosen Nurul – Khadijah")  // It's saved in the new form at the next change.
    tab.click("Undo")
  } else {
    choose_file(tab, old_example)
    tab.click("Replace")
  }

  expect tab.texts(css(".tally p")) == ["25 of 30 have a bed", "30 of 30 have a seat"]
  (saved, before) = (saved_trip(tab), json.parse(old_example))
  expect hotel_names(tab) == ["Hotel"] and saved.web == example.trip().web
  expect saved.plan(hotel) == before.at("rooms").decode<Plan>()
  expect saved.buses == before.at("buses").decode<Plan>()
}

test "an old file is still refused if a room is overfull, or a bed or a seat is a stranger's" {
  (right, wrong) = each(
    (`"Room 208","capacity":2`, `"Room 208","capacity":1`),
    (`[29,5]]`, `[99,5]]`),
    (`[29,1]]`, `[99,1]]`),
  )

  tab = open_tab("/")
  choose_file(tab, old_example.replace(right, wrong))
  expect tab.is_visible("That file isn't a trip that this page can read.")
}
