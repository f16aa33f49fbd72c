// Circling travelers and moving them by hand, and what the page says that this would break.
import test_tabs { css, open_tab, role }
import ./helpers { are_strands, begin_carrying, begin_loop, caption, open_screen, open_trip }
import ../rules/example { pair_of }
import ../rules/plan { PlaceId }
import ../rules/samples { group_of, venue_of }
import ../rules/web { Space, Tie }

with test_tabs

test "a loop shows the ties that it cuts while it's drawn, and selects when it's let go" {
  tab = open_tab("/")
  begin_loop(tab, 160.0, 30.0, 390.0, 200.0)  // Round Dewi and Budi.
  expect caption(tab) == "2 circled. A room of their own breaks 2 firm ties and 1 wish."
  expect are_strands(tab, ".threatened", [
    "Aminah and Dewi must share a room",
    "Budi and Fajar must share a room",
    "Dewi and Lestari would like to share a room",
  ])

  tab.pointer_up()
  expect tab.is_visible("2 circled")
  tab.click("Bus")
  expect caption(tab) == "2 circled. A bus of their own breaks 2 firm ties."
  tab.click("Take them along")
  expect caption(tab) == "4 circled. A bus of their own breaks 1 wish."
}

test "Escape gives up a loop" {
  tab = open_tab("/")
  begin_loop(tab, 160.0, 30.0, 390.0, 200.0)
  tab.press("escape")
  tab.pointer_up()
  expect tab.count(css(".loop")) == 0 and tab.count(css(".person[aria-pressed=true]")) == 0
}

test "each room says what it would break, and choosing it does just that" {
  tab = open_tab("/")
  tab.press_in("Aminah", "enter")
  tab.press_in("Lestari", "space")
  expect tab.texts(css(".choice .verdict"))[1..3] == [
    "breaks 1 firm tie and 1 wish",
    "breaks 1 firm tie and 1 wish; Aminah needs a step-free room",
  ]

  tab.hover(css(".choice:nth-child(3)"))
  expect caption(tab) == "Room 201: breaks 1 firm tie and 1 wish; Aminah needs a step-free room"
  tab.click(css(".choice:nth-child(3)"))
  expect tab.texts(css(".whereabouts")) == ["Room 201", "Room 201"]
  expect are_strands(tab, ".must.parted", ["Aminah and Dewi must share a room"])
  tab.click("Done")
  expect tab.texts(css(".problem h3"))[..2]
    == ["Aminah and Dewi must share a room", "Room 201 breaks a rooming rule"]
}

test "taking two friends out of the room that they share is said to break their wish" {
  tab = open_tab("/")
  tab.press_in("Zaki", "enter")
  tab.press_in("Bambang", "space")
  tab.click(css(".choice b", text: "Room 207"))
  tab.focus("Take out of their room")
  expect caption(tab) == "Unplaced: breaks 1 wish"
  expect are_strands(tab, ".threatened", ["Zaki and Bambang would like to share a room"])
}

test "with no pointer to hover, each move in the panel still says what it would break" {
  var trip = example.trip()
  space = each(Space.room, Space.bus)
  expect trip.move(venue_of(space), group_of(trip, ["Sri", "Ayu"]), PlaceId(0))
  tab = open_trip(trip)
  tab.click("{space.title} tool: Circle")
  tab.press_in("Ayu", "enter")
  expect tab.texts(css(".leaving .verdict")) == ["breaks 1 firm tie"]
  expect tab.count(css(".verdict")) == trip.plan(venue_of(space)).places.size + 1
}

test "a group that no room can hold is offered none" {
  tab = open_tab("/")
  tab.press_in("Nurul", "enter")
  tab.click("Take them along")
  expect tab.is_visible("No room has 5 beds free.") and tab.count(css(".choice")) == 0
}

test "carrying someone over a room tells what would break, and dropping them puts them in it" {
  tab = open_screen(example.trip(), "Rooms", is_still: true)
  begin_carrying(tab, "Sri", "Room 207")
  expect caption(tab) == "Room 207: breaks 1 firm tie and 1 wish"
  tab.pointer_up()
  expect are_strands(tab, ".must.parted", ["Sri and Ayu must share a room"])

  begin_carrying(tab, "Ayu", "Room 207")
  expect caption(tab) == "Room 207: breaks no ties"
  tab.pointer_up()
  expect tab.is_visible("Room 207 · 2/2") and tab.count(css(".must.parted")) == 0

  begin_carrying(tab, "Maya", "Room 207")
  expect caption(tab) == "Room 207: hasn't enough free beds"
  tab.pointer_up()
  expect tab.is_visible("Room 207 hasn't enough free beds, so nobody was moved.")
  expect tab.is_visible("Unplaced · 28")

  begin_carrying(tab, "Ayu", "Unplaced")
  tab.pointer_up()
  expect tab.is_visible("Room 207 · 1/2")
}

test "someone who's dropped outside every room, or let go with Escape, stays where they were" {
  tab = open_screen(example.trip(), "Rooms", is_still: true)
  begin_carrying(tab, "Sri", "Room 207")
  tab.press("escape")
  tab.pointer_up()
  begin_carrying(tab, "Sri", "Room 207")
  tab.hover(css(".caption"))
  tab.pointer_up()
  expect tab.is_visible("Unplaced · 30") and tab.is_disabled("Undo")
}

test "a loop that's interrupted by printing is forgotten" {
  tab = open_tab("/")
  begin_loop(tab, 160.0, 30.0, 390.0, 200.0)
  expect tab.count(css(".loop")) == 1
  tab.press("ctrl+p")
  tab.pointer_up()
  expect tab.is_visible("Rooming list")
  tab.click(role(:tab, "Ties"))
  expect tab.count(css(".loop")) == 0
}

test "the preview of a room goes when Undo takes the room away" {
  tab = open_screen(example.trip(), "Rooms", is_still: true)
  tab.click("Add rooms")
  tab.click("Add")
  tab.press_in("Maya", "enter")
  tab.hover(css(".choice b", text: "Room 209"))
  expect caption(tab) == "Room 209: breaks 1 wish"
  tab.press("ctrl+z")
  expect not caption(tab).contains("free beds")
}

test "a bus that parts two roommates shows their tie as broken, on the web too" {
  tab = open_screen(example.trip(), "Buses")
  tab.press_in("Sri", "enter")
  tab.click(css(".choice b", text: "Bus 2"))
  expect are_strands(tab, ".must.parted", ["Sri and Ayu must share a bus"])

  // The bus that mends the tie is offered first.
  tab.press_in("Ayu", "enter")
  expect tab.texts(css(".choice :is(b, .free, small)"))
    == ["Bus 2", "15 free", "With Sri", "breaks no ties", "Bus 1", "16 free", "breaks 1 firm tie"]
  tab.click(role(:tab, "Ties"))
  expect are_strands(tab, ".must.parted", ["Sri and Ayu must share a room"])
}

test "a bus cuts no room tie if roommates needn't ride together" {
  var trip = example.trip()
  trip.rules.roommates_ride_together = false
  trip.tie(pair_of(trip, "Sri", "Ayu"), Tie { relation: :family, room: :must, bus: :must })
  tab = open_trip(trip)
  tab.press_in("Sri", "enter")
  tab.click("Bus")
  tab.focus(css(".choice:first-child"))
  expect are_strands(tab, ".must.threatened", ["Sri and Ayu must share a bus"])
  tab.click(css(".choice:first-child"))
  expect are_strands(tab, ".must.parted", ["Sri and Ayu must share a bus"])
}
