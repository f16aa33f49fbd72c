import json
import test_tabs { css, open_tab, wait }
import ./helpers { are_strands, begin_carrying, begin_loop, caption, person, saved_trip }
import ./rules/example { id_of, pair_of }
import ./rules/rooming { Rules }
import ./rules/web { Spot, Tie, Traveler }

with test_tabs

test "a first visit draws the example's travelers, ties and units" {
  tab = open_tab("/")
  expect tab.count(css(".person")) == 30
  expect tab.count(css(".strand.room.must")) == 12 and tab.count(css(".strand.bus.must")) == 5
  expect tab.count(css(".strand.room.wish")) == 8 and tab.count(css(".strand.bus.wish")) == 5
  expect tab.count(css(".halo.room")) == 9 and tab.count(css(".halo.bus")) == 8

  // The band runs through Fatimah, Nurul, Khadijah, Ratna and Putri.
  expect tab.attribute(css(".halo.oversized"), "d")
    == "M410.0 470.0 L520.0 400.0 M520.0 400.0 L640.0 450.0 M640.0 450.0 L750.0 380.0 M750.0 380.0 L690.0 280.0"
}

test "an oversized unit is shown with its chain, and what loosening each tie would leave" {
  tab = open_tab("/")
  expect tab.texts(css(".problem h3"))
    == ["A unit of 5 is too large for any room", "Tuti is an elder traveling alone"]
  expect tab.texts(css(".chain b"))
    == ["Fatimah – Nurul", "Nurul – Khadijah", "Khadijah – Ratna", "Ratna – Putri"]
  expect tab.texts(css(".chain .parts")) == ["1 + 4", "2 + 3", "3 + 2", "4 + 1"]
}

test "loosening a tie is saved, and can be undone and redone" {
  tab = open_tab("/")
  expect tab.is_disabled("Undo")
  tab.click("Loosen Nurul – Khadijah")
  expect tab.count(css(".halo.oversized")) == 0 and tab.count(css(".strand.room.wish")) == 9
  tab.press("ctrl+z")
  expect tab.count(css(".halo.oversized")) == 1
  tab.click("Redo")
  tab.reload()
  expect tab.texts(css(".problem h3")) == ["Tuti is an elder traveling alone"]
}

test "a change in another tab shows here, and Undo can't erase it" {
  tab = open_tab("/")
  other = open_tab("/")
  tab.click("Loosen Nurul – Khadijah")
  tab.click("Undo")
  expect not tab.is_disabled("Redo")
  other.click("Loosen Ratna – Putri")
  expect tab.count(css(".halo.oversized")) == 0
  expect tab.is_disabled("Undo") and tab.is_disabled("Redo")
}

test "a suggestion places all but the oversized unit, and the rest once that's loosened" {
  tab = open_tab("/")
  expect tab.texts(css(".tally p")) == ["0 of 30 have a bed", "0 of 30 have a seat"]
  expect tab.texts(css(".tally small")) == ["0 of 8 wishes met", "0 of 5 wishes met"]
  tab.click("Suggest rooms and buses")
  expect tab.texts(css(".tally p")) == ["25 of 30 have a bed", "30 of 30 have a seat"]
  expect tab.texts(css(".tray .title")) == ["Unplaced · 5"]
  expect tab.count(css(".vacancy")) == 7

  tab.click("Loosen Nurul – Khadijah")
  before = saved_trip(tab).rooms.seats
  tab.click("Place the rest")
  expect before.all((id, room) => saved_trip(tab).rooms.place_of(id) == room)
  tab.click("Suggest rooms")
  expect tab.texts(css(".tray .title")) == ["Unplaced · 0"]
  expect tab.count(css(".strand.must.parted")) == 0
  expect tab.is_disabled("Place the rest")
}

test "on the buses' screen, the buttons leave the rooms alone" {
  tab = open_tab("/")
  tab.click("Suggest rooms and buses")
  rooms = saved_trip(tab).rooms
  tab.click("Buses")
  tab.click("Unplace everyone")
  expect tab.texts(css(".zone .title")) == ["Bus 1 · 0/16", "Bus 2 · 0/16", "Unplaced · 30"]
  tab.click("Suggest buses")
  expect saved_trip(tab).rooms == rooms and saved_trip(tab).buses.seats.size == 30
}

test "a loop shows the ties that it cuts while it's drawn, and selects when it's let go" {
  tab = open_tab("/")
  begin_loop(tab, 160.0, 30.0, 390.0, 200.0)  // Round Dewi and Budi.
  expect caption(tab) == "2 circled. A room of their own breaks 2 firm ties and 1 wish."
  expect are_strands(tab, ".threatened", [
    "Aminah and Dewi must share a room",
    "Budi and Fajar must share a room",
    "Dewi and Lestari would like to share a room",
  ])

  tab.pointer_up()
  expect tab.is_visible("2 circled")
  tab.click("Bus")
  expect caption(tab) == "2 circled. A bus of their own breaks 2 firm ties."
  tab.click("Take them along")
  expect caption(tab) == "4 circled. A bus of their own breaks 1 wish."
}

test "Escape gives up a loop" {
  tab = open_tab("/")
  begin_loop(tab, 160.0, 30.0, 390.0, 200.0)
  tab.press("escape")
  tab.pointer_up()
  expect tab.count(css(".loop")) == 0 and tab.count(css(".person[aria-pressed=true]")) == 0
}

test "each room says what it would break, and choosing it does just that" {
  tab = open_tab("/")
  tab.press_in("Aminah", "enter")
  tab.press_in("Lestari", "space")
  expect tab.texts(css(".choice .verdict"))[1..3] == [
    "breaks 1 firm tie and 1 wish",
    "breaks 1 firm tie and 1 wish; Aminah needs a step-free room",
  ]

  tab.hover(css(".choice:nth-child(3)"))
  expect caption(tab) == "Room 201: breaks 1 firm tie and 1 wish; Aminah needs a step-free room"
  tab.click(css(".choice:nth-child(3)"))
  expect tab.texts(css(".whereabouts")) == ["Room 201", "Room 201"]
  expect are_strands(tab, ".must.parted", ["Aminah and Dewi must share a room"])
  tab.click("Done")
  expect tab.texts(css(".problem h3"))[..2]
    == ["Aminah and Dewi must share a room", "Room 201 breaks a rooming rule"]
}

test "a group that no room can hold is offered none" {
  tab = open_tab("/")
  tab.press_in("Nurul", "enter")
  tab.click("Take them along")
  expect tab.is_visible("No room has 5 beds free.") and tab.count(css(".choice")) == 0
}

// Opens the rooms' screen with the figures standing still, so that they can be picked up at once.
fn open_rooms() -> test_tabs.BrowserTab {
  tab = open_tab("/")
  tab.set_reduced_motion(true)
  tab.click("Rooms")
  tab
}

test "carrying someone over a room tells what would break, and dropping them puts them in it" {
  tab = open_rooms()
  begin_carrying(tab, "Sri", "Room 207")
  expect caption(tab) == "Room 207: breaks 1 firm tie and 1 wish"
  tab.pointer_up()
  expect are_strands(tab, ".must.parted", ["Sri and Ayu must share a room"])

  begin_carrying(tab, "Ayu", "Room 207")
  expect caption(tab) == "Room 207: breaks no ties"
  tab.pointer_up()
  expect tab.is_visible("Room 207 · 2/2") and tab.count(css(".must.parted")) == 0

  begin_carrying(tab, "Maya", "Room 207")
  expect caption(tab) == "Room 207: hasn't enough free beds"
  tab.pointer_up()
  expect tab.is_visible("Room 207 hasn't enough free beds, so nobody was moved.")
  expect tab.is_visible("Unplaced · 28")

  begin_carrying(tab, "Ayu", "Unplaced")
  tab.pointer_up()
  expect tab.is_visible("Room 207 · 1/2")
}

test "someone who's dropped outside every room, or let go with Escape, stays where they were" {
  tab = open_rooms()
  begin_carrying(tab, "Sri", "Room 207")
  tab.press("escape")
  tab.pointer_up()
  begin_carrying(tab, "Sri", "Room 207")
  tab.hover(css(".caption"))
  tab.pointer_up()
  expect tab.is_visible("Unplaced · 30") and tab.is_disabled("Undo")
}

test "circled travelers are dragged across the web together, as one step" {
  tab = open_tab("/")
  begin_loop(tab, 160.0, 30.0, 390.0, 200.0)
  tab.pointer_up()
  tab.point_at(css("#board"), 210.0, 140.0)
  tab.pointer_down()
  tab.point_at(css("#board"), 250.0, 200.0)
  tab.pointer_up()
  trip = saved_trip(tab)
  expect ["Dewi", "Budi", "Fajar"].map(name => trip.web.travelers[id_of(trip, name)].spot)
    == [Spot { x: 250, y: 200 }, Spot { x: 380, y: 140 }, Spot { x: 460, y: 130 }]
  tab.click("Undo")
  expect saved_trip(tab) == example.trip()
}

test "a pen ties two travelers by a drag, which merges their units" {
  tab = open_tab("/")
  tab.click("Room tool: Must share")
  tab.drag(person("Lestari"), person("Dewi"))
  trip = saved_trip(tab)
  expect trip.web.ties.size == 30
    and trip.web.ties[pair_of(trip, "Dewi", "Lestari")] == Tie { room: :must }

  // The bus units round Dewi and round Darmawan are now one.
  expect tab.count(css(".halo.bus")) == 7
}

test "a pen ties two travelers by two presses, and the tie can then be changed and removed" {
  tab = open_tab("/")
  tab.click("Bus tool: Must share")
  tab.press_in("Tuti", "enter")
  expect caption(tab) == "Now click whoever must share a bus with Tuti."
  tab.press_in("Maya", "enter")
  tab.click("Helper")
  tab.click("Room: Would like")
  trip = saved_trip(tab)
  expect trip.web.ties[pair_of(trip, "Tuti", "Maya")]
    == Tie { relation: :helper, room: :wish, bus: :must }
  expect are_strands(tab, ".selected", [
    "Tuti and Maya would like to share a room",
    "Tuti and Maya must share a bus",
  ])

  tab.click("Done")
  expect tab.texts(css(".problem h3")) == ["A unit of 5 is too large for any room"]
  tab.click(css(".strand[aria-label='Nurul and Khadijah must share a room'] .mark"))
  tab.click("Remove this tie")
  expect tab.is_visible("Nothing does.")
}

test "a pen ties nobody to themselves or to thin air" {
  tab = open_tab("/")
  tab.click("Room tool: Would like")
  tab.click(person("Tuti"))
  tab.click(person("Tuti"))
  tab.drag(person("Tuti"), css(".caption"))
  expect tab.is_disabled("Undo") and tab.count(css(".wire")) == 0
}

test "a traveler is added only once the form is whole, and can then be edited" {
  tab = open_tab("/")
  tab.click("Add a traveler")
  tab.type("Name", "   ")
  tab.type("Age", "121")
  tab.click("Add")
  expect tab.count(css(".field-error")) == 3 and tab.count(css(".person")) == 30

  tab.type("Name", " Mbah Karto ")
  tab.type("Age", "88")
  tab.click("Man")
  tab.click("Add")
  expect tab.texts(css(".profile p")) == ["Man, 88"]
  spot = saved_trip(tab).web.travelers[id_of(saved_trip(tab), "Mbah Karto")].spot

  tab.click("Edit")
  tab.click("Uses a wheelchair")
  tab.click("Save")
  expect saved_trip(tab).web.travelers.values().last()
    == Traveler { name: "Mbah Karto", sex: :man, age: 88, uses_wheelchair: true, spot }
}

test "a double click draws a traveler just there" {
  tab = open_tab("/")
  tab.point_at(css("#board"), 560.0, 260.0)
  tab.double_click(css("#board"))
  tab.type("Name", "Ani")
  tab.type("Age", "30")
  tab.click("Woman")
  tab.click("Add")
  spot = saved_trip(tab).web.travelers[id_of(saved_trip(tab), "Ani")].spot
  expect (spot.x - 560).abs() <= 2 and (spot.y - 260).abs() <= 2
}

test "removing a traveler frees their places and ties, and Undo brings it all back" {
  tab = open_tab("/")
  tab.click("Suggest rooms and buses")
  before = saved_trip(tab)
  tab.press_in("Dewi", "enter")
  expect tab.texts(css(".entry b")) == ["Aminah", "Budi", "Lestari"]
  expect tab.texts(css(".entry small")) == [
    "Family, must share a room",
    "Family, must share a bus",
    "Companions, would like to share a room",
  ]
  tab.click("Remove")
  expect tab.texts(css(".tally p")) == ["24 of 29 have a bed", "29 of 29 have a seat"]
  expect tab.is_visible("Aminah is an elder traveling alone")
  tab.click("Undo")
  expect saved_trip(tab) == before
}

test "a pasted list is added only when every line can be read, and as one step" {
  tab = open_tab("/")
  tab.click("Paste a list")
  tab.type("List", "Ani, F, 30\nKarto, 88\nSari, P, 61")
  expect tab.is_visible("Line 2 needs a name, a sex and an age, in that order.")
  expect tab.is_disabled("Add 2 travelers")
  tab.type("List", "Ani, F, 30\nKarto, L, 88\nSari, P, 61")
  expect tab.is_visible("2 women and 1 man")
  tab.click("Add 3 travelers")
  expect tab.count(css(".person")) == 33 and tab.is_visible("1 bed short")
  tab.click("Undo")
  expect tab.count(css(".person")) == 30
}

test "rooms are added in a batch, and a larger one cures the oversized unit" {
  tab = open_tab("/")
  tab.click("Rooms")
  tab.click("Add rooms")
  expect tab.value("Name") == "Room 209"
  tab.type("How many", "2")
  tab.type("Beds", "5")
  tab.click("Add")
  expect tab.texts(css(".zone .title"))[10..]
    == ["Room 209 · 0/5", "Room 210 · 0/5", "Unplaced · 30"]
  expect tab.texts(css(".problem h3")) == ["Tuti is an elder traveling alone"]
}

test "a bus can't be made too small or take another's name, and removing it unplaces its riders" {
  tab = open_tab("/")
  tab.click("Buses")
  tab.press_in("Dewi", "enter")
  tab.click("Take them along")
  tab.click(css(".choice:first-child"))
  tab.press_in("Bus 1 · 4/16", "enter")
  expect tab.texts(css(".entry b")) == ["Aminah", "Dewi", "Budi", "Fajar"]

  tab.click("Edit")
  tab.type("Seats", "3")
  tab.click("Save")
  expect tab.is_visible("It has 4 seats in use. Move someone out first.")
  tab.type("Seats", "4")
  tab.type("Name", "bus 2")
  tab.click("Save")
  expect tab.is_visible("Another bus has that name.")
  tab.type("Name", "Van")
  tab.click("Save")
  expect tab.is_visible("Van · 4/4")

  tab.click("Remove")
  expect tab.texts(css(".zone .title")) == ["Bus 2 · 0/16", "Unplaced · 30"]
  expect tab.is_visible("14 seats short")
}

test "a stricter rule is held against the plan, and the next suggestion keeps it" {
  tab = open_tab("/")
  tab.click("Loosen Nurul – Khadijah")
  tab.click("Suggest rooms and buses")
  tab.click("Rules")
  tab.click("Never")
  tab.click("Save")
  expect tab.count(css(".zone.breached")) == 2
  expect tab.is_visible("The rules allow no room for Slamet and Sumarni")

  tab.click("Place the rest")
  expect tab.count(css(".zone.breached")) == 0
  trip = saved_trip(tab)
  expect ["Slamet", "Sumarni", "Yusuf", "Intan"].all(
    name => trip.rooms.place_of(id_of(trip, name)) is none
  )
}

test "each rule is saved as it was set, and Cancel saves none" {
  tab = open_tab("/")
  tab.click("Rules")
  tab.click("Always")
  tab.click("Cancel")
  expect tab.is_disabled("Undo")

  tab.click("Rules")
  tab.type("Elders are aged from", "75")
  tab.type("Most elders in a room", "")
  tab.click("Those who must share a room must share a bus too")
  tab.click("Save")
  expect saved_trip(tab).rules
    == Rules { elder_age: 75, most_elders: none, roommates_ride_together: false }
  expect tab.count(css(".figure.elder")) == 3
}

fn put(tab: test_tabs.BrowserTab, names: [Str], space: Str, place: Str) {
  tab.press_in(names[0], "enter")
  for name in names[1..] { tab.press_in(name, "space") }
  tab.click(space)
  tab.click(css(".choice b", text: place))
  tab.click("Done")
}

test "the lists show a plan that was made by hand, with what it breaks and leaves unmet" {
  tab = open_tab("/")
  put(tab, ["Aminah", "Lestari"], "Room", "Room 201")
  put(tab, ["Zaki", "Bambang"], "Room", "Room 207")
  put(tab, ["Zaki"], "Bus", "Bus 2")
  expect tab.texts(css(".entry small"))[1] == "Dewi has no bed, and Lestari is in Room 201."
  tab.click("Lists")

  expect tab.texts(css("[aria-label='Room 207'] :is(b, small)"))
    == ["2 of 2 beds", "Zaki", "Man, 45", "Bus 2", "Bambang", "Man, 58", "No seat"]
  expect tab.texts(css("[aria-label='Bus 2'] :is(b, .remark)")) == ["Zaki", "Room 207"]
  expect tab.count(css("[aria-label='Without a bed'] li")) == 26
  expect tab.count(css("[aria-label='Without a seat'] li")) == 29
  expect tab.count(css(".remark", text: "Firm ties make them 5, too many for any room.")) == 5
  expect tab.texts(css(".caution")) == [
    "Aminah and Dewi must share a room. Aminah is in Room 201, and Dewi has no bed.",
    "Room 201: Aminah needs a step-free room.",
  ]

  expect tab.texts(css("[aria-label='Unmet room wishes'] b")) == [
    "Fajar and Rizki", "Dewi and Lestari", "Sri and Endang", "Endang and Tuti", "Yanti and Tuti",
    "Hendra and Ilham", "Wulan and Maya",
  ]
  expect tab.count(css("[aria-label='Unmet bus wishes'] li")) == 5
}

test "after a suggestion, each list names everyone once, and paper shows only the lists" {
  tab = open_tab("/")
  tab.click("Suggest rooms and buses")
  tab.click("Lists")
  tab.set_printing(true)
  everyone = example.trip().web.travelers.values().map(traveler => traveler.name).sorted()
  expect tab.texts(css("[aria-label='Rooming list'] li b")).sorted() == everyone
  expect tab.texts(css("[aria-label='Bus lists'] li b")).sorted() == everyone
  expect not tab.is_visible("Print") and not tab.is_visible("Rules")
  tab.set_printing(false)
  expect tab.is_visible("Print") and tab.is_visible("Rules")
}

test "the table finds a traveler's room and bus, and leads back to them on the web" {
  tab = open_tab("/")
  put(tab, ["Aminah"], "Room", "Room 102")
  tab.click("Travelers")
  tab.type("Search", "amin")
  wait(1s)
  expect tab.texts(css("tbody :is(td, th)"))
    == ["Aminah", "Woman", "78", "Elder, Wheelchair", "Room 102", "No seat"]

  tab.click("Download all as CSV")
  lines = tab.downloads()[0].text().lines()
  expect lines.size == 31 and lines[1] == `Aminah,Woman,78,"Elder, Wheelchair",Room 102,No seat`

  tab.click("Aminah")
  expect tab.texts(css(".profile p")) == ["Woman, 78, wheelchair"]
}

fn begin_editing(tab: test_tabs.BrowserTab, name: Str) {
  tab.press_in(name, "enter")
  tab.click("Edit")
}

test "two tabs that edit one traveler at once each keep their change" {
  tab = open_tab("/")
  other = open_tab("/")
  begin_editing(tab, "Tuti")
  begin_editing(other, "Tuti")
  tab.type("Name", "Bu Tuti")
  other.type("Age", "70")
  other.click("Uses a wheelchair")
  other.click("Save")
  tab.click("Save")
  expect other.texts(css(".side-panel :is(h2, .profile p)")) == ["Bu Tuti", "Woman, 70, wheelchair"]
}

test "a dialog about someone who's removed in another tab closes for good" {
  tab = open_tab("/")
  other = open_tab("/")
  begin_editing(tab, "Maya")
  expect tab.count(css("dialog")) == 1
  other.press_in("Maya", "enter")
  other.click("Remove")
  other.click("Undo")
  expect tab.count(css("dialog")) == 0
}

test "a trip is saved to a file, and opens again after a new one was started" {
  tab = open_tab("/")
  tab.click("Suggest rooms and buses")
  tab.click("Rules")
  tab.click("Always")
  tab.click("Save")
  before = saved_trip(tab)
  tab.click("Trip")
  tab.click("Save a file")
  tab.click("Start a new trip")
  tab.click("Cancel")
  expect saved_trip(tab) == before

  tab.click("Start a new trip")
  tab.click("Replace")
  expect tab.is_visible("Nobody is traveling yet") and saved_trip(tab).rules.mixing == :anyone

  tab.add_file("trip.json", "application/json", tab.downloads()[0].body)
  tab.click("Trip")
  tab.type(css("input[type=file]"), "trip.json")
  tab.click("Replace")
  expect saved_trip(tab) == before and tab.count(css(".person")) == 30
}

test "a file that isn't a trip changes nothing" {
  tab = open_tab("/")
  tab.add_file("other.json", "application/json", `{"name":"Other"}`)
  tab.click("Trip")
  tab.type(css("input[type=file]"), "other.json")
  expect tab.is_visible("That file isn't a trip that this page can read.")
  tab.type("Name", "Haji 2027")
  tab.click("Done")
  expect tab.texts(css("h1")) == ["Haji 2027"] and tab.count(css(".person")) == 30
}

test "the page says so if what was saved can't be read" {
  tab = open_tab("/")
  expect tab.count(css(".alert")) == 0
  tab.store(:local, "trip", "\{")
  expect tab.has_text(css(".alert"), "The trip that was saved here can't be read")
}

test "every screen of an empty trip can be shown" {
  tab = open_tab("/")
  tab.click("Trip")
  tab.click("Start a new trip")
  tab.click("Replace")
  expect tab.is_disabled("Suggest rooms and buses")
  tab.click("Rooms")
  expect tab.is_visible("There are no rooms yet")
  tab.click("Travelers")
  expect tab.is_visible("Nobody is traveling yet.")
  tab.click("Lists")
  expect tab.count(css(".roll li")) == 0
}

test "Tidy redraws the web, changes nothing else, and can be undone" {
  tab = open_tab("/")
  tab.click("Tidy")
  (tidy, before) = (saved_trip(tab).web, example.trip().web)
  expect tidy.ties == before.ties and tidy.travelers != before.travelers
  expect tidy.travelers.all(
    (id, it) => Traveler { ..it, spot: before.travelers[id].spot } == before.travelers[id]
  )
  tab.click("Undo")
  expect saved_trip(tab) == example.trip()
}

test "two fingers zoom, without circling or moving anyone, and a loop then still takes whom it goes round" {
  tab = open_tab("/")
  board = css("#board")
  whole = tab.bounding_box(person("Dewi")).width
  tab.finger_down(board, 210.0, 140.0)
  tab.finger_down(board, 300.0, 220.0, finger: 2)
  tab.finger_move(board, 340.0, 260.0, finger: 2)
  tab.finger_up(2)
  tab.finger_up()
  expect tab.bounding_box(person("Dewi")).width > whole * 1.3
  expect tab.is_disabled("Undo") and tab.count(css(".person[aria-pressed=true]")) == 0

  begin_loop(tab, 160.0, 50.0, 390.0, 200.0)
  tab.pointer_up()
  expect tab.texts(css(".person[aria-pressed=true]")) == ["Dewi", "Budi"]
  tab.click("Show all")
  expect (tab.bounding_box(person("Dewi")).width - whole).abs() < 0.5
}

test "a problem leads to whoever it's about" {
  tab = open_tab("/")
  tab.click("Show on the board")
  expect tab.texts(css(".person[aria-pressed=true]")) == ["Tuti"]
}

test "placing the rest says so if nobody else can be placed" {
  tab = open_tab("/")
  tab.click("Suggest rooms and buses")
  expect not tab.is_visible("No better arrangement was found.")
  tab.click("Place the rest")
  expect tab.is_visible("No better arrangement was found.")
}

test "every screen fits a phone" {
  tab = open_tab("/")
  tab.resize(360, 740)
  tab.click("Suggest rooms and buses")
  for screen in Screen.all {
    tab.click(test_tabs.role(:tab, screen.label))
    expect not tab.overflows_horizontally(css("html"))
  }
}

test "a planeload is placed, with not a bed to spare" {
  set_time_limit(120s)
  tab = open_tab("/")
  tab.store(:local, "trip", json.encode(helpers.planeload()))
  tab.click("Tidy")
  tab.click("Suggest rooms and buses")
  expect tab.texts(css(".tally p")) == ["448 of 448 have a bed", "448 of 448 have a seat"]
  expect tab.texts(css(".tally small")) == ["128 of 128 wishes met", "64 of 64 wishes met"]
}
