import test_tabs { css, open_tab }
import ./helpers { are_strands, begin_loop, caption, carry_out, open_trip, person, saved_trip }
import ../rules/example { id_of, pair_of }
import ../rules/trip { Trip }
import ../rules/web { Spot, Tie, Traveler }

with test_tabs

test "circled travelers are dragged across the web together, as one step" {
  tab = open_tab("/")
  begin_loop(tab, 160.0, 30.0, 390.0, 200.0)
  tab.pointer_up()
  tab.point_at(css("#board"), 210.0, 140.0)
  tab.pointer_down()
  tab.point_at(css("#board"), 250.0, 200.0)
  tab.pointer_up()
  trip = saved_trip(tab)
  expect ["Dewi", "Budi", "Fajar"].map(name => trip.web.travelers[id_of(trip, name)].spot)
    == [Spot { x: 250, y: 200 }, Spot { x: 380, y: 140 }, Spot { x: 460, y: 130 }]
  tab.click("Undo")
  expect saved_trip(tab) == example.trip()
}

test "a pen ties two travelers by a drag, which merges their units" {
  tab = open_tab("/")
  tab.click("Room tool: Must share")
  tab.drag(person("Lestari"), person("Dewi"))
  trip = saved_trip(tab)
  expect trip.web.ties.size == 30
    and trip.web.ties[pair_of(trip, "Dewi", "Lestari")] == Tie { room: :must }

  // The bus units round Dewi and round Darmawan are now one.
  expect tab.count(css(".halo.bus")) == 7
}

test "a pen ties two travelers by two presses, and the tie can then be changed and removed" {
  tab = open_tab("/")
  tab.click("Bus tool: Must share")
  tab.press_in("Tuti", "enter")
  expect caption(tab) == "Now click whoever must share a bus with Tuti."
  tab.press_in("Maya", "enter")
  tab.click("Helper")
  tab.click("Room: Would like")
  trip = saved_trip(tab)
  expect trip.web.ties[pair_of(trip, "Tuti", "Maya")]
    == Tie { relation: :helper, room: :wish, bus: :must }
  expect are_strands(tab, ".selected", [
    "Tuti and Maya would like to share a room",
    "Tuti and Maya must share a bus",
  ])

  tab.click("Done")
  expect tab.texts(css(".problem h3"))
    == ["A unit of 5 is too large for any room", "Sumarni needs a younger adult near"]
  tab.click(css(".strand[aria-label='Nurul and Khadijah must share a room'] .mark"))
  tab.click("Remove this tie")
  expect tab.texts(css(".problem h3")) == ["Sumarni needs a younger adult near"]
  tab.press_in("Sumarni", "enter")
  tab.press_in("Agus", "enter")
  tab.click("Family")
  tab.click("Done")
  expect tab.count(css(".problem")) == 0
  carry_out(tab, "Suggest rooms and buses")
  expect tab.is_visible("Nothing does.")
}

test "a pen ties nobody to themselves or to thin air" {
  tab = open_tab("/")
  tab.click("Room tool: Would like")
  tab.click(person("Tuti"))
  tab.click(person("Tuti"))
  tab.drag(person("Tuti"), css(".caption"))
  expect tab.is_disabled("Undo") and tab.count(css(".wire")) == 0
}

test "a traveler is added only once the form is whole, and can then be edited" {
  tab = open_tab("/")
  tab.click("Add a traveler")
  tab.type("Name", "   ")
  tab.type("Age", "121")
  tab.click("Add")
  expect tab.count(css(".field-error")) == 3 and tab.count(css(".person")) == 30

  tab.type("Name", " Mbah Karto ")
  tab.type("Age", "88")
  tab.click("Man")
  tab.click("Add")
  expect tab.texts(css(".profile p")) == ["Man, 88"]
  spot = saved_trip(tab).web.travelers[id_of(saved_trip(tab), "Mbah Karto")].spot

  tab.click("Edit")
  tab.click("Uses a wheelchair")
  tab.click("Save")
  expect saved_trip(tab).web.travelers.values().last()
    == Traveler { name: "Mbah Karto", sex: :man, age: 88, uses_wheelchair: true, spot }
}

test "a double click draws a traveler just there" {
  tab = open_tab("/")
  tab.point_at(css("#board"), 560.0, 260.0)
  tab.double_click(css("#board"))
  tab.type("Name", "Ani")
  tab.type("Age", "30")
  tab.click("Woman")
  tab.click("Add")
  spot = saved_trip(tab).web.travelers[id_of(saved_trip(tab), "Ani")].spot
  expect (spot.x - 560).abs() <= 2 and (spot.y - 260).abs() <= 2
}

test "removing a traveler frees their places and ties, and Undo brings it all back" {
  tab = open_tab("/")
  carry_out(tab, "Suggest rooms and buses")
  before = saved_trip(tab)
  tab.press_in("Dewi", "enter")
  expect tab.texts(css(".entry b")) == ["Aminah", "Budi", "Lestari"]
  expect tab.texts(css(".entry small")) == [
    "Family, must share a room",
    "Family, must share a bus",
    "Companions, would like to share a room",
  ]
  tab.click("Remove")
  expect tab.texts(css(".tally p")) == ["24 of 29 have a bed", "29 of 29 have a seat"]
  expect tab.is_visible("Aminah is an elder traveling alone")
  tab.click("Undo")
  expect saved_trip(tab) == before
}

test "a pasted list is added only when every line can be read, and as one step" {
  tab = open_tab("/")
  tab.click("Paste a list")
  tab.type("List", "Ani, F, 30\nKarto, 88\nSari, P, 61")
  expect tab.is_visible("Line 2 needs a name, a sex and an age, in that order.")
  expect tab.is_disabled("Add 2 travelers")
  tab.type("List", "Ani, F, 30\nKarto, L, 88\nSari, P, 61")
  expect tab.is_visible("2 women and 1 man")
  tab.click("Add 3 travelers")
  expect tab.count(css(".person")) == 33 and tab.is_visible("1 bed short")
  tab.click("Undo")
  expect tab.count(css(".person")) == 30
}

test "a list that's being typed outlasts Escape" {
  tab = open_tab("/")
  tab.click("Paste a list")
  tab.type("List", "Ani, F, 30\nKarto, 88")
  tab.press("escape")
  tab.click("Paste a list")
  expect tab.value("List") == "Ani, F, 30\nKarto, 88"
}

test "a list can be typed and added while the browser's storage is full" {
  tab = open_tab("/")
  tab.set_storage_full(true)
  tab.click("Paste a list")
  tab.type("List", "Ani, F, 30")
  tab.click("Add 1 traveler")
  expect tab.count(css(".person")) == 31
}

type Exit = escape | reload | cancel | add
type Exits = List<Exit> where it.size <= 4

test "however the dialog is left, a list goes only when it's added or canceled" (exits: Exits) {
  set_time_limit(5m)
  tab = open_trip(Trip("Empty"))
  var list = "", added = 0
  for at, exit in exits {
    tab.click("Paste a list")
    expect tab.value("List") == list
    list.add("P{at}, F, 30\n")
    tab.type("List", list)
    count = list.lines().size
    match exit {
      :escape => tab.press("escape")
      :reload => tab.reload()
      :cancel => tab.click("Cancel")
      :add => tab.click("Add {count.with_noun("traveler", "travelers")}")
    }

    if exit == :add { added += count }
    if exit is :add | :cancel { list = "" }
  }

  expect tab.count(css(".person")) == added
}

test "a manifest's row numbers are left out of the names, and a passport column is reported" {
  tab = open_tab("/")
  tab.click("Paste a list")
  tab.type("List", "Siti Aminah\tC1234567\tP\t70")
  expect tab.is_visible("Line 1 needs a name, a sex and an age, in that order.")
  expect tab.is_disabled("Add 0 travelers")
  expect tab.has_text(css("dialog small"), "A row number may come first.")

  tab.type("List", "1\tSiti Aminah\tP\t70\n2.;Sri Wahyuni, S.Pd.;P;66;kursi roda")
  tab.click("Add 2 travelers")
  expect saved_trip(tab).web.travelers.values()[30..].map(traveler => traveler.name)
    == ["Siti Aminah", "Sri Wahyuni, S.Pd."]
}

test "Tidy redraws the web, changes nothing else, and can be undone" {
  tab = open_tab("/")
  carry_out(tab, "Tidy")
  (tidy, before) = (saved_trip(tab).web, example.trip().web)
  expect tidy.ties == before.ties and tidy.travelers != before.travelers
  expect tidy.travelers.all(
    (id, it) => Traveler { ..it, spot: before.travelers[id].spot } == before.travelers[id]
  )
  tab.click("Undo")
  expect saved_trip(tab) == example.trip()
}

test "two fingers zoom, without circling or moving anyone, and a loop then still takes whom it goes round" {
  tab = open_tab("/")
  board = css("#board")
  whole = tab.bounding_box(person("Dewi")).width
  tab.finger_down(board, 210.0, 140.0)
  tab.finger_down(board, 300.0, 220.0, finger: 2)
  tab.finger_move(board, 340.0, 260.0, finger: 2)
  tab.finger_up(2)
  tab.finger_up()
  expect tab.bounding_box(person("Dewi")).width > whole * 1.3
  expect tab.is_disabled("Undo") and tab.count(css(".person[aria-pressed=true]")) == 0

  begin_loop(tab, 160.0, 50.0, 390.0, 200.0)
  tab.pointer_up()
  expect tab.texts(css(".person[aria-pressed=true]")) == ["Dewi", "Budi"]
  tab.click("Show all")
  expect (tab.bounding_box(person("Dewi")).width - whole).abs() < 0.5
}

test "two fingers slide the board along with them" {
  tab = open_tab("/")
  board = css("#board")
  before = tab.bounding_box(person("Dewi"))
  pixels_per_unit = before.width / 61.0  // The ring round a figure is 61 across, with its stroke.
  tab.finger_down(board, 300.0, 200.0)
  tab.finger_down(board, 800.0, 200.0, finger: 2)
  tab.finger_move(board, 300.0, 220.0)
  tab.finger_up()
  tab.finger_up(2)

  // One finger went 20 down, so the middle of the two went 10.
  moved = tab.bounding_box(person("Dewi")).y - before.y
  expect (moved / pixels_per_unit - 10.0).abs() < 2.0
}
