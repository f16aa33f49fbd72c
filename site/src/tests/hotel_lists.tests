// The sheets, the table and the download of a trip that has several hotels.
import test_tabs { BrowserTab, css, open_tab, role, wait }
import ./helpers { carry_out, choose_hotel, open_screen, open_trip }
import ../rules/example { pair_of }
import ../rules/plan { Place }
import ../rules/samples { deal, group_of, madinah, makkah, two_hotels }
import ../rules/trip { Trip }
import ../rules/venue { HotelId }
import ../rules/web { Tie, Traveler }

with test_tabs

// Each hotel has a Room 101, but only Makkah's is step-free.
fn aminah_and_dewi() -> Trip {
  var trip = two_hotels([], [], [2], buses: [2])
  _ = trip.add_traveler(Traveler { name: "Aminah", sex: :woman, age: 80, uses_wheelchair: true })
  _ = trip.add_traveler(Traveler { name: "Dewi", sex: :woman, age: 50 })
  trip.tie(pair_of(trip, "Aminah", "Dewi"), Tie { relation: :family, room: :must })
  _ = trip.add_place(makkah, Place { name: "Room 101", capacity: 2, is_step_free: true })
  trip
}

fn on_sheet(tab: BrowserTab, hotel: Str, selector: Str) -> List<Text> {
  tab.texts(css("[aria-label='{hotel}: Rooming list'] {selector}"))
}

test "a pair who have a room in just one hotel are listed so, until the other's is step-free" {
  tab = open_trip(aminah_and_dewi())
  carry_out(tab, "Suggest rooms and buses")
  expect tab.texts(css(".problem h3")) == ["The rules allow no room in Madinah for Aminah and Dewi"]

  tab.click(role(:tab, "Lists"))
  expect tab.texts(css(".paper h2"))
    == ["Makkah: Rooming list", "Madinah: Rooming list", "Bus lists", "Wishes left unmet"]
  expect on_sheet(tab, "Makkah", "[aria-label='Room 101'] :is(b, .remark)")
    == ["Aminah", "Bus 1", "Dewi", "Bus 1"]
  expect on_sheet(tab, "Makkah", ".unplaced") == [] and on_sheet(tab, "Madinah", ".rolls li") == []
  reason = "Aminah needs a step-free room, and none is large enough."
  expect on_sheet(tab, "Madinah", ".unplaced :is(b, .remark)") == ["Aminah", reason, "Dewi", reason]
  expect tab.texts(css("[aria-label='Bus 1'] li:first-child .remark span"))
    == ["Makkah: Room 101", "Madinah: No bed"]

  tab.click(role(:tab, "Travelers"))
  expect tab.texts(css("tbody tr:first-child :is(td, th)"))[4..] == ["Room 101", "No bed", "Bus 1"]
  tab.click("Download all as CSV")
  expect tab.downloads()[0].text().replace("\u{feff}", "").lines() == [
    "Name,Sex,Age,Care,Room in Makkah,Room in Madinah,Bus",
    `Aminah,Woman,80,"Elder, Wheelchair",Room 101,No bed,Bus 1`,
    "Dewi,Woman,50,,Room 101,No bed,Bus 1",
  ]

  tab.click(role(:tab, "Rooms"))
  choose_hotel(tab, "Madinah")
  tab.press_in("Room 101 · 0/2", "enter")
  tab.click("Edit")
  tab.click("Step-free")
  tab.click("Save")
  tab.click(role(:tab, "Ties"))
  carry_out(tab, "Place the rest")
  expect tab.is_visible("Nothing does.")

  tab.press_in("Dewi", "enter")
  tab.click("Remove")
  tab.click(role(:tab, "Lists"))
  for hotel in ["Makkah", "Madinah"] {
    expect on_sheet(tab, hotel, ".roll header small") == ["1 of 2 beds, step-free"]
  }
}

// In Makkah, a firm tie is broken. In Madinah, so is a rule, and a wish is unmet.
fn dealt_by_hand() -> Trip {
  var trip = two_hotels(["Ani", "Dewi", "Sari"], [2, 2], [2, 2])
  _ = trip.add_traveler(Traveler { name: "Budi", sex: :man, age: 40 })
  trip.tie(pair_of(trip, "Ani", "Dewi"), Tie { room: :must })
  trip.tie(pair_of(trip, "Ani", "Sari"), Tie { room: :wish })
  deal(edit trip, makkah, [["Ani", "Sari"], ["Dewi"]])
  deal(edit trip, madinah, [["Sari", "Budi"], ["Ani", "Dewi"]])
  trip
}

test "each hotel has its own cautions, unplaced and unmet wishes" {
  tab = open_screen(dealt_by_hand(), "Lists")
  expect on_sheet(tab, "Makkah", ".caution")
    == ["Ani and Dewi must share a room. Ani is in Room 101, and Dewi is in Room 102."]
  expect on_sheet(tab, "Madinah", ".caution") == ["Room 101: Sari and Budi have no family tie."]
  expect on_sheet(tab, "Makkah", ".unplaced b") == ["Budi"]
  expect on_sheet(tab, "Madinah", ".note") == ["Everyone has a bed."]
  expect tab.texts(css("[aria-label='Wishes left unmet'] :is(h3, b, .remark)")) == [
    "Would like to share a room in Makkah",
    "Would like to share a room in Madinah",
    "Ani and Sari",
    "Firm ties make them 3, too many for any room.",
    "Would like to share a bus",
  ]
}

test "the table sorts and searches by each hotel's rooms, and follows the hotels as they change" {
  tab = open_screen(dealt_by_hand(), "Travelers")
  tab.click(css("th button", text: "Room in Madinah"))
  expect tab.texts(css("tbody .link")) == ["Sari", "Budi", "Ani", "Dewi"]
  tab.type("Search", "no bed")
  wait(1s)
  expect tab.texts(css("tbody .link")) == ["Budi"]

  other = open_tab("/")
  other.click("Remove hotel")
  expect tab.texts(css("thead th")) == ["Name", "Sex", "Age", "Care", "Room", "Bus"]
  expect tab.texts(css("tbody tr:first-child :is(td, th)"))[4..] == ["Room 102", "No seat"]
  other.click("Undo")
  expect tab.texts(css("thead th"))[4..] == ["Room in Makkah", "Room in Madinah", "Bus"]
}

test "the table can be shown for two hotels while nobody is traveling" {
  tab = open_screen(two_hotels([], [], []), "Travelers")
  expect tab.is_visible("Nobody is traveling yet.")
}

test "each of a dozen hotels has its column, which is searched and downloaded" {
  var trip = two_hotels(["Ani", "Dewi"], [], [])
  for number in 3..=12 {
    expect trip.add_hotel(HotelId(number), "Hotel {number}")
    venue = trip.venues()[number - 1]
    room = trip.add_place(venue, Place { name: "Suite {number}", capacity: 1 })
    expect trip.move(venue, group_of(trip, ["Dewi"]), room)
  }

  tab = open_screen(trip, "Travelers")
  tab.type("Search", "suite 12")
  wait(1s)
  row: List<Text> = ["Dewi", "Woman", "40", "", "No bed", "No bed"]
    + List.filled_by(10, at => "Suite {at + 3}")
    + ["No seat"]
  expect tab.texts(css("tbody :is(td, th)")) == row
  tab.click("Download all as CSV")
  expect tab.downloads()[0].text().lines()[2] == row.join(",")
}
