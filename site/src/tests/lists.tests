// The printed lists, and the table of travelers.
import test_tabs { BrowserTab, css, open_tab, wait }
import ./helpers { carry_out }
import ../rules/example

with test_tabs

fn put(tab: BrowserTab, names: [Str], space: Str, place: Str) {
  tab.press_in(names[0], "enter")
  for name in names[1..] { tab.press_in(name, "space") }
  tab.click(space)
  tab.click(css(".choice b", text: place))
  tab.click("Done")
}

test "the lists show a plan that was made by hand, with what it breaks and leaves unmet" {
  tab = open_tab("/")
  put(tab, ["Aminah", "Lestari"], "Room", "Room 201")
  put(tab, ["Zaki", "Bambang"], "Room", "Room 207")
  put(tab, ["Zaki"], "Bus", "Bus 2")
  expect tab.texts(css(".entry small"))[1] == "Dewi has no bed, and Lestari is in Room 201."
  tab.click("Lists")

  expect tab.texts(css("[aria-label='Room 207'] :is(b, small)"))
    == ["2 of 2 beds", "Zaki", "Man, 45", "Bus 2", "Bambang", "Man, 58", "No seat"]
  expect tab.texts(css("[aria-label='Bus 2'] :is(b, .remark)")) == ["Zaki", "Room 207"]
  expect tab.count(css("[aria-label='Without a bed'] li")) == 26
  expect tab.count(css("[aria-label='Without a seat'] li")) == 29
  expect tab.count(css(".remark", text: "Firm ties make them 5, too many for any room.")) == 5
  expect tab.texts(css(".caution")) == [
    "Aminah and Dewi must share a room. Aminah is in Room 201, and Dewi has no bed.",
    "Room 201: Aminah needs a step-free room.",
  ]

  expect tab.texts(css("[aria-label='Unmet room wishes'] b")) == [
    "Fajar and Rizki", "Dewi and Lestari", "Sri and Endang", "Endang and Tuti", "Yanti and Tuti",
    "Hendra and Ilham", "Wulan and Maya",
  ]
  expect tab.count(css("[aria-label='Unmet bus wishes'] li")) == 5
}

test "after a suggestion, each list names everyone once, and paper shows only the lists" {
  tab = open_tab("/")
  carry_out(tab, "Suggest rooms and buses")
  tab.click("Lists")
  tab.set_printing(true)
  everyone = example.trip().web.travelers.values().map(traveler => traveler.name).sorted()
  expect tab.texts(css("[aria-label='Rooming list'] li b")).sorted() == everyone
  expect tab.texts(css("[aria-label='Bus lists'] li b")).sorted() == everyone
  expect not tab.is_visible("Print") and not tab.is_visible("Rules")
  tab.set_printing(false)
  expect tab.is_visible("Print") and tab.is_visible("Rules")
}

test "the table finds a traveler's room and bus, and leads back to them on the web" {
  tab = open_tab("/")
  put(tab, ["Aminah"], "Room", "Room 102")
  tab.click("Travelers")
  tab.type("Search", "amin")
  wait(1s)
  expect tab.texts(css("tbody :is(td, th)"))
    == ["Aminah", "Woman", "78", "Elder, Wheelchair", "Room 102", "No seat"]

  tab.click("Download all as CSV")
  lines = tab.downloads()[0].text().lines()
  expect lines.size == 31 and lines[1] == `Aminah,Woman,78,"Elder, Wheelchair",Room 102,No seat`

  tab.click("Aminah")
  expect tab.texts(css(".profile p")) == ["Woman, 78, wheelchair"]
}
