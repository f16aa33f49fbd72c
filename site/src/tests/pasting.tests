// Pasting a list of travelers, and pasting it again as the manifest grows.
import test_tabs { BrowserTab, css, open_tab }
import ./helpers { open_trip, planeload, saved_trip }
import ../rules/samples { deal, hotel, one_hotel }
import ../rules/trip { Trip }
import ../rules/web { Traveler }
import ../words

with test_tabs

fn paste(tab: BrowserTab, lines: [Str]) {
  tab.click("Paste a list")
  tab.type("List", lines.join("\n"))
}

fn remarks(tab: BrowserTab) -> List<Text> { tab.texts(css("dialog p")) }

fn booked(tab: BrowserTab) -> List<Text> {
  saved_trip(tab).web.travelers.values().map(it => "{it.name}: {words.description(it)}")
}

test "a pasted list is added only when every line can be read, and as one step" {
  tab = open_tab("/")
  tab.click("Paste a list")
  tab.type("List", "Ani, F, 30\nKarto, 88\nSari, P, 61")
  expect tab.is_visible("Line 2 needs a name, a sex and an age, in that order.")
  expect tab.is_disabled("Add 2 travelers")
  tab.type("List", "Ani, F, 30\nKarto, L, 88\nSari, P, 61")
  expect tab.is_visible("2 women and 1 man")
  tab.click("Add 3 travelers")
  expect tab.count(css(".person")) == 33 and tab.is_visible("1 bed short")
  tab.click("Undo")
  expect tab.count(css(".person")) == 30
}

test "a list that's being typed outlasts Escape" {
  tab = open_tab("/")
  tab.click("Paste a list")
  tab.type("List", "Ani, F, 30\nKarto, 88")
  tab.press("escape")
  tab.click("Paste a list")
  expect tab.value("List") == "Ani, F, 30\nKarto, 88"
}

test "a list can be typed and added while the browser's storage is full" {
  tab = open_tab("/")
  tab.set_storage_full(true)
  tab.click("Paste a list")
  tab.type("List", "Ani, F, 30")
  tab.click("Add 1 traveler")
  expect tab.count(css(".person")) == 31
}

type Exit = escape | reload | cancel | add
type Exits = List<Exit> where it.size <= 4

test "however the dialog is left, a list goes only when it's added or canceled" (exits: Exits) {
  set_time_limit(5m)
  tab = open_trip(Trip("Empty"))
  var list = "", added = 0
  for at, exit in exits {
    tab.click("Paste a list")
    expect tab.value("List") == list
    list.add("P{at}, F, 30\n")
    tab.type("List", list)
    count = list.lines().size
    match exit {
      :escape => tab.press("escape")
      :reload => tab.reload()
      :cancel => tab.click("Cancel")
      :add => tab.click("Add {count.with_noun("traveler", "travelers")}")
    }

    if exit == :add { added += count }
    if exit is :add | :cancel { list = "" }
  }

  expect tab.count(css(".person")) == added
}

test "a manifest's row numbers are left out of the names, and a passport column is reported" {
  tab = open_tab("/")
  tab.click("Paste a list")
  tab.type("List", "Siti Aminah\tC1234567\tP\t70")
  expect tab.is_visible("Line 1 needs a name, a sex and an age, in that order.")
  expect tab.is_disabled("Add 0 travelers")
  expect tab.has_text(css("dialog small"), "A row number may come first.")

  tab.type("List", "1\tSiti Aminah\tP\t70\n2.;Sri Wahyuni, S.Pd.;P;66;kursi roda")
  tab.click("Add 2 travelers")
  expect saved_trip(tab).web.travelers.values()[30..].map(traveler => traveler.name)
    == ["Siti Aminah", "Sri Wahyuni, S.Pd."]
}

test "those who are already on the trip are skipped, and their namesakes aren't" {
  var trip = one_hotel([], rooms: [2], buses: [2])
  _ = trip.add_traveler(Traveler { name: "Siti Aminah", sex: :woman, age: 70 })
  _ = trip.add_traveler(Traveler { name: "Budi", sex: :man, age: 40 })
  for venue in trip.venues() { deal(edit trip, venue, [["Siti Aminah", "Budi"]]) }
  tab = open_trip(trip)
  lines = ["SITI AMINAH, P, 70, kursi roda", "Budi, L, 40", "Budi, L, 41", "Siti Aminah, P, 70"]
  paste(tab, lines)
  expect remarks(tab) == [
    "1 woman and 1 man",
    "2 are already on the trip and will be skipped",
    "Siti Aminah and Budi",
    "The list gives Siti Aminah a wheelchair, and the trip doesn't. Pasting changes nobody, so use Edit to add it.",
  ]
  tab.click("Add 2 travelers")
  expect booked(tab)
    == ["Siti Aminah: Woman, 70", "Budi: Man, 40", "Budi: Man, 41", "Siti Aminah: Woman, 70"]
  expect saved_trip(tab).plan(hotel) == trip.plan(hotel) and saved_trip(tab).buses == trip.buses

  paste(tab, lines)
  expect remarks(tab) == [
    "0 women and 0 men",
    "4 are already on the trip and will be skipped",
    "Siti Aminah, Budi, Budi and Siti Aminah",
    "The list gives Siti Aminah a wheelchair, and the trip doesn't. Pasting changes nobody, so use Edit to add it.",
  ]

  expect tab.is_disabled("Add 0 travelers")
}

// Those with the same `person` have one name, sex and age.
table Line | text: Str                 | person: Int | booked: Str {
  siti     | "Siti, P, 70"             | 1           | "Siti: Woman, 70"
  capitals | "SITI, P, 70, kursi roda" | 1           | "SITI: Woman, 70, wheelchair"
  older    | "Siti, P, 71"             | 2           | "Siti: Woman, 71"
  man      | "Siti, L, 70"             | 3           | "Siti: Man, 70"
  accented | "Éti, P, 70"              | 4           | "Éti: Woman, 70"
  small    | "éti, P, 70"              | 4           | "éti: Woman, 70"
}

test "over any lists, each traveler accounts for the first line that matches, and no other" (
  lists: [[Line; 4]; 2],
) {
  set_time_limit(5m)
  tab = open_trip(Trip("Empty"))
  var expected = List<Line>()
  for list in lists {
    var newcomers: List<Line> = list[..]
    for traveler in expected {
      if newcomers.find_where(it => it.person == traveler.person) is some(at) {
        _ = newcomers.remove(at)
      }
    }

    paste(tab, list.map(line => line.text))
    add = "Add {newcomers.size.with_noun("traveler", "travelers")}"
    expect tab.is_visible(add) and tab.is_disabled(add) == newcomers.is_empty()
    if not newcomers.is_empty() { tab.click(add) }
    expected.extend(newcomers)
    expect booked(tab) == expected.map(line => "{line.booked}")
  }
}

test "a namesake can be added by hand" {
  tab = open_trip(Trip("Empty"))
  paste(tab, ["Siti, P, 70"])
  tab.click("Add 1 traveler")
  paste(tab, ["Siti, P, 70"])
  expect remarks(tab)[1..] == ["1 is already on the trip and will be skipped", "Siti"]
  tab.click("Cancel")

  tab.click("Add a traveler")
  tab.type("Name", "Siti")
  tab.type("Age", "70")
  tab.click("Woman")
  tab.click("Add")
  expect booked(tab) == ["Siti: Woman, 70", "Siti: Woman, 70"]
}

test "two tabs that paste one list at once add everyone once" {
  tab = open_trip(Trip("Empty"))
  other = open_tab("/")
  paste(tab, ["Siti, P, 70", "Budi, L, 40"])
  paste(other, ["Siti, P, 70"])
  other.click("Add 1 traveler")
  tab.click("Add 1 traveler")
  expect booked(tab) == ["Siti: Woman, 70", "Budi: Man, 40"]
}

test "a planeload's manifest is pasted again with one more line, and all the others are named" {
  set_time_limit(120s)
  travelers = planeload().web.travelers.values()
  tab = open_trip(planeload())
  tab.click("Paste a list")
  lines = travelers.map(it => "{it.name}\t{words.sex(it.sex)}\t{it.age}") + ["Late\tP\t40"]
  tab.paste("List", lines.join("\n"))
  expect remarks(tab) == [
    "1 woman and 0 men",
    "448 are already on the trip and will be skipped",
    travelers[..447].map(it => "{it.name}").join(", ") + " and Pilgrim 447",
  ]

  tab.click("Add 1 traveler")
  expect booked(tab)[448..] == ["Late: Woman, 40"]
}

test "a list that's renumbered, respaced or has other apostrophes adds only who is new" {
  tab = open_trip(Trip("Empty"))
  paste(tab, ["1. Siti Aminah, P, 71", "2) Ahmad  Fauzi, L, 43", "3.Ma'rufah, P, 60"])
  tab.click("Add 3 travelers")
  three: List<Text> = ["Siti Aminah: Woman, 71", "Ahmad  Fauzi: Man, 43", "Ma'rufah: Woman, 60"]
  expect booked(tab) == three

  paste(tab, [
    "1. Dewi, P, 40",
    "2. Ma’rufah, P, 60",
    "3. Siti\u{a0}Aminah, P, 71",
    "4. Ahmad Fauzi, L, 43",
  ])
  expect remarks(tab)[1] == "3 are already on the trip and will be skipped"
  tab.click("Add 1 traveler")
  expect booked(tab) == three + ["Dewi: Woman, 40"]
}

test "a number that was saved in a name stays there, and doesn't hide her" {
  var trip = Trip("Numbered")
  _ = trip.add_traveler(Traveler { name: "1. Siti Aminah", sex: :woman, age: 71 })
  tab = open_trip(trip)
  paste(tab, ["5. Siti Aminah, P, 71"])
  expect remarks(tab)[1..] == ["1 is already on the trip and will be skipped", "1. Siti Aminah"]
  expect tab.is_disabled("Add 0 travelers") and saved_trip(tab) == trip
}

test "a line loses just one row number, but a match ignores the next too" {
  tab = open_trip(Trip("Empty"))
  paste(tab, ["2. 3. Siti, P, 70"])
  tab.click("Add 1 traveler")
  expect booked(tab) == ["3. Siti: Woman, 70"]
  paste(tab, ["Siti, P, 70"])
  expect remarks(tab)[1..] == ["1 is already on the trip and will be skipped", "3. Siti"]
  expect tab.is_disabled("Add 0 travelers")
}

test "a skipped line that has gained a wheelchair is warned of, and changes nobody" {
  var trip = Trip("Two")
  _ = trip.add_traveler(Traveler { name: "Siti Aminah", sex: :woman, age: 71 })
  _ = trip.add_traveler(Traveler { name: "Sri", sex: :woman, age: 80, uses_wheelchair: true })
  tab = open_trip(trip)
  lines = ["Siti Aminah, P, 71, kursi roda", "Sri, P, 80", "Dewi, P, 40"]
  has_dewi = each(true, false)
  paste(tab, lines[..if has_dewi { 3 } else { 2 }])
  expect remarks(tab)[1..] == [
    "2 are already on the trip and will be skipped",
    "Siti Aminah and Sri",
    "The list gives Siti Aminah a wheelchair, and the trip doesn't. Pasting changes nobody, so use Edit to add it.",
  ]

  if not has_dewi {
    expect tab.is_disabled("Add 0 travelers")
    return
  }

  tab.click("Add 1 traveler")
  expect booked(tab) == ["Siti Aminah: Woman, 71", "Sri: Woman, 80, wheelchair", "Dewi: Woman, 40"]
}

test "even among namesakes, it warns just if the skipped lines have more wheelchairs than the trip" {
  set_time_limit(5m)
  patterns: List<List<Bool>> = [[false], [true], [false, false], [false, true], [true, false]]
  (on_trip, on_list) = (each(patterns), each(patterns + [[true, true]]))
  var trip = Trip("Namesakes")
  for uses_wheelchair in on_trip {
    _ = trip.add_traveler(Traveler { name: "Siti", sex: :woman, age: 70, uses_wheelchair })
  }

  tab = open_trip(trip)
  paste(tab, on_list.map(has => if has { "SITI, P, 70, wheelchair" } else { "SITI, P, 70" }))
  missing = on_list[..min(on_list.size, on_trip.size)].count(has => has) - on_trip.count(has => has)
  warning = remarks(tab)[3..].join("")
  expect if missing <= 0 {
    warning == ""
  } else {
    warning.starts_with(
      "The list gives {if missing == 1 { "Siti" } else { "Siti and Siti" }} a wheel"
    )
  }
}
