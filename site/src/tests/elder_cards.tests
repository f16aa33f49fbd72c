// Who counts as looking after an elder.
import test_tabs { BrowserTab, css, in_row, open_tab }
import ./helpers { carry_out, open_trip }
import ../rules/example
import ../rules/samples { one_hotel }
import ../rules/web { Pair, Tie, Traveler }

with test_tabs

fn cards(tab: BrowserTab) -> List<Text> { tab.texts(css(".problem h3")) }

test "an elder who's tied only to a child, or to another elder, needs a younger adult" {
  age = each(3, 17, 18, 64, 65)
  var trip = one_hotel([], rooms: [2], buses: [2])
  aminah = trip.add_traveler(Traveler { name: "Aminah", sex: :woman, age: 90 })
  nisa = trip.add_traveler(Traveler { name: "Nisa", sex: :woman, age })
  trip.tie(Pair { first: aminah, second: nisa }, Tie { relation: :family, room: :must })
  tab = open_trip(trip)
  carry_out(tab, "Suggest rooms and buses")
  expect tab.texts(css(".tally p")) == ["2 of 2 have a bed", "2 of 2 have a seat"]
  expect tab.is_visible("Nothing does.") == (age is 18 | 64)
  expect cards(tab) == match age {
    3 | 17 => ["Aminah needs a younger adult near"]
    65 => ["Aminah needs a younger adult near", "Nisa needs a younger adult near"]
    else => []
  }
}

test "in the example, Sumarni's card goes while she's tied to Agus as family" {
  (tuti, sumarni) = ("Tuti is an elder traveling alone", "Sumarni needs a younger adult near")
  tab = open_tab("/")
  expect tab.texts(css(".problem.mild h3")) == [tuti, sumarni]

  tab.click("Bus tool: Must share")
  tab.press_in("Sumarni", "enter")
  tab.press_in("Agus", "enter")
  tab.click("Family")
  tab.click("Done")
  expect tab.texts(css(".problem.mild h3")) == [tuti]

  tab.click(css(".strand[aria-label='Sumarni and Agus must share a bus'] .mark"))
  tab.click("Companions")
  tab.click("Done")
  expect tab.texts(css(".problem.mild h3")) == [tuti, sumarni]
}

test "the agency's own age for elders says who can look after one" {
  var trip = example.trip()
  trip.rules.elder_age = 49  // Aminah's daughter is now an elder too, and so is her husband.
  expect cards(open_trip(trip)).filter(card => card.ends_with("needs a younger adult near"))
    == ["Aminah", "Dewi", "Sumarni"].map(name => "{name} needs a younger adult near")
}

test "a problem leads to whoever it's about" {
  tab = open_tab("/")
  (elder, lack) =
    each(("Tuti", "is an elder traveling alone"), ("Sumarni", "needs a younger adult near"))
  tab.click(in_row("{elder} {lack}", "Show on the board"))
  expect tab.texts(css(".person[aria-pressed=true]")) == [elder]
}
