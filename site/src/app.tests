import test_tabs { css, open_tab, role }
import ./focus { Tool }
import ./rules/samples
import ./rules/venue { HotelId }
import ./rules/web { Space }
import ./tests/helpers { carry_out, open_trip }

with test_tabs

test "every screen of an empty trip can be shown" {
  tab = open_tab("/")
  tab.click("Begin your own")
  tab.click("Start a new trip")
  tab.click("Replace")
  expect not tab.is_visible("Begin your own")
  expect tab.is_disabled("Suggest rooms and buses")
  tab.click("Rooms")
  expect tab.is_visible("There are no rooms yet")
  tab.click("Travelers")
  expect tab.is_visible("Nobody is traveling yet.")
  tab.click("Lists")
  expect tab.count(css(".roll li")) == 0
}

test "every screen fits a phone" {
  tab = open_tab("/")
  tab.resize(360, 740)
  carry_out(tab, "Suggest rooms and buses")
  for screen in Screen.all {
    tab.click(role(:tab, screen.label))
    expect not tab.overflows_horizontally(css("html"))
  }
}

test "on a phone, every pen and every hotel shows without scrolling sideways" {
  var trip = samples.two_hotels(["Ani"], [2], [2], buses: [2])
  expect trip.add_hotel(HotelId(2), "Dar Al Tawhid Intercontinental, by the King Fahd Gate, Makkah")
  expect trip.add_hotel(HotelId(3), "Jeddah")
  tab = open_trip(trip)
  tab.resize(390, 800)
  carry_out(tab, "Suggest rooms and buses")
  for (screen, spaces) in [("Ties", Space.all[..]), ("Rooms", Space.all[..1])] {
    tab.click(role(:tab, screen))
    var targets = List.filled_by(4, at => css(".hotels .segmented > :nth-child({at + 1})"))
    targets.append(["Add a hotel", "Rename hotel", "Remove hotel"])
    for space in spaces {
      targets.append(Tool.all.map(tool => "{space.title} tool: {tool.label}"))
    }

    for target in targets {
      box = tab.bounding_box(target)
      expect 0.0 <= box.x and box.x + box.width <= 390.0 and box.width > 24.0
    }

    for row in [".hotels", ".hotels .segmented", ".tools"] {
      expect not tab.overflows_horizontally(css(row))
    }
  }

  for screen in Screen.all {
    tab.click(role(:tab, screen.label))
    expect not tab.overflows_horizontally(css("html"))
  }
}

test "no run of clicks, typing and reloads makes the page panic" {
  set_time_limit(5m)
  simulate(only: [], () => open_tab("/").run_random_steps(20))
}
