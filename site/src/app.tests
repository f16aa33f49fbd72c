import test_tabs { css, open_tab, role }

with test_tabs

test "every screen of an empty trip can be shown" {
  tab = open_tab("/")
  tab.click("Begin your own")
  tab.click("Start a new trip")
  tab.click("Replace")
  expect not tab.is_visible("Begin your own")
  expect tab.is_disabled("Suggest rooms and buses")
  tab.click("Rooms")
  expect tab.is_visible("There are no rooms yet")
  tab.click("Travelers")
  expect tab.is_visible("Nobody is traveling yet.")
  tab.click("Lists")
  expect tab.count(css(".roll li")) == 0
}

test "every screen fits a phone" {
  tab = open_tab("/")
  tab.resize(360, 740)
  tab.click("Suggest rooms and buses")
  for screen in Screen.all {
    tab.click(role(:tab, screen.label))
    expect not tab.overflows_horizontally(css("html"))
  }
}

test "no run of clicks, typing and reloads makes the page panic" {
  set_time_limit(5m)
  simulate(only: [], () => open_tab("/").run_random_steps(20))
}
