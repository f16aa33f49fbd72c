import test_tabs { css, open_tab }

with test_tabs

test "a first visit draws the example's travelers, ties and units" {
  tab = open_tab("/")
  expect tab.count(css(".person")) == 30
  expect tab.count(css(".strand.room.must")) == 12 and tab.count(css(".strand.bus.must")) == 5
  expect tab.count(css(".strand.room.wish")) == 8 and tab.count(css(".strand.bus.wish")) == 5
  expect tab.count(css(".halo.room")) == 9 and tab.count(css(".halo.bus")) == 8

  // The band runs through Fatimah, Nurul, Khadijah, Ratna and Putri.
  expect tab.attribute(css(".halo.oversized"), "d")
    == "M410.0 470.0 L520.0 400.0 M520.0 400.0 L640.0 450.0 M640.0 450.0 L750.0 380.0 M750.0 380.0 L690.0 280.0"
}

test "an oversized unit is shown with its chain, and what loosening each tie would leave" {
  tab = open_tab("/")
  expect tab.texts(css(".problem h3"))
    == ["A unit of 5 is too large for any room", "Tuti is an elder traveling alone"]
  expect tab.texts(css(".chain b"))
    == ["Fatimah – Nurul", "Nurul – Khadijah", "Khadijah – Ratna", "Ratna – Putri"]
  expect tab.texts(css(".chain .parts")) == ["1 + 4", "2 + 3", "3 + 2", "4 + 1"]
}

test "loosening a tie is saved, and can be undone and redone" {
  tab = open_tab("/")
  expect tab.is_disabled("Undo")
  tab.click("Loosen Nurul – Khadijah")
  expect tab.count(css(".halo.oversized")) == 0 and tab.count(css(".strand.room.wish")) == 9
  tab.press("ctrl+z")
  expect tab.count(css(".halo.oversized")) == 1
  tab.click("Redo")
  tab.reload()
  expect tab.texts(css(".problem h3")) == ["Tuti is an elder traveling alone"]
}

test "a change in another tab shows here, and Undo can't erase it" {
  tab = open_tab("/")
  other = open_tab("/")
  tab.click("Loosen Nurul – Khadijah")
  tab.click("Undo")
  expect not tab.is_disabled("Redo")
  other.click("Loosen Ratna – Putri")
  expect tab.count(css(".halo.oversized")) == 0
  expect tab.is_disabled("Undo") and tab.is_disabled("Redo")
}
