import test_tabs { css, open_tab }

with test_tabs

test "a first visit draws the example's travelers, ties and units" {
  tab = open_tab("/")
  expect tab.count(css(".person")) == 30
  expect tab.count(css(".strand.room.must")) == 12 and tab.count(css(".strand.bus.must")) == 5
  expect tab.count(css(".strand.room.wish")) == 8 and tab.count(css(".strand.bus.wish")) == 5
  expect tab.count(css(".halo.room")) == 9 and tab.count(css(".halo.bus")) == 8

  // The band runs through Fatimah, Nurul, Khadijah, Ratna and Putri.
  expect tab.attribute(css(".halo.oversized"), "d")
    == "M410.0 470.0 L520.0 400.0 M520.0 400.0 L640.0 450.0 M640.0 450.0 L750.0 380.0 M750.0 380.0 L690.0 280.0"
}
