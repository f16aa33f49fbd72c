// Two tabs that change one trip.
import test_tabs { BrowserTab, css, open_tab }
import ./helpers { saved_trip }

with test_tabs

test "a change in another tab shows here, and Undo can't erase it" {
  tab = open_tab("/")
  other = open_tab("/")
  tab.click("Loosen Nurul – Khadijah")
  tab.click("Undo")
  expect not tab.is_disabled("Redo")
  other.click("Loosen Ratna – Putri")
  expect tab.count(css(".halo.oversized")) == 0
  expect tab.is_disabled("Undo") and tab.is_disabled("Redo")
}

fn begin_editing(tab: BrowserTab, name: Str) {
  tab.press_in(name, "enter")
  tab.click("Edit")
}

test "two tabs that edit one traveler at once each keep their change" {
  tab = open_tab("/")
  other = open_tab("/")
  begin_editing(tab, "Tuti")
  begin_editing(other, "Tuti")
  tab.type("Name", "Bu Tuti")
  other.type("Age", "70")
  other.click("Uses a wheelchair")
  other.click("Save")
  tab.click("Save")
  expect other.texts(css(".side-panel :is(h2, .profile p)")) == ["Bu Tuti", "Woman, 70, wheelchair"]
}

test "a dialog about someone who's removed in another tab closes for good" {
  tab = open_tab("/")
  other = open_tab("/")
  begin_editing(tab, "Maya")
  expect tab.count(css("dialog")) == 1
  other.press_in("Maya", "enter")
  other.click("Remove")
  other.click("Undo")
  expect tab.count(css("dialog")) == 0
}

test "a name that isn't touched doesn't take back another tab's" {
  tab = open_tab("/")
  other = open_tab("/")
  for each_tab in [tab, other] { each_tab.click("Trip") }
  other.type("Name", "Haji 2027")
  other.click("Done")
  tab.click(each("Done", "Save a file"))
  expect saved_trip(tab).name == "Haji 2027"
}
