// The example in README.md, step by step.
import test_tabs { BrowserTab, css, open_tab, role }
import ./helpers { attention, carry_out, person }

with test_tabs

fn click_each(tab: BrowserTab, targets: [Str]) {
  for target in targets { tab.click(target) }
}

test "four travelers are pasted, tied, given rooms and a bus, and listed" {
  set_time_limit(120s)
  tab = open_tab("/")
  click_each(tab, ["Trip", "Start a new trip", "Replace", "Paste a list"])
  tab.paste("List", "Aminah, P, 78, kursi roda\nDewi, P, 49\nBudi, L, 52\nFajar, L, 19")
  tab.click("Add 4 travelers")

  click_each(tab, ["Room tool: Must share", person("Aminah"), person("Dewi"), "Family", "Done"])
  click_each(tab, ["Room tool: Would like", person("Dewi"), person("Budi"), "Family", "Done"])

  click_each(tab, [role(:tab, "Rooms"), "Add rooms"])
  tab.type("Beds", "2")
  click_each(tab, ["Step-free", "Add", "Add rooms", "Add"])
  click_each(tab, [role(:tab, "Buses"), "Add buses", "Add"])

  tab.click(role(:tab, "Ties"))
  carry_out(tab, "Suggest rooms and buses")
  expect attention(tab) == ["Nothing does."]

  tab.click(role(:tab, "Lists"))
  expect tab.texts(css("[aria-label='Room 101'] b")) == ["Aminah", "Dewi"]
  expect tab.texts(css("[aria-label='Room 102'] b")) == ["Budi", "Fajar"]
  expect tab.texts(css("[aria-label='Bus 1'] b")) == ["Aminah", "Dewi", "Budi", "Fajar"]
  expect tab.texts(css("[aria-label='Wishes left unmet'] :is(b, .remark)"))
    == ["Dewi and Budi", "Firm ties make them 3, too many for any room."]
}
