// The reason that's given for a wish which no room or bus is large enough for.
import test_tabs { css, role }
import ./helpers { carry_out, open_trip }
import ../rules/example { pair_of }
import ../rules/plan { Place }
import ../rules/samples { madinah_id, two_hotels }
import ../rules/trip { Trip }
import ../rules/web { Tie }

// What the panel and Lists both say after a suggestion.
fn reasons(take trip: Trip) -> List<Text> {
  expect trip.remove_hotel(madinah_id)
  tab = open_trip(trip)
  carry_out(tab, "Suggest rooms and buses")
  in_panel = tab.texts(css(".entry small"))
  tab.click(role(:tab, "Lists"))
  expect tab.texts(css("[aria-label='Wishes left unmet'] .remark")) == in_panel
  in_panel
}

test "two who have just a wish are told that no place holds two" with test_tabs {
  var trip = two_hotels(["Ani", "Rina"], [1, 1], [])
  for number in 1..=2 {
    _ = trip.add_place(:bus, Place { name: "Bus {number}", capacity: 1 })
  }

  trip.tie(pair_of(trip, "Ani", "Rina"), Tie { room: :wish, bus: :wish })
  expect reasons(trip) == ["No room has 2 beds.", "No bus has 2 seats."]
}

test "two who each have to bring someone are told that it's their firm ties" with test_tabs {
  var trip = two_hotels(["Ani", "Rina", "Dewi", "Sari"], [2, 2], [])
  trip.tie(pair_of(trip, "Ani", "Rina"), Tie { room: :must })
  trip.tie(pair_of(trip, "Dewi", "Sari"), Tie { room: :must })
  trip.tie(pair_of(trip, "Rina", "Dewi"), Tie { room: :wish })
  expect reasons(trip) == ["Firm ties make them 4, too many for any room."]
}
