// The reasons that are given for a wish, or a unit, which no room or bus is large enough for.
import test_tabs { css, role }
import ./helpers { carry_out, open_trip }
import ../rules/example { pair_of }
import ../rules/listing
import ../rules/samples { Sample, one_hotel, venue_of }
import ../rules/trip { Trip }
import ../rules/web { Space, Tie }
import ../words

// What the panel and Lists both say after a suggestion.
fn reasons(trip: Trip) -> List<Text> {
  tab = open_trip(trip)
  carry_out(tab, "Suggest rooms and buses")
  in_panel = tab.texts(css(".entry small"))
  tab.click(role(:tab, "Lists"))
  expect tab.texts(css("[aria-label='Wishes left unmet'] .remark")) == in_panel
  in_panel
}

test "two who have just a wish are told that no place holds two" with test_tabs {
  var trip = one_hotel(["Ani", "Rina"], rooms: [1, 1], buses: [1, 1])
  trip.tie(pair_of(trip, "Ani", "Rina"), Tie { room: :wish, bus: :wish })
  expect reasons(trip) == ["No room has 2 beds.", "No bus has 2 seats."]
}

test "two who each have to bring someone are told that it's their firm ties" with test_tabs {
  var trip = one_hotel(["Ani", "Rina", "Dewi", "Sari"], rooms: [2, 2])
  trip.tie(pair_of(trip, "Ani", "Rina"), Tie { room: :must })
  trip.tie(pair_of(trip, "Dewi", "Sari"), Tie { room: :must })
  trip.tie(pair_of(trip, "Rina", "Dewi"), Tie { room: :wish })
  expect reasons(trip) == ["Firm ties make them 4, too many for any room."]
}

test "two who must share, where there are only singles, are told that it's their tie"
    with test_tabs {
  var trip = one_hotel(["Ani", "Rina"], rooms: [1, 1], buses: [2])
  trip.tie(pair_of(trip, "Ani", "Rina"), Tie { room: :must })
  tab = open_trip(trip)
  carry_out(tab, "Suggest rooms and buses")
  tab.click(role(:tab, "Lists"))
  reason = "Firm ties make them 2, too many for any room."
  expect tab.texts(css("[aria-label='Without a bed'] :is(b, .remark)"))
    == ["Ani", reason, "Rina", reason]
}

test "firm ties are blamed just if they add someone, and size just if no place is large enough" (
  sample: Sample,
  space: Space,
  has_only_singles: Bool,
) {
  var drawn = sample
  if has_only_singles {
    (drawn.rooms, drawn.buses) = ([(1, true), (1, false)], [1, 1])
  }

  (trip, venue) = (drawn.trip(), venue_of(space))
  for wish in listing.unmet(trip, venue) {
    var together = Set.of([wish.pair.first, wish.pair.second])
    for _ in trip.everyone() {
      for pair in trip.firm_pairs(space) {
        if together.any(id => pair.has(id)) { together.extend([pair.first, pair.second]) }
      }
    }

    reason = words.why_unmet(trip, venue, wish)
    if trip.plan(venue).places.any((_, place) => place.capacity >= together.size) {
      expect not reason.starts_with("No ") and not reason.starts_with("Firm ties")
    } else if together.size > 2 {
      expect reason == "Firm ties make them {together.size}, too many for any {space.name}."
    } else {
      expect reason == "No {space.name} has 2 {space.slot}s."
    }
  }
}
