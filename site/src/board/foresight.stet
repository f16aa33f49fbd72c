// What the arrangement that the agent is trying out would break.
import ../focus
import ../rules/standing { Cut, Outcome }
import ../store
import ../words
import ./hand

live outcome: Outcome? = if hand.aim is some(aim) {
  standing.preview(store.trip, focus.venue, hand.group, aim.place_id())
} else {
  none
}

// One traveler is usually selected just to be looked at, so their ties aren't shown as cut.
live is_circled = match hand.gesture {
  :circling(_) => true
  :carrying(_, _, _) | :wiring(_, _) => false
  else => hand.group.size > 1
}

pub live cut: Cut = if @outcome is some(aimed) {
  aimed.cut
} else if @is_circled {
  standing.cut_around(store.trip, focus.space, hand.group)
} else {
  Cut { firm: [], wished: [] }
}

pub live is_harmful =
  not @cut.firm.is_empty() or (@outcome is some(it) and (not it.fits or not it.breaches.is_empty()))

pub live caption: Text? = if hand.aim is some(aim) and @outcome is some(aimed) {
  "{words.destination(store.trip, focus.venue, aim.place_id())}: {words.outcome(store.trip, focus.space, aimed)}"
} else if @is_circled {
  "{hand.group.size} circled. A {focus.space.name} of their own {words.cut(@cut)}."
} else {
  none
}
