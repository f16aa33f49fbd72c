// Suggests one plan: the search proposes, and only what's allowed is admitted.
import ./admit
import ./copying
import ./keeping
import ./locks
import ./plan { Plan }
import ./proposing
import ./roommates
import ./soundness
import ./standing
import ./trading
import ./trip { Trip }
import ./venue { Venue }
import ./web { Pair, TravelerId }

// With `around_those_placed`, a unit stays where it is, so long as it's allowed there. With
// `afresh` the present plan is built on only if starting from what's locked does worse.
pub type Start = afresh | around_those_placed

// What a suggestion aims for. It's ranked field by field, so no amount of a later one outweighs an
// earlier one. It counts the people and elders placed, the wishes met and the pairs kept.
data Worth { people: Size, elders: Size, wishes: Size, roommate_pairs: i128 }

Worth is Ordered

fn worth(trip: Trip, venue: Venue, previous: Plan, plan: Plan) -> Worth {
  Worth {
    people: trip.everyone().count(id => plan.seats.has(id)),
    elders: trip.everyone().count(id => plan.seats.has(id) and trip.rules.is_elder(trip.web, id)),
    wishes: standing.wishes(trip, venue.space()).count(pair => plan.are_together(pair)),
    roommate_pairs: roommates.kept(previous, plan),
  }
}

// A different seed may give a different plan that's just as good. `previous` is the plan of the
// hotel before, whose roommates it tries to keep together.
pub fn suggest(trip: Trip, venue: Venue, start: Start, seed: Int, previous: Plan = Plan()) -> Plan {
  proved require not locks.are_in_the_way(trip, venue)
  claim soundness.is_sound(trip, venue, result) and admit.is_full(trip, venue, result)
  claim if start == :around_those_placed { keeping.leaves_rightly_placed(trip, venue, result) }

  // However many wishes it costs, an elder gets a place before someone younger does.
  claim trading.puts_elders_first(
    trip,
    venue,
    result,
    if start == :afresh { Set() } else { keeping.keepable(trip, venue).placed() },
  )

  // Asking is never a step back from what's rightly placed already.
  claim trip.everyone().count(id => result.seats.has(id))
    >= trip.everyone().count(id => keeping.is_rightly_placed(trip, venue, id))
  claim worth(trip, venue, previous, result)
    >= worth(trip, venue, previous, keeping.keepable(trip, venue))

  // Where the plan of the hotel before could be copied, Suggest does at least as well as that.
  claim if start == :afresh and copying.can_copy(trip, venue, previous) {
    worth(trip, venue, previous, result) >= worth(trip, venue, previous, previous)
  }

  // The page can't be used while this runs.
  claim terminates

  kept = keeping.keepable(trip, venue)
  prove every id in trip.everyone() {
    if keeping.is_rightly_placed(trip, venue, id) { kept.seats.has(id) }
  }

  prove worth(trip, venue, previous, kept).people
    >= trip.everyone().count(id => keeping.is_rightly_placed(trip, venue, id))

  if start == :around_those_placed {
    return completed(trip, venue, previous, seed, kept, fixed: kept.placed())
  }

  // The search can miss a plan as good as the present one, or as a copy of the hotel before.
  copied = copying.copied(trip, venue, previous)
  if copied is some(plan) {
    proof copy_is_as_good(trip, venue, previous, plan)
  }

  known = match copied {
    some(plan) if worth(trip, venue, previous, plan) > worth(trip, venue, previous, kept) => plan
    else => kept
  }

  fresh = completed(trip, venue, previous, seed, locks.locked_part(trip, venue))
  if worth(trip, venue, previous, fresh) >= worth(trip, venue, previous, known) { return fresh }
  completed(trip, venue, previous, seed, known)
}

// Places whoever can be placed around those who are in `base`. They may then have to give way to
// elders, unless they're `fixed`.
fn completed(
  trip: Trip,
  venue: Venue,
  previous: Plan,
  seed: Int,
  base: Plan,
  fixed: Set<TravelerId> = Set(),
) -> Plan {
  proved require soundness.is_sound(trip, venue, base)
  claim soundness.is_sound(trip, venue, result) and admit.is_full(trip, venue, result)
  claim trading.moves_none_of(fixed, base, result)
  claim trading.puts_elders_first(trip, venue, result, fixed)
  claim worth(trip, venue, previous, result) >= worth(trip, venue, previous, base)

  var plan = base
  admit.admit(trip, venue, edit plan, proposing.propose(trip, venue, previous, base, seed))
  admit.fill(trip, venue, edit plan)
  proof adding_loses_nothing(trip, venue, previous, base, plan)
  spec filled = plan
  trading.trade(trip, venue, edit plan, fixed)
  proof placing_comes_first(trip, venue, previous, filled, plan)
  plan
}

proof fn adding_loses_nothing(trip: Trip, venue: Venue, previous: Plan, fewer: Plan, more: Plan) {
  require every id, place in fewer.seats { more.seats.get(id) == place }

  spec before = worth(trip, venue, previous, fewer)
  spec after = worth(trip, venue, previous, more)
  claim after.people >= before.people
  claim after.elders >= before.elders
  claim after.wishes >= before.wishes
  claim after.roommate_pairs >= before.roommate_pairs

  prove every pair: Pair {
    if fewer.are_together(pair) { more.are_together(pair) }
  }

  roommates.kept_grows(previous, fewer, more)
}

proof fn placing_comes_first(trip: Trip, venue: Venue, previous: Plan, one: Plan, other: Plan) {
  claim if trading.placed(trip, other) > trading.placed(trip, one) {
    worth(trip, venue, previous, other) > worth(trip, venue, previous, one)
  }
}

proof fn copy_is_as_good(trip: Trip, venue: Venue, previous: Plan, plan: Plan) {
  require copying.is_copy(previous, plan)

  spec before = worth(trip, venue, previous, previous)
  spec after = worth(trip, venue, previous, plan)
  claim after.people == before.people
  claim after.elders == before.elders
  claim after.wishes == before.wishes
  claim after.roommate_pairs >= before.roommate_pairs

  prove every pair: Pair { plan.are_together(pair) == previous.are_together(pair) }
  roommates.kept_grows(previous, previous, plan)
}
