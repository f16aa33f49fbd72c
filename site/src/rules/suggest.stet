// Suggests rooms or buses: the search proposes, and only what's allowed is admitted.
import ./admit
import ./copying
import ./keeping
import ./locks
import ./packing { Piece, Puzzle }
import ./plan { Place, PlaceId, Plan }
import ./roommates
import ./soundness
import ./standing
import ./trading
import ./trip { Trip }
import ./units { Unit }
import ./venue { Scope, Venue }
import ./web { Name, Pair, TravelerId }

// With `around_those_placed`, a unit stays where it is, so long as it's allowed there. With
// `afresh` the present plan is built on only if starting from what's locked does worse.
pub type Start = afresh | around_those_placed

// A different seed may give a different plan that's just as good. `previous` is the plan of the
// hotel before, whose roommates it tries to keep together.
pub fn suggest(trip: Trip, venue: Venue, start: Start, seed: Int, previous: Plan = Plan()) -> Plan {
  proved require not locks.are_in_the_way(trip, venue)
  claim soundness.is_sound(trip, venue, result) and admit.is_full(trip, venue, result)
  claim if start == :around_those_placed { keeping.leaves_rightly_placed(trip, venue, result) }

  // However many wishes it costs, an elder gets a place before someone younger does.
  claim trading.puts_elders_first(
    trip,
    venue,
    result,
    if start == :afresh { Plan() } else { keeping.keepable(trip, venue) },
  )

  // Asking is never a step back from what's rightly placed already.
  claim trip.everyone().count(id => result.seats.has(id))
    >= trip.everyone().count(id => keeping.is_rightly_placed(trip, venue, id))
  claim worth(trip, venue, previous, result)
    >= worth(trip, venue, previous, keeping.keepable(trip, venue))

  // Where the plan of the hotel before could be copied, Suggest does at least as well as that.
  claim if start == :afresh and copying.can_copy(trip, venue, previous) {
    worth(trip, venue, previous, result) >= worth(trip, venue, previous, previous)
  }

  // The page can't be used while this runs.
  claim terminates

  kept = keeping.keepable(trip, venue)
  prove every id in trip.everyone() {
    if keeping.is_rightly_placed(trip, venue, id) { kept.seats.has(id) }
  }

  prove trip.everyone().count(id => kept.seats.has(id))
    >= trip.everyone().count(id => keeping.is_rightly_placed(trip, venue, id))

  if start == :around_those_placed { return completed(trip, venue, previous, kept, kept, seed) }

  // The search can miss a plan as good as the present one, or as a copy of the hotel before.
  copied = copying.copied(trip, venue, previous)
  if copied is some(plan) {
    proof copy_is_as_good(trip, venue, previous, plan)
  }

  known = match copied {
    some(plan) if worth(trip, venue, previous, plan) > worth(trip, venue, previous, kept) => plan
    else => kept
  }

  prove worth(trip, venue, previous, known).0 >= trip.everyone().count(id => kept.seats.has(id))
  fresh = completed(trip, venue, previous, locks.locked_part(trip, venue), Plan(), seed)
  if worth(trip, venue, previous, fresh) >= worth(trip, venue, previous, known) { return fresh }
  completed(trip, venue, previous, known, Plan(), seed)
}

// Places whoever can be placed around those who are in `kept`. They may then have to give way to
// elders, unless they're in `fixed` too.
fn completed(trip: Trip, venue: Venue, previous: Plan, kept: Plan, fixed: Plan, seed: Int) -> Plan {
  proved require soundness.is_sound(trip, venue, kept) and soundness.moves_nobody(fixed, kept)
  claim soundness.is_sound(trip, venue, result) and admit.is_full(trip, venue, result)
  claim soundness.moves_nobody(fixed, result)
    and trading.puts_elders_first(trip, venue, result, fixed)
  claim worth(trip, venue, previous, result) >= worth(trip, venue, previous, kept)

  var plan = kept
  admit.admit(trip, venue, edit plan, propose(trip, venue, previous, kept, seed))
  admit.fill(trip, venue, edit plan)
  proof adding_loses_nothing(trip, venue, previous, kept, plan)
  spec filled = plan
  trading.trade(trip, venue, edit plan, fixed)
  proof placing_comes_first(trip, venue, previous, filled, plan)
  plan
}

proof fn adding_loses_nothing(trip: Trip, venue: Venue, previous: Plan, fewer: Plan, more: Plan) {
  require every id, place in fewer.seats { more.seats.get(id) == place }

  spec before = worth(trip, venue, previous, fewer)
  spec after = worth(trip, venue, previous, more)
  claim after.0 >= before.0
  claim after.1 >= before.1
  claim after.2 >= before.2
  claim after.3 >= before.3

  prove every pair: Pair {
    if fewer.are_together(pair) { more.are_together(pair) }
  }

  roommates.kept_grows(previous, fewer, more)
}

proof fn placing_comes_first(trip: Trip, venue: Venue, previous: Plan, one: Plan, other: Plan) {
  claim if trading.placed(trip, other) > trading.placed(trip, one) {
    worth(trip, venue, previous, other) > worth(trip, venue, previous, one)
  }
}

proof fn copy_is_as_good(trip: Trip, venue: Venue, previous: Plan, plan: Plan) {
  require copying.is_copy(previous, plan)

  spec before = worth(trip, venue, previous, previous)
  spec after = worth(trip, venue, previous, plan)
  claim after.0 == before.0
  claim after.1 == before.1
  claim after.2 == before.2
  claim after.3 >= before.3

  prove every pair: Pair { plan.are_together(pair) == previous.are_together(pair) }
  roommates.kept_grows(previous, previous, plan)
}

// What a suggestion aims for, in order: people placed, elders placed, wishes met, and pairs of
// roommates kept.
fn worth(trip: Trip, venue: Venue, previous: Plan, plan: Plan) -> (Size, Size, Size, i128) {
  (
    trip.everyone().count(id => plan.seats.has(id)),
    trip.everyone().count(id => plan.seats.has(id) and trip.rules.is_elder(trip.web, id)),
    standing.wishes(trip, venue.space()).count(pair => plan.are_together(pair)),
    roommates.kept(previous, plan),
  )
}

// A bed or a seat that someone has, and would be left without. It has their name too, so that a yes
// can't pass to a stranger who's given their id in another tab.
pub data Loss { venue: Venue, id: TravelerId, name: Name }

// All that Suggest and Place the rest do to a trip. If Place the rest would cause a loss that isn't
// among those `agreed` to, this changes nothing, and returns all the losses to ask about.
pub fn arrange(
  edit trip: Trip,
  scope: Scope,
  start: Start,
  seed: Int,
  agreed: [Loss] = [],
) -> List<Loss> {
  claim if result.is_empty() {
    is_arranged(old trip, trip, scope, start, seed) and every venue in trip.venues() {
      if is_due(old trip, scope, venue) { soundness.is_sound(trip, venue, trip.plan(venue)) }
    }
  } else {
    identical(trip, old trip)
  }

  // Whatever comes of it, each locked room and bus has just those whom it had, and is still locked.
  claim every venue in (old trip).venues() {
    soundness.keeps_locks((old trip).plan(venue), trip.plan(venue))
      and identical(trip.plan(venue).places, (old trip).plan(venue).places)
  }

  // Place the rest leaves nobody newly without a bed or a seat, unless that was agreed to.
  claim if start == :around_those_placed {
    every venue in (old trip).venues() {
      every id, _ in (old trip).plan(venue).seats {
        trip.plan(venue).seats.has(id)
          or agreed.has(Loss { venue, id, name: (old trip).web.travelers[id].name })
      }
    }
  }

  // It asks only when it has to, and then about exactly those who would lose out.
  claim if not result.is_empty() {
    start == :around_those_placed
      and any loss in result { not agreed.has(loss) }
      and every loss: Loss {
        result.has(loss) == is_loss(old trip, arranged(old trip, scope, start, seed), loss)
      }
  }

  // The question says that their places break a firm tie or a rule.
  claim every loss in result { not keeping.is_rightly_placed(old trip, loss.venue, loss.id) }

  next = arranged(trip, scope, start, seed)
  if start == :around_those_placed {
    losses = losses_between(trip, next)
    if losses.any(loss => not agreed.has(loss)) { return losses }
  }

  prove every venue in next.venues() {
    if is_due(trip, scope, venue) { soundness.is_sound(next, venue, next.plan(venue)) }
  } by {
    stays_sound(trip, next, venue, next.plan(venue))
  }

  trip = next
  []
}

// The plan was asked for, and can be had without breaking a firm tie, a rule or a lock.
fn is_due(trip: Trip, scope: Scope, venue: Venue) -> Bool {
  scope.covers(venue) and not locks.are_in_the_way(trip, venue)
}

fn arranged(trip: Trip, scope: Scope, start: Start, seed: Int) -> Trip {
  claim is_arranged(trip, result, scope, start, seed)
  claim every venue in trip.venues() { is_allowed(trip, venue, result.plan(venue), scope, start) }

  venues = trip.venues()
  var next = trip
  for done, venue in venues {
    // Only plans change, so each suggestion can be made from the trip as it was.
    invariant next.differs_only_in_plans(trip)
    invariant every it in venues[done..] { identical(next.plan(it), trip.plan(it)) }
    invariant every it in venues[..done] { is_allowed(trip, it, next.plan(it), scope, start) }
    invariant every it in venues[..done] { has_its_plan(trip, next, it, scope, start, seed) }

    if not is_due(trip, scope, venue) { continue }
    plan = suggest(trip, venue, start, seed, previous: next.plan_before(venue))
    proof stays_sound(trip, next, venue, plan)
    spec earlier = next
    next.adopt(venue, plan)

    // This plan is none of those to come, and none of those so far has followed it.
    prove every it in venues[done + 1..] { it != venue }
    prove every it in venues[..done + 1] {
      identical(next.plan_before(it), earlier.plan_before(it))
    } by {
      follows_no_later(trip, earlier, next, done, it)
    }
  }

  next
}

// Each plan that's due is the suggestion, and all the rest of the trip is as it was. A
// hotel follows the one before it as that ends up.
pub spec fn is_arranged(before: Trip, after: Trip, scope: Scope, start: Start, seed: Int) -> Bool {
  after.differs_only_in_plans(before)
    and every venue in before.venues() { has_its_plan(before, after, venue, scope, start, seed) }
}

spec fn has_its_plan(
  before: Trip,
  after: Trip,
  venue: Venue,
  scope: Scope,
  start: Start,
  seed: Int,
) -> Bool {
  identical(
    after.plan(venue),
    if is_due(before, scope, venue) {
      suggest(before, venue, start, seed, previous: after.plan_before(venue))
    } else {
      before.plan(venue)
    },
  )
}

spec fn is_allowed(trip: Trip, venue: Venue, plan: Plan, scope: Scope, start: Start) -> Bool {
  (if is_due(trip, scope, venue) { soundness.is_sound(trip, venue, plan) })
    and if start == :around_those_placed { keeping.leaves_rightly_placed(trip, venue, plan) }
}

proof fn follows_no_later(trip: Trip, before: Trip, after: Trip, at: Size, venue: Venue) {
  require at < trip.venues().size and trip.venues()[..at + 1].has(venue)
  require before.differs_only_in_plans(trip)
    and after.differs_only_in_plan(before, trip.venues()[at])
  claim identical(after.plan_before(venue), before.plan_before(venue))

  prove if before.hotel_before(venue) is some(id) { trip.venues()[at] != :hotel(id) }
}

proof fn stays_sound(before: Trip, after: Trip, venue: Venue, plan: Plan) {
  require after.differs_only_in_plans(before) and identical(after.plan(venue).places, plan.places)
  require identical(after.plan(venue), before.plan(venue)) or identical(after.plan(venue), plan)
  claim if soundness.is_sound(before, venue, plan) { soundness.is_sound(after, venue, plan) }
}

spec fn is_loss(before: Trip, after: Trip, loss: Loss) -> Bool {
  before.plan(loss.venue).seats.has(loss.id)
    and not after.plan(loss.venue).seats.has(loss.id)
    and before.web.travelers.get(loss.id)?.name == loss.name
}

fn losses_between(before: Trip, after: Trip) -> List<Loss> {
  claim every loss: Loss { result.has(loss) == is_loss(before, after, loss) }

  venues = before.venues()
  var losses = List<Loss>()
  for done, venue in venues {
    invariant every loss: Loss {
      losses.has(loss) == (venues[..done].has(loss.venue) and is_loss(before, after, loss))
    }

    losses.append(losses_in(before, after, venue))
  }

  losses
}

fn losses_in(before: Trip, after: Trip, venue: Venue) -> List<Loss> {
  claim every loss: Loss {
    result.has(loss) == (loss.venue == venue and is_loss(before, after, loss))
  }

  before.everyone()
    .filter(id => before.plan(venue).seats.has(id) and not after.plan(venue).seats.has(id))
    .map(id => Loss { venue, id, name: before.web.travelers[id].name })
}

// The search is told nothing of the locked places, or of those who are in them.
fn propose(
  trip: Trip,
  venue: Venue,
  previous: Plan,
  kept: Plan,
  seed: Int,
) -> List<(TravelerId, PlaceId)> {
  units = trip.units(venue.space()).filter(unit => not kept.is_locked_in(unit.members[0]))
  bins = kept.places.filter((_, place) => not place.is_locked)
  var wanted = List<(TravelerId, PlaceId)>()
  for at, bin in packing.solve(puzzle_for(trip, venue, previous, units, bins, kept), seed) {
    if bin is some(position) { wanted.push((units[at].members[0], bins.key_at(position))) }
  }

  wanted
}

fn puzzle_for(
  trip: Trip,
  venue: Venue,
  previous: Plan,
  units: [Unit],
  bins: Map<PlaceId, Place>,
  kept: Plan,
) -> Puzzle {
  var pieces = units.map(unit => piece_for(trip, venue, unit, units, bins, kept))
  var piece_of = Map<TravelerId, Size>()
  for at, unit in units {
    for member in unit.members { piece_of[member] = at }
  }

  for pair in standing.wishes(trip, venue.space()) {
    if kept.is_locked_in(pair.first) or kept.is_locked_in(pair.second) { continue }
    (a, b) = (piece_of[pair.first], piece_of[pair.second])
    if a == b {
      pieces[a].own_wishes += 1
    } else {
      pieces[a].friends.push(b)
      pieces[b].friends.push(a)
    }
  }

  var former_rooms = List<List<Size>>.filled(previous.places.size, [])
  for guest, room in previous.seats {
    if kept.is_locked_in(guest) { continue }
    at = previous.places.position(room) else panic("every bed is in a room")
    former_rooms[at].push(piece_of[guest])
    pieces[piece_of[guest]].former_rooms.push(at)
  }

  capacities = bins.map((_, place) => Int(place.capacity))
  Puzzle {
    pieces,
    capacities,
    former_rooms,
    most_elders: if venue != :bus { trip.rules.most_elders } else { none },
  }
}

fn piece_for(
  trip: Trip,
  venue: Venue,
  unit: Unit,
  units: [Unit],
  bins: Map<PlaceId, Place>,
  kept: Plan,
) -> Piece {
  Piece {
    size: unit.size(),
    elders: unit.members.count(id => trip.rules.is_elder(trip.web, id)),
    suits: bins.map((_, place) => trip.suits(venue.space(), place, unit.members)),
    clashes: units.map(other => {
      venue != :bus and trip.rules.clash(trip.web, unit.members, other.members)
    }),
    pinned_to: bin_of(kept, unit, bins),
    present_bin: bin_of(trip.plan(venue), unit, bins),
  }
}

fn bin_of(plan: Plan, unit: Unit, bins: Map<PlaceId, Place>) -> Size? {
  bins.position(try plan.place_of(unit.members[0]))
}
