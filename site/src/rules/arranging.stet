// Gives each plan of a trip its suggestion, and finds who would lose a bed or a seat by that.
import ./keeping
import ./locks
import ./plan { Plan }
import ./soundness
import ./suggest { Start }
import ./trip { Trip }
import ./venue { Scope, Venue }
import ./web { Name, TravelerId }

// A bed or a seat that someone has, and would be left without. It has their name too, so that a yes
// can't pass to a stranger who's given their id in another tab.
pub data Loss { venue: Venue, id: TravelerId, name: Name }

// All that Suggest and Place the rest do to a trip. If Place the rest would cause a loss that isn't
// among those `agreed` to, this changes nothing, and returns all the losses to ask about.
pub fn arrange(
  edit trip: Trip,
  scope: Scope,
  start: Start,
  seed: Int,
  agreed: [Loss] = [],
) -> List<Loss> {
  claim if result.is_empty() {
    is_arranged(old trip, trip, scope, start, seed) and every venue in trip.venues() {
      if is_due(old trip, scope, venue) { soundness.is_sound(trip, venue, trip.plan(venue)) }
    }
  } else {
    identical(trip, old trip)
  }

  // Whatever comes of it, each locked room and bus has just those whom it had, and is still locked.
  claim every venue in (old trip).venues() {
    soundness.keeps_locks((old trip).plan(venue), trip.plan(venue))
      and identical(trip.plan(venue).places, (old trip).plan(venue).places)
  }

  // Place the rest leaves nobody newly without a bed or a seat, unless that was agreed to.
  claim if start == :around_those_placed {
    every venue in (old trip).venues() {
      every id, _ in (old trip).plan(venue).seats {
        trip.plan(venue).seats.has(id)
          or agreed.has(Loss { venue, id, name: (old trip).web.travelers[id].name })
      }
    }
  }

  // It asks only when it has to, and then about exactly those who would lose out.
  claim if not result.is_empty() {
    start == :around_those_placed
      and any loss in result { not agreed.has(loss) }
      and every loss: Loss {
        result.has(loss) == is_loss(old trip, arranged(old trip, scope, start, seed), loss)
      }
  }

  // The question says that their places break a firm tie or a rule.
  claim every loss in result { not keeping.is_rightly_placed(old trip, loss.venue, loss.id) }

  next = arranged(trip, scope, start, seed)
  if start == :around_those_placed {
    losses = losses_between(trip, next)
    if losses.any(loss => not agreed.has(loss)) { return losses }
  }

  prove every venue in next.venues() {
    if is_due(trip, scope, venue) { soundness.is_sound(next, venue, next.plan(venue)) }
  } by {
    stays_sound(trip, next, venue, next.plan(venue))
  }

  trip = next
  []
}

// The plan was asked for, and can be had without breaking a firm tie, a rule or a lock.
fn is_due(trip: Trip, scope: Scope, venue: Venue) -> Bool {
  scope.covers(venue) and not locks.are_in_the_way(trip, venue)
}

fn arranged(trip: Trip, scope: Scope, start: Start, seed: Int) -> Trip {
  claim is_arranged(trip, result, scope, start, seed)
  claim every venue in trip.venues() { is_allowed(trip, venue, result.plan(venue), scope, start) }

  venues = trip.venues()
  var next = trip
  for done, venue in venues {
    // Only plans change, so each suggestion can be made from the trip as it was.
    invariant next.differs_only_in_plans(trip)
    invariant every it in venues[done..] { identical(next.plan(it), trip.plan(it)) }
    invariant every it in venues[..done] { is_allowed(trip, it, next.plan(it), scope, start) }
    invariant every it in venues[..done] { has_its_plan(trip, next, it, scope, start, seed) }

    if not is_due(trip, scope, venue) { continue }
    plan = suggest.suggest(trip, venue, start, seed, previous: next.plan_before(venue))
    proof stays_sound(trip, next, venue, plan)
    spec earlier = next
    next.adopt(venue, plan)

    // This plan is none of those to come, and none of those so far has followed it.
    prove every it in venues[done + 1..] { it != venue }
    prove every it in venues[..done + 1] {
      identical(next.plan_before(it), earlier.plan_before(it))
    } by {
      follows_no_later(trip, earlier, next, done, it)
    }
  }

  next
}

// Each plan that's due is the suggestion, and all the rest of the trip is as it was. A
// hotel follows the one before it as that ends up.
pub spec fn is_arranged(before: Trip, after: Trip, scope: Scope, start: Start, seed: Int) -> Bool {
  after.differs_only_in_plans(before)
    and every venue in before.venues() { has_its_plan(before, after, venue, scope, start, seed) }
}

spec fn has_its_plan(
  before: Trip,
  after: Trip,
  venue: Venue,
  scope: Scope,
  start: Start,
  seed: Int,
) -> Bool {
  identical(
    after.plan(venue),
    if is_due(before, scope, venue) {
      suggest.suggest(before, venue, start, seed, previous: after.plan_before(venue))
    } else {
      before.plan(venue)
    },
  )
}

spec fn is_allowed(trip: Trip, venue: Venue, plan: Plan, scope: Scope, start: Start) -> Bool {
  (if is_due(trip, scope, venue) { soundness.is_sound(trip, venue, plan) })
    and if start == :around_those_placed { keeping.leaves_rightly_placed(trip, venue, plan) }
}

proof fn follows_no_later(trip: Trip, before: Trip, after: Trip, at: Size, venue: Venue) {
  require at < trip.venues().size and trip.venues()[..at + 1].has(venue)
  require before.differs_only_in_plans(trip)
    and after.differs_only_in_plan(before, trip.venues()[at])
  claim identical(after.plan_before(venue), before.plan_before(venue))

  prove if before.hotel_before(venue) is some(id) { trip.venues()[at] != :hotel(id) }
}

proof fn stays_sound(before: Trip, after: Trip, venue: Venue, plan: Plan) {
  require after.differs_only_in_plans(before) and identical(after.plan(venue).places, plan.places)
  require identical(after.plan(venue), before.plan(venue)) or identical(after.plan(venue), plan)
  claim if soundness.is_sound(before, venue, plan) { soundness.is_sound(after, venue, plan) }
}

spec fn is_loss(before: Trip, after: Trip, loss: Loss) -> Bool {
  before.plan(loss.venue).seats.has(loss.id)
    and not after.plan(loss.venue).seats.has(loss.id)
    and before.web.travelers.get(loss.id)?.name == loss.name
}

fn losses_between(before: Trip, after: Trip) -> List<Loss> {
  claim every loss: Loss { result.has(loss) == is_loss(before, after, loss) }

  venues = before.venues()
  var losses = List<Loss>()
  for done, venue in venues {
    invariant every loss: Loss {
      losses.has(loss) == (venues[..done].has(loss.venue) and is_loss(before, after, loss))
    }

    losses.append(losses_in(before, after, venue))
  }

  losses
}

fn losses_in(before: Trip, after: Trip, venue: Venue) -> List<Loss> {
  claim every loss: Loss {
    result.has(loss) == (loss.venue == venue and is_loss(before, after, loss))
  }

  before.everyone()
    .filter(id => before.plan(venue).seats.has(id) and not after.plan(venue).seats.has(id))
    .map(id => Loss { venue, id, name: before.web.travelers[id].name })
}
