// Suggests rooms or buses: the search proposes, and only what's allowed is admitted.
import ./admit
import ./keeping
import ./packing { Piece, Puzzle }
import ./plan { PlaceId, Plan }
import ./standing
import ./trading
import ./trip { Trip }
import ./units { Unit }
import ./web { Name, Space, TravelerId }

// With `around_those_placed`, a unit stays where it is, so long as it's allowed there. With
// `afresh` the present plan is built on only if starting from nothing does worse.
pub type Start = afresh | around_those_placed

// A different seed may give a different plan that's just as good.
pub fn suggest(trip: Trip, space: Space, start: Start, seed: Int) -> Plan {
  claim admit.is_sound(trip, space, result) and admit.is_full(trip, space, result)
  claim if start == :around_those_placed { keeping.leaves_rightly_placed(trip, space, result) }

  // However many wishes it costs, an elder gets a place before someone younger does.
  claim trading.puts_elders_first(
    trip,
    space,
    result,
    if start == :afresh { Plan() } else { keeping.keepable(trip, space) },
  )

  // Asking is never a step back from what's rightly placed already.
  claim trip.everyone().count(id => result.seats.has(id))
    >= trip.everyone().count(id => keeping.is_rightly_placed(trip, space, id))
  claim worth(trip, space, result) >= worth(trip, space, keeping.keepable(trip, space))

  // The page can't be used while this runs.
  claim terminates

  kept = keeping.keepable(trip, space)
  prove every id in trip.everyone() {
    if keeping.is_rightly_placed(trip, space, id) { kept.seats.has(id) }
  }

  prove worth(trip, space, kept).0
    >= trip.everyone().count(id => keeping.is_rightly_placed(trip, space, id))

  // The search can miss a plan as good as the present one.
  if start == :afresh {
    fresh = completed(trip, space, trip.plan(space).emptied(), Plan(), seed)
    if worth(trip, space, fresh) >= worth(trip, space, kept) { return fresh }
  }

  completed(trip, space, kept, if start == :afresh { Plan() } else { kept }, seed)
}

// Places whoever can be placed around those who are in `kept`. They may then have to give way to
// elders, unless they're in `fixed` too.
fn completed(trip: Trip, space: Space, kept: Plan, fixed: Plan, seed: Int) -> Plan {
  proved require admit.is_sound(trip, space, kept) and admit.moves_nobody(fixed, kept)
  claim admit.is_sound(trip, space, result) and admit.is_full(trip, space, result)
  claim admit.moves_nobody(fixed, result) and trading.puts_elders_first(trip, space, result, fixed)
  claim worth(trip, space, result) >= worth(trip, space, kept)

  var plan = kept
  admit.admit(trip, space, edit plan, propose(trip, space, kept, seed))
  admit.fill(trip, space, edit plan)
  proof adding_loses_nothing(trip, space, kept, plan)
  trading.trade(trip, space, edit plan, fixed)
  plan
}

proof fn adding_loses_nothing(trip: Trip, space: Space, fewer: Plan, more: Plan) {
  require every id, place in fewer.seats { more.seats.get(id) == place }

  spec before = worth(trip, space, fewer)
  spec after = worth(trip, space, more)
  claim after.0 >= before.0
  claim after.1 >= before.1
  claim after.2 >= before.2
}

// What a suggestion aims for, in order: people placed, elders placed and wishes met.
fn worth(trip: Trip, space: Space, plan: Plan) -> (Size, Size, Size) {
  (
    trip.everyone().count(id => plan.seats.has(id)),
    trip.everyone().count(id => plan.seats.has(id) and trip.rules.is_elder(trip.web, id)),
    standing.wishes(trip, space).count(pair => {
      plan.seats.has(pair.first) and plan.seats.get(pair.first) == plan.seats.get(pair.second)
    }),
  )
}

// A bed or a seat that someone has, and would be left without. It has their name too, so that a yes
// can't pass to a stranger who's given their id in another tab.
pub data Loss { space: Space, id: TravelerId, name: Name }

// All that Suggest and Place the rest do to a trip. If Place the rest would cause a loss that isn't
// among those `agreed` to, this changes nothing, and returns all the losses to ask about.
pub fn arrange(
  edit trip: Trip,
  spaces: [Space],
  start: Start,
  seed: Int,
  agreed: [Loss] = [],
) -> List<Loss> {
  claim if result.is_empty() {
    is_arranged(old trip, trip, spaces, start, seed)
      and every space in spaces { admit.is_sound(trip, space, trip.plan(space)) }
  } else {
    identical(trip, old trip)
  }

  // Place the rest leaves nobody newly without a bed or a seat, unless that was agreed to.
  claim if start == :around_those_placed {
    every space: Space {
      every id, _ in (old trip).plan(space).seats {
        trip.plan(space).seats.has(id)
          or agreed.has(Loss { space, id, name: (old trip).web.travelers[id].name })
      }
    }
  }

  // It asks only when it has to, and then about exactly those who would lose out.
  claim if not result.is_empty() {
    start == :around_those_placed
      and any loss in result { not agreed.has(loss) }
      and every loss: Loss {
        result.has(loss)
          == (spaces.has(loss.space)
            and is_loss(old trip, loss, suggest(old trip, loss.space, start, seed)))
      }
  }

  // The question says that their places break a firm tie or a rule.
  claim every loss in result { not keeping.is_rightly_placed(old trip, loss.space, loss.id) }

  rooms: Plan? = if spaces.has(:room) { suggest(trip, :room, start, seed) } else { none }
  buses: Plan? = if spaces.has(:bus) { suggest(trip, :bus, start, seed) } else { none }
  if start == :around_those_placed {
    beds: List<Loss> = if rooms is some(plan) { losses_in(trip, :room, plan) } else { [] }
    seats: List<Loss> = if buses is some(plan) { losses_in(trip, :bus, plan) } else { [] }
    if (beds + seats).any(loss => not agreed.has(loss)) { return beds + seats }
  }

  if rooms is some(plan) { trip.adopt(:room, plan) }
  if buses is some(plan) { trip.adopt(:bus, plan) }
  []
}

spec fn is_loss(trip: Trip, loss: Loss, next: Plan) -> Bool {
  trip.plan(loss.space).seats.has(loss.id)
    and not next.seats.has(loss.id)
    and trip.web.travelers.get(loss.id)?.name == loss.name
}

fn losses_in(trip: Trip, space: Space, next: Plan) -> List<Loss> {
  proved require keeping.leaves_rightly_placed(trip, space, next)
  claim every loss: Loss {
    result.has(loss) == (loss.space == space and is_loss(trip, loss, next))
  }

  claim every loss in result { not keeping.is_rightly_placed(trip, loss.space, loss.id) }
  claim every id, _ in trip.plan(space).seats {
    next.seats.has(id) or result.has(Loss { space, id, name: trip.web.travelers[id].name })
  }

  trip.everyone()
    .filter(id => trip.plan(space).seats.has(id) and not next.seats.has(id))
    .map(id => Loss { space, id, name: trip.web.travelers[id].name })
}

// Each plan that was asked for is the suggestion, and all the rest of the trip is as it was.
pub spec fn is_arranged(
  before: Trip,
  after: Trip,
  spaces: [Space],
  start: Start,
  seed: Int,
) -> Bool {
  rooms = if spaces.has(:room) { suggest(before, :room, start, seed) } else { before.rooms }
  buses = if spaces.has(:bus) { suggest(before, :bus, start, seed) } else { before.buses }
  identical(after.rooms, rooms)
    and identical(after.buses, buses)
    and identical(after.web, before.web)
    and after.rules == before.rules
    and after.name == before.name
    and after.id == before.id
}

fn propose(trip: Trip, space: Space, kept: Plan, seed: Int) -> List<(TravelerId, PlaceId)> {
  units = trip.units(space)
  var wanted = List<(TravelerId, PlaceId)>()
  for at, bin in packing.solve(puzzle_for(trip, space, units, kept), seed) {
    if bin is some(position) {
      wanted.push((units[at].members[0], kept.places.key_at(position)))
    }
  }

  wanted
}

fn puzzle_for(trip: Trip, space: Space, units: [Unit], kept: Plan) -> Puzzle {
  var pieces = units.map(unit => piece_for(trip, space, unit, units, kept))
  var piece_of = Map<TravelerId, Size>()
  for at, unit in units {
    for member in unit.members { piece_of[member] = at }
  }

  for pair in standing.wishes(trip, space) {
    (a, b) = (piece_of[pair.first], piece_of[pair.second])
    if a == b {
      pieces[a].own_wishes += 1
    } else {
      pieces[a].friends.push(b)
      pieces[b].friends.push(a)
    }
  }

  capacities = kept.places.map((_, place) => Int(place.capacity))
  Puzzle {
    pieces,
    capacities,
    most_elders: if space == :room { trip.rules.most_elders } else { none },
  }
}

fn piece_for(trip: Trip, space: Space, unit: Unit, units: [Unit], kept: Plan) -> Piece {
  Piece {
    size: unit.size(),
    elders: unit.members.count(id => trip.rules.is_elder(trip.web, id)),
    suits: kept.places.map((_, place) => trip.suits(space, place, unit.members)),
    clashes: units.map(other => {
      space == :room and trip.rules.clash(trip.web, unit.members, other.members)
    }),
    pinned_to: if kept.place_of(unit.members[0]) is some(id) {
      kept.places.position(id)
    } else {
      none
    },
  }
}
