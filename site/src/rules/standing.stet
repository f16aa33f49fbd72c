// How each tie fares in a plan, and how it would fare if a group were moved.
import ./plan { PlaceId }
import ./rooming { Breach }
import ./trip { Trip }
import ./venue { Venue }
import ./web { Need, Pair, Space, Tie, TravelerId }

// A tie is waiting while neither of its ends is placed, and parted as soon as they differ.
pub type Standing = waiting | kept | parted

pub fn standing(trip: Trip, venue: Venue, pair: Pair) -> Standing {
  first = trip.plan(venue).place_of(pair.first)
  if first != trip.plan(venue).place_of(pair.second) { return :parted }
  if first is none { :waiting } else { :kept }
}

// What a tie asks of a space under the trip's rules, which may be more than was drawn.
pub fn demand(trip: Trip, tie: Tie, space: Space) -> Need {
  if trip.is_firm(tie, space) { :must } else { tie.need(space) }
}

// It was drawn as "would like", and the rules don't make it firm.
pub spec fn is_wish(trip: Trip, tie: Tie, space: Space) -> Bool {
  (if space == :room { tie.room } else { tie.bus }) == :wish and not trip.is_firm(tie, space)
}

pub fn wishes(trip: Trip, space: Space) -> List<Pair> {
  claim result == trip.web.ties.filter((_, tie) => is_wish(trip, tie, space)).keys()
  claim every pair, tie in trip.web.ties { result.has(pair) == is_wish(trip, tie, space) }
  claim every pair in result { trip.web.ties.has(pair) }

  trip.web.ties.filter((_, tie) => demand(trip, tie, space) == :wish).keys()
}

pub fn unmet_wishes(trip: Trip, venue: Venue) -> List<Pair> {
  claim every pair in result { trip.web.ties.has(pair) }
  claim every pair, tie in trip.web.ties {
    seats = trip.plan(venue).seats
    is_met = seats.has(pair.first) and seats.get(pair.first) == seats.get(pair.second)
    result.has(pair) == (is_wish(trip, tie, venue.space()) and not is_met)
  }

  wishes(trip, venue.space()).filter(pair => standing(trip, venue, pair) != :kept)
}

pub fn broken_ties(trip: Trip, venue: Venue) -> List<Pair> {
  claim every pair in result { trip.web.ties.has(pair) }
  claim every pair, tie in trip.web.ties {
    seats = trip.plan(venue).seats
    result.has(pair)
      == (trip.is_firm(tie, venue.space()) and seats.get(pair.first) != seats.get(pair.second))
  }

  trip.firm_pairs(venue.space()).filter(pair => standing(trip, venue, pair) == :parted)
}

// The firm ties and the wishes of a group that an arrangement would part.
pub data Cut { firm: List<Pair>, wished: List<Pair> }

pub fn Cut.has(self, pair: Pair) -> Bool { @firm.has(pair) or @wished.has(pair) }

fn cut_where(trip: Trip, space: Space, is_parted: pure fn(Pair) -> Bool) -> Cut {
  Cut {
    firm: trip.firm_pairs(space).filter(is_parted),
    wished: wishes(trip, space).filter(is_parted),
  }
}

// What it would cut to give a group a room or a bus of its own.
pub fn cut_around(trip: Trip, space: Space, group: Set<TravelerId>) -> Cut {
  claim every pair in result.firm + result.wished { trip.web.ties.has(pair) }
  claim every pair, tie in trip.web.ties {
    crosses = group.has(pair.first) != group.has(pair.second)
    result.firm.has(pair) == (crosses and trip.is_firm(tie, space))
      and result.wished.has(pair) == (crosses and is_wish(trip, tie, space))
  }

  cut_where(trip, space, pair => group.has(pair.first) != group.has(pair.second))
}

pub data Outcome { fits: Bool, cut: Cut, breaches: List<Breach> }

// What would come of moving a group to a place, or to none.
pub fn preview(trip: Trip, venue: Venue, group: Set<TravelerId>, target: PlaceId?) -> Outcome {
  claim every pair in result.cut.firm + result.cut.wished {
    trip.web.ties.has(pair) and (group.has(pair.first) or group.has(pair.second))
  }

  plan = trip.plan(venue)
  cut = cut_where(trip, venue.space(), pair => {
    if group.has(pair.first) and group.has(pair.second) {
      // A firm tie can wait while both its ends are unplaced, but a wish is no longer met.
      return target is none
        and standing(trip, venue, pair) == :kept
        and not trip.is_firm(trip.web.ties[pair], venue.space())
    }

    outsider = if group.has(pair.first) { pair.second } else { pair.first }
    group.has(pair.first) != group.has(pair.second) and plan.place_of(outsider) != target
  })

  id = target else return Outcome { fits: true, cut, breaches: [] }
  place = plan.places.get(id) else return Outcome { fits: false, cut, breaches: [] }
  breaches = trip.breaches(venue.space(), place, plan.list_with(trip.everyone(), id, group))
  Outcome { fits: plan.can_hold(group, id), cut, breaches }
}

// The preview names exactly those of the group's firm ties that the move then leaves broken.
pub proof fn preview_is_true(
  trip: Trip,
  venue: Venue,
  group: Set<TravelerId>,
  target: PlaceId?,
  pair: Pair,
) {
  require trip.has(venue) and every id in group { trip.web.travelers.has(id) }
  require trip.web.ties.has(pair) and (group.has(pair.first) or group.has(pair.second))

  spec outcome = preview(trip, venue, group, target)
  spec after = moved(trip, venue, group, target)
  claim if outcome.fits {
    outcome.cut.firm.has(pair) == broken_ties(after, venue).has(pair)
  }
}

// It names exactly those of the group's wishes that the move leaves apart, or turns from met to
// unmet.
pub proof fn preview_of_wishes_is_true(
  trip: Trip,
  venue: Venue,
  group: Set<TravelerId>,
  target: PlaceId?,
  pair: Pair,
) {
  require trip.has(venue) and every id in group { trip.web.travelers.has(id) }
  require trip.web.ties.has(pair) and (group.has(pair.first) or group.has(pair.second))

  spec outcome = preview(trip, venue, group, target)
  spec after = moved(trip, venue, group, target)
  spec seats = after.plan(venue).seats
  spec is_left_apart = is_wish(trip, trip.web.ties[pair], venue.space())
    and seats.get(pair.first) != seats.get(pair.second)
  spec is_lost = unmet_wishes(after, venue).has(pair) and not unmet_wishes(trip, venue).has(pair)
  claim if outcome.fits { outcome.cut.wished.has(pair) == (is_left_apart or is_lost) }
}

// It names the rules that the room then breaks, and says that the group fits just if it does.
pub proof fn preview_of_place_is_true(
  trip: Trip,
  venue: Venue,
  group: Set<TravelerId>,
  id: PlaceId,
) {
  require every member in group { trip.web.travelers.has(member) }
  require trip.plan(venue).places.has(id)

  spec outcome = preview(trip, venue, group, id)
  spec after = moved(trip, venue, group, id)
  claim outcome.fits == trip.plan(venue).can_hold(group, id)
  claim if outcome.fits and venue != :bus {
    outcome.breaches
      == after.rules.breaches(after.web, after.plan(venue).places[id], after.list(venue, id))
  }
}

fn moved(trip: Trip, venue: Venue, group: Set<TravelerId>, target: PlaceId?) -> Trip {
  var after = trip
  _ = after.move(venue, group, target)
  after
}
