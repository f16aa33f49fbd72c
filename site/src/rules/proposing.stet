// Turns a trip into a Puzzle for the search, and the search's answer into a proposal to admit.
import ./packing { Piece, Puzzle }
import ./plan { Place, PlaceId, Plan }
import ./standing
import ./trip { Trip }
import ./units { Unit }
import ./venue { Venue }
import ./web { TravelerId }

// Those who are in `base` are pinned there. The search is told nothing of the locked places, or
// of those who are in them.
pub fn propose(
  trip: Trip,
  venue: Venue,
  previous: Plan,
  base: Plan,
  seed: Int,
) -> List<(TravelerId, PlaceId)> {
  units = trip.units(venue.space()).filter(unit => not base.is_locked_in(unit.members[0]))
  bins = base.places.filter((_, place) => not place.is_locked)
  var wanted = List<(TravelerId, PlaceId)>()
  for at, bin in packing.solve(puzzle_for(trip, venue, previous, units, bins, base), seed) {
    if bin is some(position) { wanted.push((units[at].members[0], bins.key_at(position))) }
  }

  wanted
}

fn puzzle_for(
  trip: Trip,
  venue: Venue,
  previous: Plan,
  units: [Unit],
  bins: Map<PlaceId, Place>,
  base: Plan,
) -> Puzzle {
  var pieces = units.map(unit => piece_for(trip, venue, unit, units, bins, base))
  var piece_of = Map<TravelerId, Size>()
  for at, unit in units {
    for member in unit.members { piece_of[member] = at }
  }

  for pair in standing.wishes(trip, venue.space()) {
    if base.is_locked_in(pair.first) or base.is_locked_in(pair.second) { continue }
    (a, b) = (piece_of[pair.first], piece_of[pair.second])
    if a == b {
      pieces[a].own_wishes += 1
    } else {
      pieces[a].friends.push(b)
      pieces[b].friends.push(a)
    }
  }

  var former_rooms = List<List<Size>>.filled(previous.places.size, [])
  for guest, room in previous.seats {
    if base.is_locked_in(guest) { continue }
    at = previous.places.position(room) else panic("every bed is in a room")
    former_rooms[at].push(piece_of[guest])
    pieces[piece_of[guest]].former_rooms.push(at)
  }

  capacities = bins.map((_, place) => Int(place.capacity))
  Puzzle {
    pieces,
    capacities,
    former_rooms,
    most_elders: if venue != :bus { trip.rules.most_elders } else { none },
  }
}

fn piece_for(
  trip: Trip,
  venue: Venue,
  unit: Unit,
  units: [Unit],
  bins: Map<PlaceId, Place>,
  base: Plan,
) -> Piece {
  Piece {
    size: unit.size(),
    elders: unit.members.count(id => trip.rules.is_elder(trip.web, id)),
    suits: bins.map((_, place) => trip.suits(venue.space(), place, unit.members)),
    clashes: units.map(other => {
      venue != :bus and trip.rules.clash(trip.web, unit.members, other.members)
    }),
    pinned_to: bin_of(base, unit, bins),
    present_bin: bin_of(trip.plan(venue), unit, bins),
  }
}

fn bin_of(plan: Plan, unit: Unit, bins: Map<PlaceId, Place>) -> Size? {
  bins.position(try plan.place_of(unit.members[0]))
}
