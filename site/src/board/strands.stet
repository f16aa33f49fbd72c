// The lines that ties are drawn as.
import ../rules/standing { Standing }
import ../rules/trip { Trip }
import ../rules/venue { HotelId, Venue }
import ../rules/web { Need, Pair, Relation, Space, Tie, TravelerId }
import ./geometry { Point }

// A tie that asks for both a room and a bus is drawn as two strands, which bow apart. Only the
// first carries the mark for its relation.
pub data Strand { pair: Pair, space: Space, need: Need, is_parted: Bool, bow: F64, mark: Relation? }

// A room tie is shown as it stands in this hotel.
pub fn of_web(trip: Trip, hotel: HotelId) -> List<Strand> {
  var strands = List<Strand>()
  for pair, tie in trip.web.ties {
    var spaces = Space.all.filter(space => tie.need(space) != :free)
    if spaces.is_empty() { spaces.push(:room) }
    for at, space in spaces {
      var strand = Strand {
        pair,
        space,
        need: tie.need(space),
        is_parted: false,
        bow: if spaces.size == 1 { 0.0 } else if at == 0 { 10.0 } else { -10.0 },
        mark: if at == 0 { tie.relation } else { none },
      }

      strand.is_parted = [Venue.hotel(hotel), Venue.bus].any(venue => {
        strand.binds(trip, venue.space()) and standing.standing(trip, venue, pair) == :parted
      })

      strands.push(strand)
    }
  }

  strands
}

// Only the ties that ask something of this space. Long ones bow, to clear the figures in between.
pub fn of_plan(trip: Trip, venue: Venue, points: Map<TravelerId, Point>) -> List<Strand> {
  space = venue.space()
  trip.web.ties.filter_map((pair, tie) => {
    need = standing.demand(trip, tie, space)
    if need == :free { return none }
    is_parted = standing.standing(trip, venue, pair) == :parted
    is_long = points[pair.first].distance_to(points[pair.second]) > 150.0
    Strand { pair, space, need, is_parted, bow: if is_long { 44.0 } else { 0.0 }, mark: none }
  })
}

// Whether a line is cut when this plan parts its ends. A firm room tie also stands for the bus that
// the two of them may have to share.
pub fn Strand.binds(self, trip: Trip, space: Space) -> Bool {
  if @space == space { return @need != :free }
  @space == :room and @need == :must and trip.rules.roommates_ride_together
}
