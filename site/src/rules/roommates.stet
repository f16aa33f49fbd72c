// Who shared a room in the hotel before, and how many of those pairs a plan keeps together.
import ./plan { Plan }
import ./web { Pair, TravelerId }

// Each two travelers who share a room, once.
pub fn pairs(plan: Plan) -> List<Pair> {
  claim every pair: Pair { result.has(pair) == plan.are_together(pair) }

  guests = plan.seats.keys()
  plan.places.keys().flat_map(room => pairs_among(plan.list(guests, room)))
}

fn pairs_among(guests: [TravelerId]) -> List<Pair> {
  claim every pair: Pair { result.has(pair) == (guests.has(pair.first) and guests.has(pair.second)) }

  guests.flat_map(first => guests.filter(it => first < it).map(second => Pair { first, second }))
}

// How many of the pairs who share a room in `previous` share one in `plan` too.
pub fn kept(previous: Plan, plan: Plan) -> Size {
  pairs(previous).count(pair => plan.are_together(pair))
}
