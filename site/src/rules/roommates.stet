// How many of those who shared a room in the hotel before still do.
import ./plan { Plan }
import ./web { TravelerId }

// The pairs who share a room in `previous`, and in `plan` too. Each is counted from its lower id.
pub fn kept(previous: Plan, plan: Plan) -> i128 {
  claim never panics

  previous.seats.keys().sum(guest => i128(kept_by(previous, plan, guest)))
}

// How many pairs share a room. A plan keeps all of its own, so that's `kept` of it and itself.
pub fn pairs_in(plan: Plan) -> i128 { kept(plan, plan) }

fn kept_by(previous: Plan, plan: Plan, guest: TravelerId) -> Size {
  (before, after) = (previous.place_of(guest), plan.place_of(guest))
  previous.seats.count((other, room) => {
    room == before and guest < other and after is not none and plan.place_of(other) == after
  })
}

// Whoever shares a room in `fewer` does in `more`, so that keeps as many pairs.
pub proof fn kept_grows(previous: Plan, fewer: Plan, more: Plan) {
  require every a, room in fewer.seats {
    more.seats.has(a) and every b, other in fewer.seats {
      if other == room { more.seats.get(b) == more.seats.get(a) }
    }
  }

  claim kept(previous, more) >= kept(previous, fewer)

  prove every guest in previous.seats.keys() {
    kept_by(previous, more, guest) >= kept_by(previous, fewer, guest)
  }
}
