// The travelers, and the ties between them.
import json { Json }
import unicode

pub type TravelerId = distinct Int

pub type Name = Text
  where not it.is_blank() and it.size <= 200, "Give a name, of up to 200 letters."

pub type Age = Int where 0 <= it <= 120, "An age is from 0 to 120."
pub type Sex = woman | man

pub fn name_from(typed: Str) -> Name? { Name.of(unicode.trim(typed)) }

// A form hands over a name as it was typed. A Name isn't blank, so trimming still leaves one.
pub fn trimmed(name: Name) -> Name { name_from(name) else name }

pub const farthest = 100_000

// Where the agent has drawn a traveler.
pub type Coordinate = Int where -farthest <= it <= farthest
pub data Spot { x: Coordinate = 0, y: Coordinate = 0 }

pub fn Spot.near(x: F64, y: F64) -> Spot {
  Spot {
    x: x.round().to_int_clamped(-farthest, farthest),
    y: y.round().to_int_clamped(-farthest, farthest),
  }
}

pub data Traveler {
  name: Name,
  sex: Sex,
  age: Age,
  uses_wheelchair: Bool = false,
  spot: Spot = Spot {},
}

// The two things that travelers share.
pub table Space | plural: Str | title: Str | slot: Str {
  room          | "rooms"     | "Room"     | "bed"
  bus           | "buses"     | "Bus"      | "seat"
}

// How much two travelers need to share a space. A tie that's a `must` is called firm.
pub type Need = free | wish | must
pub type Relation = family | helper | companion

pub data Tie { relation: Relation = :companion, room: Need = :free, bus: Need = :free }

pub fn Tie.need(self, space: Space) -> Need {
  match space {
    :room => @room
    :bus => @bus
  }
}

pub fn Tie.with_need(self, space: Space, need: Need) -> Tie {
  match space {
    :room => Tie { ..self, room: need }
    :bus => Tie { ..self, bus: need }
  }
}

// Two different travelers. They're kept in order, so that a pair can have only one tie.
pub data Pair { first: TravelerId, second: TravelerId } where first < second

pub fn Pair.between(a: TravelerId, b: TravelerId) -> Pair? {
  if a == b { return none }
  if a < b { Pair { first: a, second: b } } else { Pair { first: b, second: a } }
}

pub fn Pair.has(self, id: TravelerId) -> Bool { @first == id or @second == id }

pub fn Pair.other_than(self, id: TravelerId) -> TravelerId {
  if @first == id { @second } else { @first }
}

pub type Web {
  pub readonly travelers: Map<TravelerId, Traveler> = Map(),
  pub readonly ties: Map<Pair, Tie> = Map(),
}
  // No tie leads to someone who has left the group.
  claim every pair, _ in @ties { @travelers.has(pair.first) and @travelers.has(pair.second) }

pub Web is Json

pub fn Web.new() -> Web { Web {} }

pub fn Web.add(edit self, traveler: Traveler) -> TravelerId {
  claim not (old @travelers).has(result) and @travelers.get(result) == traveler
  claim every id: TravelerId {
    id == result or @travelers.get(id) == (old @travelers).get(id)
  }

  var number = @travelers.size
  while @travelers.has(TravelerId(number)) { number += 1 }
  @travelers[TravelerId(number)] = traveler
  TravelerId(number)
}

// Does nothing if the traveler has left, as they may have in another tab.
pub fn Web.update(edit self, id: TravelerId, traveler: Traveler) {
  if @travelers.has(id) { @travelers[id] = traveler }
}

pub fn Web.remove(edit self, id: TravelerId) {
  claim not @travelers.has(id)
  claim every other, traveler in old @travelers { other == id or @travelers.get(other) == traveler }
  claim every pair, tie in old @ties { pair.has(id) or @ties.get(pair) == tie }

  @ties.retain((pair, _) => not pair.has(id))
  @travelers.retain((other, _) => other != id)
}

pub fn Web.tie(edit self, pair: Pair, tie: Tie) {
  if @travelers.has(pair.first) and @travelers.has(pair.second) { @ties[pair] = tie }
}

pub fn Web.untie(edit self, pair: Pair) { @ties.retain((other, _) => other != pair) }

pub fn Web.are_family(self, a: TravelerId, b: TravelerId) -> Bool {
  pair = Pair.between(a, b) else return false
  @ties.get(pair) is some(tie) and tie.relation == :family
}
