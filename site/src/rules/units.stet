// Merges firm ties into units: the travelers who can only be placed together.
import graph
import ./web { Pair, TravelerId }

// A firm tie, followed from someone who is in a unit already to someone whom it pulls in.
pub data Link { pair: Pair, from: TravelerId, to: TravelerId }
  where pair.has(from) and pair.has(to) and from != to

pub type Unit { pub readonly members: List<TravelerId>, pub readonly chain: List<Link> }
  // The chain binds the whole unit: each member after the first is linked to an earlier one.
  claim @members.size == @chain.size + 1
  claim every at, link in @chain {
    link.to == @members[at + 1] and @members[..at + 1].has(link.from)
  }
  // Nobody is counted twice.
  claim every later in 0..@members.size {
    every earlier in 0..later { @members[earlier] != @members[later] }
  }

pub fn Unit.size(self) -> Size { @members.size }

// No firm tie leads out of the unit.
pub spec fn is_whole(unit: Unit, firm: [Pair]) -> Bool {
  every pair in firm {
    unit.members.has(pair.first) == unit.members.has(pair.second)
  }
}

spec fn is_closed(travelers: Set<TravelerId>, firm: [Pair]) -> Bool {
  every pair in firm { travelers.has(pair.first) == travelers.has(pair.second) }
}

pub fn merge(everyone: [TravelerId], firm: [Pair]) -> List<Unit> {
  claim every id in everyone { result.count(unit => unit.members.has(id)) == 1 }
  claim every unit in result { is_whole(unit, firm) and everyone.has(unit.members[0]) }
  claim every unit in result {
    every link in unit.chain { firm.has(link.pair) }
  }

  var units = List<Unit>(), merged = Set<TravelerId>()
  for id in everyone {
    invariant every other: TravelerId {
      units.count(unit => unit.members.has(other)) == if merged.has(other) { 1 } else { 0 }
    }

    if not merged.has(id) { units.push(grow(id, firm, edit merged)) }
  }

  units
}

// Follows firm ties from `start` until none leads any further.
fn grow(start: TravelerId, firm: [Pair], edit merged: Set<TravelerId>) -> Unit {
  proved require is_closed(merged, firm) and not merged.has(start)
  claim result.members[0] == start and is_whole(result, firm) and is_closed(merged, firm)
  claim every link in result.chain { firm.has(link.pair) }
  claim every id: TravelerId {
    merged.has(id) == ((old merged).has(id) or result.members.has(id))
  }

  claim every id in result.members { not (old merged).has(id) }

  claim terminates

  var unit = Unit { members: [start], chain: [] }
  merged.add(start)
  while firm.first_where(it => merged.has(it.first) != merged.has(it.second)) is some(pair) {
    decreases firm.count(it => not (merged.has(it.first) and merged.has(it.second)))
    invariant every id: TravelerId {
      merged.has(id) == ((old merged).has(id) or unit.members.has(id))
    }

    invariant every id in unit.members { not (old merged).has(id) }

    from = if merged.has(pair.first) { pair.first } else { pair.second }
    link = Link { pair, from, to: pair.other_than(from) }
    merged.add(link.to)
    unit.extend(link)
  }

  unit
}

fn Unit.extend(edit self, link: Link) {
  proved require @members.has(link.from) and not @members.has(link.to)
  claim @members == old @members + [link.to] and @chain == old @chain + [link]

  @members.push(link.to)
  @chain.push(link)
}

// The sizes of the two parts that a unit would fall into without one of its ties, or none if other
// ties would still hold it together.
pub fn Unit.split_without(self, firm: [Pair], cut: Link) -> (Size, Size)? {
  members = Set.of(@members)
  edges = firm.filter(pair => pair != cut.pair).filter_map(pair => {
    (try members.position(pair.first), try members.position(pair.second))
  })

  rest = graph.Graph.from_edges(members.size, edges) else panic("every edge joins two members")
  parts = rest.connected_components()
  side = parts.labels[members.position(cut.from) else panic("the cut is one of the unit's ties")]
  near = parts.labels.count(label => label == side)
  if near == members.size { none } else { (near, members.size - near) }
}
