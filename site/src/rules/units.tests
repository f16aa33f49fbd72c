type Number = Int where 0 <= it <= 7

fn ids(numbers: [Int]) -> List<TravelerId> { numbers.map(n => TravelerId(n)) }

fn pairs(ends: [(Int, Int)]) -> List<Pair> {
  ends.filter_map(((a, b)) => Pair.between(TravelerId(a), TravelerId(b)))
}

test "ties merge through whoever they share, in whatever order they were drawn" {
  units = merge(ids([0, 1, 2, 3, 4]), pairs([(3, 4), (0, 2), (2, 4)]))
  expect units.map(unit => unit.members) == [ids([0, 2, 4, 3]), ids([1])]
  expect units[0].chain.map(link => link.pair) == pairs([(0, 2), (2, 4), (3, 4)])
}

test "cutting a tie splits a unit, unless the tie is in a ring" {
  firm = pairs([(0, 1), (1, 2), (0, 2), (2, 3), (3, 4), (5, 6)])
  unit = copy merge(ids([0, 1, 2, 3, 4, 5, 6]), firm)[0]
  expect unit.chain.map(link => unit.split_without(firm, link)) == [none, none, (3, 2), (4, 1)]
}

test "the parts that are promised are the units that a cut leaves" (ends: List<(Number, Number)>) {
  everyone = List.filled_by(8, n => TravelerId(n))
  firm = Set.of(pairs(ends.map(((a, b)) => (Int(a), Int(b))))).keys()
  for unit in merge(everyone, firm) {
    for link in unit.chain {
      after = merge(everyone, firm.filter(pair => pair != link.pair))
      near = after.first_where(it => it.members.has(link.from)) else panic("everyone has a unit")
      far = after.first_where(it => it.members.has(link.to)) else panic("everyone has a unit")
      expect unit.split_without(firm, link)
        == if near == far { none } else { some((near.size(), far.size())) }
    }
  }
}
