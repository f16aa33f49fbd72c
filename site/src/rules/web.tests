fn woman(name: Name) -> Traveler { Traveler { name, sex: :woman, age: 50 } }

fn pair_of(a: TravelerId, b: TravelerId) -> Pair { Pair.between(a, b) else panic("they differ") }

test "a pair has one tie, whichever end it's drawn from" {
  var web = Web()
  siti = web.add(woman("Siti"))
  dewi = web.add(woman("Dewi"))
  web.tie(pair_of(siti, dewi), Tie { room: :wish })
  web.tie(pair_of(dewi, siti), Tie { relation: :family, room: :must })
  expect web.ties.values() == [Tie { relation: :family, room: :must }]
  expect web.are_family(siti, dewi) and web.are_family(dewi, siti)
  expect Pair.between(siti, siti) is none
}

test "a traveler who leaves takes only their own ties, and a newcomer replaces nobody" {
  var web = Web()
  siti = web.add(woman("Siti"))
  dewi = web.add(woman("Dewi"))
  rina = web.add(woman("Rina"))
  web.tie(pair_of(siti, dewi), Tie {})
  web.tie(pair_of(dewi, rina), Tie {})
  web.remove(siti)
  _ = web.add(woman("Ani"))
  expect web.ties.keys() == [pair_of(dewi, rina)]
  expect web.travelers.values().map(it => it.name) == ["Dewi", "Rina", "Ani"]
}
