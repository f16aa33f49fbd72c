import ../rules/example

test "newcomers stand clear of everyone, and of each other" {
  web = each(copy example.trip().web, Web())
  points = free_spots(web, 40).map(spot => Point.at(spot))
  taken = web.travelers.map((_, traveler) => Point.at(traveler.spot))
  expect points.size == 40
  for at, point in points {
    expect (taken + points[..at]).all(other => other.distance_to(point) > 100.0)
  }
}

type Who = Int where 0 <= it <= 29

test "tidying gives everyone a spot of their own, however they're tied" (extra: List<(Who, Who)>) {
  var trip = example.trip()
  for (a, b) in extra {
    if Pair.between(TravelerId(a), TravelerId(b)) is some(pair) { trip.tie(pair, web.Tie {}) }
  }

  points = tidied(trip.web).values().map(spot => Point.at(spot))
  expect points.size == 30
  for at, point in points {
    expect points[..at].all(other => other.distance_to(point) > 60.0)
  }
}

test "tidying makes the example's ties short" {
  tangled = copy example.trip().web
  spots = tidied(tangled)
  expect tangled.ties.all(
    (pair, _) => Point.at(spots[pair.first]).distance_to(Point.at(spots[pair.second])) < 170.0
  )
}
