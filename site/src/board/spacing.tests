import ../rules/example

test "newcomers stand clear of everyone, and of each other" {
  web = each(copy example.trip().web, Web())
  points = free_spots(web, 40).map(spot => Point.at(spot))
  taken = web.travelers.map((_, traveler) => Point.at(traveler.spot))
  expect points.size == 40
  for at, point in points {
    expect (taken + points[..at]).all(other => other.distance_to(point) > 100.0)
  }
}
