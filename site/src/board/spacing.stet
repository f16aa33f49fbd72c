// Chooses where travelers stand on the web.
import random
import ../rules/units
import ../rules/web { Pair, Spot, TravelerId, Web }
import ./geometry { Box, Point }

const columns = 9
const spacing = 125.0
const closest = 90.0

// Spots for newcomers, in reading order from the web's top left corner, and clear of everyone
// there.
pub fn free_spots(web: Web, count: Size) -> List<Spot> {
  taken = web.travelers.map((_, traveler) => Point.at(traveler.spot))
  corner = Box.around(taken)
  across = max(columns, (F64(taken.size + count) * 1.5).sqrt().to_int_clamped(0, 1000))
  var spots = List<Spot>(), cell = 0
  while spots.size < count {
    point = Point {
      x: corner.x + F64(cell % across) * spacing,
      y: corner.y + F64(cell / across) * spacing,
    }

    if taken.all(other => other.distance_to(point) >= spacing * 0.9) {
      spots.push(Spot.near(point.x, point.y))
    }

    cell += 1
  }

  spots
}

// Redraws the web so that ties are short and seldom cross. Each cluster of tied travelers is laid
// out by itself, and the clusters are then set in rows, the largest first.
pub fn tidied(web: Web) -> Map<TravelerId, Spot> {
  pairs = web.ties.keys()
  clusters = units.merge(web.travelers.keys(), pairs).sorted_by(cluster => -cluster.size())
  drawings = clusters.map(cluster => leveled(spread_out(hops_between(cluster.members, pairs))))
  boxes = drawings
    .map(points => Box.around(points))
    .map(box => box.resized(box.width + 80.0, box.height + 70.0))
  var spots = Map<TravelerId, Spot>()
  for at, shift in geometry.shelve(boxes, 40.0, 1.5) {
    for member, point in drawings[at] {
      spots[clusters[at].members[member]] = Spot.near(point.x + shift.x, point.y + shift.y)
    }
  }

  spots
}

// How many ties lie between each two members of a cluster.
fn hops_between(members: [TravelerId], pairs: [Pair]) -> List<List<Int>> {
  inside = Set.of(members)
  neighbors = members.map(
    id => pairs
      .filter(pair => pair.has(id))
      .filter_map(pair => inside.position(pair.other_than(id)))
  )
  List.filled_by(members.size, start => {
    var hops = List.filled(members.size, 0), queue = Deque<Int>()
    queue.push_back(start)
    while queue.pop_front() is some(near) {
      for next in neighbors[near] {
        if next == start or hops[next] > 0 { continue }
        hops[next] = hops[near] + 1
        queue.push_back(next)
      }
    }

    hops
  })
}

// Nudges each two points toward a distance that suits their hops, by less and less. This is the
// method of Zheng, Pawar and Goodman, "Graph Drawing by Stochastic Gradient Descent".
fn spread_out(hops: [List<Int>]) -> List<Point> {
  var rng = random.new(1)
  var points = hops.map(_ => Point { x: rng.float() * spacing, y: rng.float() * spacing })
  var order = List.filled_by(hops.size, at => at)
  for round in 0..60 {
    pace = F64(hops.size * hops.size) * (0.01 / F64(hops.size * hops.size)).pow(F64(round) / 45.0)
    rng.shuffle(edit order)
    for at, a in order {
      for b in order[..at] {
        // Far ends are held closer than their hops say, which curls a long chain up.
        wanted = spacing * F64(hops[a][b]).pow(0.8)
        if points[a].distance_to(points[b]) < closest {
          nudge(edit points, a, b, closest * 1.1, 1.0)
        } else {
          nudge(edit points, a, b, wanted, min(pace / F64(hops[a][b] * hops[a][b]), 1.0))
        }
      }
    }
  }

  points
}

// Moves two points by a `share` of what would leave them `wanted` apart.
fn nudge(edit points: [Point], a: Int, b: Int, wanted: F64, share: F64) {
  distance = max(points[a].distance_to(points[b]), 0.001)
  pull = share * (distance - wanted) / distance / 2.0
  (x, y) = ((points[b].x - points[a].x) * pull, (points[b].y - points[a].y) * pull)
  points[a] = points[a].shifted(x, y)
  points[b] = points[b].shifted(-x, -y)
}

// Turns a drawing so that it's as low as it can be.
fn leveled(points: [Point]) -> List<Point> {
  turns = List.filled_by(36, step => {
    angle = (F64(step) * 5.0).to_radians()
    points.map(it => Point {
      x: it.x * angle.cos() - it.y * angle.sin(),
      y: it.x * angle.sin() + it.y * angle.cos(),
    })
  })

  turns.min_by(turned => Box.around(turned).height) else panic("there are 36")
}
