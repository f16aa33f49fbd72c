// Chooses where travelers stand on the web.
import ../rules/web { Spot, Web }
import ./geometry { Box, Point }

const columns = 9
const spacing = 125.0

// Spots for newcomers, in reading order from the web's top left corner, and clear of everyone
// there.
pub fn free_spots(web: Web, count: Size) -> List<Spot> {
  taken = web.travelers.map((_, traveler) => Point.at(traveler.spot))
  corner = Box.around(taken)
  across = max(columns, (F64(taken.size + count) * 1.5).sqrt().to_int_clamped(0, 1000))
  var spots = List<Spot>(), cell = 0
  while spots.size < count {
    point = Point {
      x: corner.x + F64(cell % across) * spacing,
      y: corner.y + F64(cell / across) * spacing,
    }

    if taken.all(other => other.distance_to(point) >= spacing * 0.9) {
      spots.push(Spot.near(point.x, point.y))
    }

    cell += 1
  }

  spots
}
