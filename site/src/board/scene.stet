// Where everything on the board is drawn.
import ../rules/trip { Trip }
import ../rules/web { TravelerId }
import ./geometry { Box, Point }

pub data Scene { points: Map<TravelerId, Point>, bounds: Box }

// Each traveler is where the agent drew them.
pub fn of_web(trip: Trip) -> Scene {
  points = Map.of(trip.everyone(), id => (id, Point.at(trip.web.travelers[id].spot)))
  Scene { points, bounds: with_margin(Box.around(points.values())) }
}

// The least size keeps a small group from being drawn huge.
fn with_margin(box: Box) -> Box {
  box.resized(max(box.width + 140.0, 900.0), max(box.height + 140.0, 600.0))
}
