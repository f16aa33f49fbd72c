// Where everything on the board is drawn.
import math
import ../rules/plan { PlaceId }
import ../rules/trip { Trip }
import ../rules/venue { Venue }
import ../rules/web { TravelerId }
import ./geometry { Box, Point }

// The room that a figure and its name take up.
const pitch = 92.0
const gap = 26.0

pub type Shape = circle | coach | tray

// A room, a bus, or the tray for those who are unplaced. `slots` are its beds or seats, and its
// guests take the first of them.
pub data Zone {
  place: PlaceId?,
  shape: Shape,
  box: Box,
  slots: List<Point>,
  guests: List<TravelerId>,
}

// A little outside counts too, which takes in the title on its top edge.
pub fn Zone.contains(self, point: Point) -> Bool {
  slack = gap / 2.0
  middle = @box.middle()
  if @shape == :circle { return point.distance_to(middle) <= @box.width / 2.0 + slack }
  (point.x - middle.x).abs() <= @box.width / 2.0 + slack
    and (point.y - middle.y).abs() <= @box.height / 2.0 + slack
}

pub data Scene { points: Map<TravelerId, Point>, zones: List<Zone> = [], bounds: Box }

// Each traveler is where the agent drew them.
pub fn of_web(trip: Trip) -> Scene {
  points = Map.of(trip.everyone(), id => (id, Point.at(trip.web.travelers[id].spot)))
  Scene { points, bounds: with_margin(Box.around(points.values()), 140.0) }
}

// Each traveler is in their room or bus, beside the others of their unit.
pub fn of_plan(trip: Trip, venue: Venue) -> Scene {
  plan = trip.plan(venue)
  by_unit = trip.units(venue.space()).flat_map(unit => unit.members)
  var zones = plan.places.map((id, place) => {
    guests = plan.list(by_unit, id)
    if venue == :bus { bus(id, place.capacity, guests) } else { room(id, place.capacity, guests) }
  })

  for at, shift in geometry.shelve(zones.map(zone => zone.box), gap, 1.8) { zones[at].shift(shift) }

  zones.push(tray_under(extent(zones), plan.list(by_unit, none)))
  var points = Map<TravelerId, Point>()
  for zone in zones {
    for at, guest in zone.guests { points[guest] = zone.slots[at] }
  }

  Scene { points, bounds: with_margin(extent(zones), 60.0), zones }
}

// The beds stand in a ring.
fn room(id: PlaceId, beds: Size, guests: List<TravelerId>) -> Zone {
  step = math.tau / F64(beds)
  ring = if beds == 1 { 0.0 } else { pitch / 2.0 / (step / 2.0).sin() }
  radius = max(ring + 58.0, 80.0)
  slots = List.filled_by(beds, at => {
    angle = step * (F64(at) - 0.5)
    Point { x: radius + ring * angle.sin(), y: radius - 6.0 - ring * angle.cos() }
  })

  Zone { place: id, shape: :circle, box: Box.sized(radius * 2.0, radius * 2.0), slots, guests }
}

// The seats snake up and down from the back, so that those who follow each other are side by side.
fn bus(id: PlaceId, seats: Size, guests: List<TravelerId>) -> Zone {
  abreast = if seats > 20 { 4 } else { min(seats, 2) }
  slots = List.filled_by(seats, at => {
    row = at / abreast
    across = if row % 2 == 0 { at % abreast } else { abreast - 1 - at % abreast }
    Point { x: 66.0 + F64(row) * pitch, y: 56.0 + F64(across) * pitch }
  })

  box = Box.sized(F64(seats.ceil_div(abreast)) * pitch + 100.0, F64(abreast) * pitch + 34.0)
  Zone { place: id, shape: :coach, box, slots, guests }
}

fn tray_under(above: Box, guests: List<TravelerId>) -> Zone {
  width = max(above.width, 10.0 * pitch)
  columns = (width / pitch).to_int_clamped(1, 1000)
  slots = List.filled_by(guests.size, at => {
    Point {
      x: (F64(at % columns) + 0.5) * width / F64(columns),
      y: 50.0 + F64(at / columns) * 80.0,
    }
  })

  height = F64(max(guests.size.ceil_div(columns), 1)) * 80.0 + 26.0
  var tray = Zone { place: none, shape: :tray, box: Box.sized(width, height), slots, guests }
  tray.shift(Point { x: above.middle().x - width / 2.0, y: above.y + above.height + gap * 1.5 })
  tray
}

fn Zone.shift(edit self, by: Point) {
  @box = @box.shifted(by)
  for edit slot in @slots { slot = slot.shifted(by.x, by.y) }
}

fn extent(zones: [Zone]) -> Box { Box.around(zones.flat_map(zone => zone.box.corners())) }

// The least size keeps a small group from being drawn huge.
fn with_margin(box: Box, margin: F64) -> Box {
  box.resized(max(box.width + margin, 900.0), max(box.height + margin, 600.0))
}
