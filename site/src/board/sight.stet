// What the board shows of the trip.
import browser
import extra/gestures { Motion }
import ../focus
import ../rules/venue { Venue }
import ../store
import ./geometry { Box, Point }
import ./scene
import ./strands

// The width of the closest view, which has room for a few figures.
const narrowest = 240.0

pub live drawn = match focus.layout {
  some(venue) => scene.of_plan(store.trip, venue)
  none => scene.of_web(store.trip)
}

pub live threads = match focus.layout {
  some(venue) => strands.of_plan(store.trip, venue, @drawn.points)
  none => strands.of_web(store.trip, focus.hotel)
}

// What the agent has chosen to look at in each layout. Without a choice, all of a scene shows.
var held = Map<Venue?, Box>()

// The part of the scene that's in view. It's centered in the board, as large as will fit.
pub live frame: Box = @held.get(focus.layout) else @drawn.bounds

pub live can_zoom_in = @frame.width > narrowest + 1.0
pub live is_held = @held.has(focus.layout)

// Keeps the view from shifting under the pointer when a change is about to alter the scene's
// bounds.
pub fn hold_still() { @held[focus.layout] = copy @frame }

pub fn show_all() { @held.clear() }

fn pixels_per_unit(event: PointerEvent) -> F64 {
  max(min(event.width / @frame.width, event.height / @frame.height), 0.001)
}

// The point of the scene that's under the pointer.
pub fn point_of(event: PointerEvent) -> Point {
  scale = pixels_per_unit(event)
  @frame.middle()
    .shifted((event.x - event.width / 2.0) / scale, (event.y - event.height / 2.0) / scale)
}

// The scene goes on beyond the board's edges, and under whatever lies over it. There this is none.
pub fn visible_point_of(event: PointerEvent) -> Point? {
  under = try document.element_from_point(event.client_x, event.client_y)
  if under.closest("#board") is none { none } else { point_of(event) }
}

// Zooms about the gesture, and slides with it. `event` gives the board's size.
pub fn follow(motion: Motion, event: PointerEvent) {
  scale = pixels_per_unit(event)
  anchor = point_of(PointerEvent { ..event, x: motion.x - motion.dx, y: motion.y - motion.dy })
  growth = allowed(motion.scale)
  look_at(
    anchor.shifted(
      (event.width / 2.0 - motion.x) / (scale * growth),
      (event.height / 2.0 - motion.y) / (scale * growth),
    ),
    growth,
  )
}

// A `growth` of 0 shows the whole scene.
pub fn zoom(growth: F64) {
  if growth == 0.0 {
    _ = @held.swap_remove(focus.layout)
  } else {
    look_at(@frame.middle(), allowed(growth))
  }
}

// Slides the view by these shares of its size.
pub fn pan(across: F64, down: F64) {
  look_at(@frame.middle().shifted(across * @frame.width, down * @frame.height), 1.0)
}

// The browser scrolls to what Tab goes to, but can't do that inside a drawing.
pub fn follow_tab(event: KeyEvent, point: Point) {
  if event.key != "Tab" or not @is_held { return }
  if @frame.resized(@frame.width * 0.8, @frame.height * 0.8).nearest_to(point) != point {
    look_at(point, 1.0)
  }
}

// As much of a zoom as stays within the limits.
fn allowed(growth: F64) -> F64 {
  @frame.width / (@frame.width / growth).clamp(narrowest, @drawn.bounds.width * 1.5)
}

// The middle of the view stays over the scene, so that it can't be lost.
fn look_at(point: Point, growth: F64) {
  middle = @drawn.bounds.nearest_to(point)
  @held[focus.layout] = Box.around([middle]).resized(@frame.width / growth, @frame.height / growth)
}
