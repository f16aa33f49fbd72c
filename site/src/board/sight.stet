// What the board shows of the trip.
import ../focus { Screen }
import ../store
import ./geometry { Box, Point }
import ./scene
import ./strands

pub live drawn = match focus.screen.space {
  some(space) => scene.of_plan(store.trip, space)
  none => scene.of_web(store.trip)
}

pub live threads = match focus.screen.space {
  some(space) => strands.of_plan(store.trip, space, @drawn.points)
  none => strands.of_web(store.trip)
}

// What the agent has chosen to look at on each screen. Without a choice, all of a scene shows.
var held = Map<Screen, Box>()

// The part of the scene that's in view. It's centered in the board, as large as will fit.
pub live frame: Box = @held.get(focus.screen) else @drawn.bounds

// Keeps the view from shifting under the pointer when a change is about to alter the scene's
// bounds.
pub fn hold_still() { @held[focus.screen] = copy @frame }

pub fn show_all() { @held.clear() }

fn pixels_per_unit(event: PointerEvent) -> F64 {
  max(min(event.width / @frame.width, event.height / @frame.height), 0.001)
}

// The point of the scene that's under the pointer.
pub fn point_of(event: PointerEvent) -> Point {
  scale = pixels_per_unit(event)
  @frame.middle()
    .shifted((event.x - event.width / 2.0) / scale, (event.y - event.height / 2.0) / scale)
}
