// What the board shows of the trip.
import ../focus
import ../store
import ./geometry { Point }
import ./scene
import ./strands

pub live drawn = match focus.screen.space {
  some(space) => scene.of_plan(store.trip, space)
  none => scene.of_web(store.trip)
}

pub live threads = match focus.screen.space {
  some(space) => strands.of_plan(store.trip, space, @drawn.points)
  none => strands.of_web(store.trip)
}

// The part of the scene that's in view. It's centered in the board, as large as will fit.
pub live frame = @drawn.bounds

fn pixels_per_unit(event: PointerEvent) -> F64 {
  max(min(event.width / @frame.width, event.height / @frame.height), 0.001)
}

// The point of the scene that's under the pointer.
pub fn point_of(event: PointerEvent) -> Point {
  scale = pixels_per_unit(event)
  @frame.middle()
    .shifted((event.x - event.width / 2.0) / scale, (event.y - event.height / 2.0) / scale)
}
