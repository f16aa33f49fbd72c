// What the pointer is doing on the board.
import extra/gestures
import ../focus
import ../rules/web { TravelerId }
import ./geometry { Point }
import ./sight

pub type Target = background | person(TravelerId)
pub type Gesture = idle | pressing(Target, Point) | circling(List<Point>)

pub var gesture = Gesture.idle
var pointers = gestures.Pointers.new()

// What a press began on. That hears of the press just before the board does.
var touched = Target.background

// The travelers who would be placed: those in the loop that's being drawn, or else the selected.
pub live group: Set<TravelerId> = match @gesture {
  :circling(outline) =>
    Set.of(sight.drawn.points.filter((_, at) => geometry.encloses(outline, at)).keys())
  else => focus.group
}

pub fn touch(target: Target) { @touched = target }

pub fn press(event: PointerEvent) {
  target = replace(edit @touched, :background)
  if event.button != 0 { return }
  @pointers.press(event)
  @gesture = if @pointers.count() == 1 { :pressing(target, sight.point_of(event)) } else { :idle }
}

pub fn move(event: PointerEvent) {
  if @pointers.move(event) is none { return }
  if @gesture is :pressing(_, start) { @gesture = :circling([start]) }
  if edit @gesture is :circling(outline) { outline.push(sight.point_of(event)) }
}

pub fn lift(event: PointerEvent) {
  @pointers.lift(event)
  match copy @gesture {
    :pressing(target, _) => tap(target, adds: event.shift or event.ctrl or event.meta)
    :circling(_) => focus.select(:travelers(copy @group))
    :idle => {}
  }

  @gesture = :idle
}

pub fn interrupt(event: PointerEvent) {
  @pointers.cancel(event)
  @gesture = :idle
}

pub fn tap(target: Target, adds: Bool = false) {
  match target {
    :person(id) if adds => focus.toggle(id)
    :person(id) => focus.select_all([id])
    :background => focus.select(:nothing)
  }
}

// Gives up the gesture that's under way, or else the selection.
pub fn escape() {
  if @gesture is :idle { focus.select(:nothing) } else { @gesture = :idle }
}
