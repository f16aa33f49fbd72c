// What the pointer is doing on the board.
import extra/gestures
import ../edits
import ../focus { Aim }
import ../rules/web { TravelerId }
import ./geometry { Point }
import ./sight

pub type Target = background | person(TravelerId)

pub type Gesture =
  | idle
  | pressing(Target, Point)
  | circling(List<Point>)
  | carrying(Set<TravelerId>, from: Point, to: Point)

pub var gesture = Gesture.idle
var pointers = gestures.Pointers.new()

// What a press began on. That hears of the press just before the board does.
var touched = Target.background

// The travelers who would be placed: those being circled or carried, or else the selected.
pub live group: Set<TravelerId> = match @gesture {
  :circling(outline) =>
    Set.of(sight.drawn.points.filter((_, at) => geometry.encloses(outline, at)).keys())
  :carrying(carried, _, _) => carried
  else => focus.group
}

// Where they would go.
pub live aim: Aim? = match @gesture {
  :carrying(_, _, to) => aim_under(to)
  :circling(_) => none
  else => focus.aim
}

// Where each traveler is drawn, which for those being carried is not yet where they belong.
pub live points: Map<TravelerId, Point> = {
  var all = copy sight.drawn.points
  if @gesture is :carrying(carried, from, to) {
    for id in carried {
      if edit all.get(id) is some(point) { point = point.shifted(to.x - from.x, to.y - from.y) }
    }
  }

  all
}

fn aim_under(point: Point) -> Aim? {
  zone = try sight.drawn.zones.first_where(it => it.contains(point))
  if zone.place is some(id) { :place(id) } else { :unplaced }
}

pub fn touch(target: Target) { @touched = target }

pub fn press(event: PointerEvent) {
  target = replace(edit @touched, :background)
  if event.button != 0 { return }
  @pointers.press(event)
  @gesture = if @pointers.count() == 1 { :pressing(target, sight.point_of(event)) } else { :idle }
}

pub fn move(event: PointerEvent) {
  if @pointers.move(event) is none { return }
  if copy @gesture is :pressing(target, start) { @gesture = drag_from(target, start) }
  point = sight.point_of(event)
  match edit @gesture {
    :circling(outline) => outline.push(point)
    :carrying(_, _, to) => to = point
    else => {}
  }
}

fn drag_from(target: Target, start: Point) -> Gesture {
  match target {
    :person(id) =>
      :carrying(if focus.group.has(id) { focus.group } else { Set.of([id]) }, start, start)
    else => :circling([start])
  }
}

pub fn lift(event: PointerEvent) {
  @pointers.lift(event)
  match copy @gesture {
    :pressing(target, _) => tap(target, adds: event.shift or event.ctrl or event.meta)
    :circling(_) => focus.select(:travelers(copy @group))
    :carrying(carried, from, to) => put_down(carried, from, to)
    :idle => {}
  }

  @gesture = :idle
}

// On the web, travelers stay where they're dropped. Elsewhere they go in what they're dropped on.
fn put_down(carried: Set<TravelerId>, from: Point, to: Point) {
  if focus.screen.space is some(space) {
    if aim_under(to) is some(target) { edits.move(space, carried, target.place_id()) }
  } else {
    sight.hold_still()
    edits.shift(carried, to.x - from.x, to.y - from.y)
  }
}

pub fn interrupt(event: PointerEvent) {
  @pointers.cancel(event)
  @gesture = :idle
}

pub fn tap(target: Target, adds: Bool = false) {
  match target {
    :person(id) if adds => focus.toggle(id)
    :person(id) => focus.select_all([id])
    :background => focus.select(:nothing)
  }
}

// Gives up the gesture that's under way, or else the selection.
pub fn escape() {
  if @gesture is :idle { focus.select(:nothing) } else { @gesture = :idle }
}
