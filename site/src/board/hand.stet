// What the pointer and the keys are doing on the board.
import extra/gestures
import ../dialogs/asking
import ../edits
import ../focus { Aim, Tool }
import ../rules/plan { PlaceId }
import ../rules/web { Pair, Space, Spot, TravelerId }
import ./geometry { Point }
import ./sight

pub type Target = background | person(TravelerId) | tie(Pair) | place(PlaceId)

pub type Gesture =
  | idle
  | panning
  | pressing(Target, Point)
  | circling(List<Point>)
  | carrying(Set<TravelerId>, from: Point, to: Point)
  | wiring(TravelerId, to: Point)

// How near to a traveler a wire has to be let go.
const reach = 44.0

// How far a key slides a traveler across the web.
const stride = 25.0

pub var gesture = Gesture.idle
var pointers = gestures.Pointers.new()

// What a press began on. That hears of the press just before the board does.
var touched = Target.background

// Where a traveler or a wire would be let go, or none while that's out of sight.
var drop_point: Point? = none

// The travelers who would be placed: those being circled or carried, or else the selected.
pub live group: Set<TravelerId> = match @gesture {
  :circling(outline) =>
    Set.of(sight.drawn.points.filter((_, at) => geometry.encloses(outline, at)).keys())
  :carrying(carried, _, _) => carried
  :wiring(from, _) => Set.of([from, wire_end() else from])
  else => focus.group
}

// Where they would go.
pub live aim: Aim? = match @gesture {
  :carrying(_, _, _) => drop_aim()
  :circling(_) => none
  else => focus.aim
}

// Where each traveler is drawn, which for those being carried is not yet where they belong.
pub live points: Map<TravelerId, Point> = {
  var all = copy sight.drawn.points
  if @gesture is :carrying(carried, from, to) {
    for id in carried {
      if edit all.get(id) is some(point) { point = point.shifted(to.x - from.x, to.y - from.y) }
    }
  }

  all
}

// With a pen, the one traveler who's selected is the first end of the next tie.
pub live first_end: TravelerId? = if focus.tool.need is not none and focus.group.size == 1 {
  focus.group.key_at(0)
} else {
  none
}

fn person_at(point: Point) -> TravelerId? {
  (id, distance) =
    try sight.drawn.points.map((id, at) => (id, at.distance_to(point))).min_by(it => it.1)
  if distance <= reach { id } else { none }
}

fn wire_end() -> TravelerId? { person_at(try @drop_point) }

fn drop_aim() -> Aim? {
  point = try @drop_point
  zone = try sight.drawn.zones.first_where(it => it.contains(point))
  if zone.place is some(id) { :place(id) } else { :unplaced }
}

pub fn take_up(tool: Tool, space: Space) {
  focus.choose_tool(tool)
  focus.work_on(space)
  if tool.need is not none { focus.select(:nothing) }
}

pub fn touch(target: Target) { @touched = target }

pub fn press(event: PointerEvent) {
  target = replace(edit @touched, :background)
  @pointers.press(event)
  is_pan = event.button != 0 or @pointers.count() > 1
  @gesture = if is_pan { :panning } else { :pressing(target, sight.point_of(event)) }
}

pub fn move(event: PointerEvent) {
  motion = @pointers.move(event) else return
  if copy @gesture is :pressing(target, start) { @gesture = drag_from(target, start) }
  take_aim(event)
  point = sight.point_of(event)
  match edit @gesture {
    :circling(outline) => outline.push(point)
    :carrying(_, _, to) | :wiring(_, to) => to = point
    :panning => sight.follow(motion, event)
    else => {}
  }
}

fn take_aim(event: PointerEvent) {
  if @gesture is :carrying(_, _, _) | :wiring(_, _) { @drop_point = sight.visible_point_of(event) }
}

fn drag_from(target: Target, start: Point) -> Gesture {
  :person(id) = target else return :circling([start])
  if focus.tool.need is not none { return :wiring(id, start) }
  carried = if focus.group.has(id) { focus.group } else { Set.of([id]) }
  :carrying(carried, start, start)
}

pub fn lift(event: PointerEvent) {
  @pointers.lift(event)
  take_aim(event)
  match copy @gesture {
    :pressing(target, _) => tap(target, adds: event.shift or event.ctrl or event.meta)
    :circling(_) => focus.select(:travelers(copy @group))
    :carrying(carried, from, to) => put_down(carried, from, to)
    :wiring(from, _) => if wire_end() is some(id) { wire(from, id) }
    :idle | :panning => {}
  }

  @gesture = :idle
}

// On the web, travelers stay where they're dropped. Elsewhere they go in what they're dropped on.
fn put_down(carried: Set<TravelerId>, from: Point, to: Point) {
  if focus.layout is some(venue) {
    if drop_aim() is some(target) { edits.move(venue, carried, target.place_id()) }
  } else {
    sight.hold_still()
    edits.shift(carried, to.x - from.x, to.y - from.y)
  }
}

// The new tie is selected, so that its relation can be set straight away.
fn wire(from: TravelerId, to: TravelerId) {
  need = focus.tool.need else return
  pair = Pair.between(from, to) else return focus.select(:nothing)
  edits.set_need(pair, focus.space, need)
  focus.select(:tie(pair))
}

pub fn turn_wheel(event: PointerEvent) {
  if @gesture is :idle {
    sight.follow(gestures.wheel(event, always_zooms: true), event)
  }
}

table direction(key: Str) -> (F64, F64)? {
  "ArrowLeft"  => (-1.0, 0.0)
  "ArrowRight" => (1.0, 0.0)
  "ArrowUp"    => (0.0, -1.0)
  "ArrowDown"  => (0.0, 1.0)
  else         => none
}

// An arrow looks around. With Shift, it slides those who are picked across the web.
pub fn press_key(event: KeyEvent) {
  (x, y) = direction(event.key) else return
  if event.ctrl or event.alt or event.meta or @gesture is not :idle { return }
  if event.shift and focus.screen == :ties {
    edits.shift(copy focus.group, x * stride, y * stride)
  } else if sight.is_held {
    sight.pan(x / 10.0, y / 10.0)
  } else {
    return
  }

  event.prevent_default()
}

// On an empty part of the web, a double click draws a new traveler.
pub fn double_click(event: PointerEvent) {
  point = sight.point_of(event)
  if focus.screen != :ties or focus.selection is not :nothing or person_at(point) is not none {
    return
  }

  sight.hold_still()
  asking.ask(:new_traveler(Spot.near(point.x, point.y)))
}

pub fn interrupt(event: PointerEvent) {
  @pointers.cancel(event)
  @gesture = :idle
}

// A board that goes in the middle of a gesture never hears it end.
pub fn start_afresh() { (@gesture, @pointers) = (:idle, gestures.Pointers.new()) }

pub fn tap(target: Target, adds: Bool = false) {
  match target {
    :person(id) if @first_end is some(from) => wire(from, id)
    :person(id) if adds => focus.toggle(id)
    :person(id) => focus.select_all([id])
    :tie(pair) => focus.select(:tie(pair))
    :place(id) => focus.select(:place(focus.venue, id))
    :background => focus.select(:nothing)
  }
}

// Gives up the gesture that's under way, or else the selection, or else the pen.
pub fn escape() {
  if @gesture is not :idle {
    @gesture = :idle
  } else if focus.selection is not :nothing {
    focus.select(:nothing)
  } else {
    focus.choose_tool(:circle)
  }
}
