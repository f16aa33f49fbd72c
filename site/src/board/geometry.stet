// Points, boxes and curves, in the board's own units.
import ../rules/web { Spot }

pub data Point { x: F64, y: F64 }

pub fn Point.at(spot: Spot) -> Point { Point { x: F64(spot.x), y: F64(spot.y) } }

pub fn Point.shifted(self, x: F64, y: F64) -> Point { Point { x: @x + x, y: @y + y } }

pub fn Point.distance_to(self, other: Point) -> F64 { (@x - other.x).hypot(@y - other.y) }

// As an SVG path has it.
pub fn Point.text(self) -> Text { "{@x.to_fixed(1)} {@y.to_fixed(1)}" }

pub data Box { x: F64, y: F64, width: F64, height: F64 }

pub fn Box.sized(width: F64, height: F64) -> Box { Box { x: 0.0, y: 0.0, width, height } }

pub fn Box.around(points: [Point]) -> Box {
  first = points.first() else Point { x: 0.0, y: 0.0 }
  var left = first.x, right = first.x, top = first.y, bottom = first.y
  for point in points {
    (left, right) = (min(left, point.x), max(right, point.x))
    (top, bottom) = (min(top, point.y), max(bottom, point.y))
  }

  Box { x: left, y: top, width: right - left, height: bottom - top }
}

pub fn Box.corners(self) -> List<Point> {
  [Point { x: @x, y: @y }, Point { x: @x + @width, y: @y + @height }]
}

pub fn Box.middle(self) -> Point { Point { x: @x + @width / 2.0, y: @y + @height / 2.0 } }

pub fn Box.shifted(self, by: Point) -> Box { Box { ..self, x: @x + by.x, y: @y + by.y } }

pub fn Box.nearest_to(self, point: Point) -> Point {
  Point { x: point.x.clamp(@x, @x + @width), y: point.y.clamp(@y, @y + @height) }
}

// A box of another size with the same middle.
pub fn Box.resized(self, width: F64, height: F64) -> Box {
  Box { x: @middle().x - width / 2.0, y: @middle().y - height / 2.0, width, height }
}

// A line that bows to one side, so that it doesn't hide another between the same two points.
pub data Curve { from: Point, to: Point, bow: F64 }

fn Curve.beside_middle(self, offset: F64) -> Point {
  length = max(@from.distance_to(@to), 1.0)
  middle = Point { x: (@from.x + @to.x) / 2.0, y: (@from.y + @to.y) / 2.0 }
  middle.shifted((@to.y - @from.y) / length * offset, (@from.x - @to.x) / length * offset)
}

pub fn Curve.middle(self) -> Point { @beside_middle(@bow) }

pub fn Curve.path(self) -> Text {
  "M{@from.text()} Q{@beside_middle(@bow * 2.0).text()} {@to.text()}"
}

// Whether a loop, closed by a straight line, goes round a point. It counts windings, so going round
// twice still takes the point in.
pub fn encloses(outline: [Point], point: Point) -> Bool {
  var windings = 0
  for at, from in outline {
    to = outline[(at + 1) % outline.size]
    side = (to.x - from.x) * (point.y - from.y) - (point.x - from.x) * (to.y - from.y)
    if from.y <= point.y < to.y and side > 0.0 { windings += 1 }
    if to.y <= point.y < from.y and side < 0.0 { windings -= 1 }
  }

  windings != 0
}

// Sets boxes out in centered rows, as large as they can be shown in a frame that's `shape` times as
// wide as it's high. Returns how far each box has to move.
pub fn shelve(boxes: [Box], gap: F64, shape: F64) -> List<Point> {
  side = boxes.sum(box => (box.width + gap) * (box.height + gap)).sqrt()
  widths = List.filled_by(30, step => side * (0.8 + F64(step) * 0.05))
  best = widths.min_by(width => {
    shifts = in_rows(boxes, gap, width)
    whole = Box.around(
      List.filled_by(boxes.size, at => boxes[at].shifted(shifts[at]).corners()).flat_map(it => it)
    )
    max(whole.width / shape, whole.height)
  })

  in_rows(boxes, gap, best else side)
}

fn in_rows(boxes: [Box], gap: F64, widest: F64) -> List<Point> {
  var shifts = List<Point>(), top = 0.0
  while shifts.size < boxes.size {
    rest = boxes[shifts.size..]
    var count = 1
    while count < rest.size and row_width(rest[..count + 1], gap) <= widest { count += 1 }
    row = rest[..count]
    height = row.map(box => box.height).max() else 0.0
    var left = -row_width(row, gap) / 2.0
    for box in row {
      shifts.push(Point { x: left - box.x, y: top + (height - box.height) / 2.0 - box.y })
      left += box.width + gap
    }

    top += height + gap * 1.5
  }

  shifts
}

fn row_width(row: [Box], gap: F64) -> F64 { row.sum(box => box.width + gap) - gap }
