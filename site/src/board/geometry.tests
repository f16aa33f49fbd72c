fn at(x: F64, y: F64) -> Point { Point { x, y } }

test "a loop takes in what it goes round, whichever way and however often" {
  square: List<Point> = [at(0.0, 0.0), at(10.0, 0.0), at(10.0, 10.0), at(0.0, 10.0)]
  outline = each(copy square, square.reversed(), square + square)
  expect encloses(outline, at(5.0, 5.0))
  expect not encloses(outline, at(15.0, 5.0)) and not encloses(outline, at(-5.0, 0.0))
}

test "a loop leaves out what's in its notch, and a line takes in nothing" {
  notched = [at(0.0, 0.0), at(5.0, 8.0), at(10.0, 0.0), at(10.0, 10.0), at(0.0, 10.0)]
  expect not encloses(notched, at(5.0, 4.0)) and encloses(notched, at(5.0, 9.0))
  expect not encloses([at(0.0, 0.0), at(10.0, 10.0)], at(5.0, 5.0))
    and not encloses([], at(0.0, 0.0))
}
