fn square(x: Coordinate, y: Coordinate, side: Length) -> Rect {
  Rect { centre: Point { x, y }, width: side, depth: side }
}

test "a squared distance is exact, even between the farthest corners" {
  expect Point { x: 1, y: 2 }.squared_distance(Point { x: -2, y: 6 }) == 25
  corner = Point { x: max_length, y: max_length }
  expect corner.squared_distance(Point { x: -max_length, y: -max_length }) == 80_000_000_000_000_000
}

test "a distance is rounded up, and only if it has to be" {
  expect [0, 24_999_999, 25_000_000, 25_000_001].map(distance_text)
    == ["0.000", "5.000", "5.000", "5.001"]
}

test "rectangles may touch, but half a millimetre more is an overlap" {
  expect not square(0, 0, 1000).overlaps(square(1000, 0, 1000))
  expect not square(0, 0, 1000).overlaps(square(0, -1000, 1000))
  expect square(0, 0, 1000).overlaps(square(1000, 0, 1001))
  expect square(0, 0, 1000).overlaps(square(0, 0, 10))
}

test "clearance is measured between the nearest sides or corners" {
  expect square(0, 0, 1000).keeps_clear_of(square(3000, 200, 1000), 2000)
  expect not square(0, 0, 1000).keeps_clear_of(square(3000, 200, 1000), 2001)
  expect square(0, 0, 1000).keeps_clear_of(square(4000, 5000, 1000), 5000)
  expect not square(0, 0, 1000).keeps_clear_of(square(4000, 5000, 1000), 5001)
  expect not square(0, 0, 1000).keeps_clear_of(square(999, 0, 1000), 0)
}

test "clearance is the same from either side" (a: Rect, b: Rect, clearance: Length) {
  expect a.keeps_clear_of(b, clearance) == b.keeps_clear_of(a, clearance)
}
