fn chart_of(rows: [(Length, Kilograms)]) -> Chart {
  Chart { rows: rows.map(((reach, capacity)) => Row { reach, capacity }) }
}

fn at(squared: Int) -> Span { Span { near_squared: squared, far_squared: squared } }

test "the near and far limits are allowed, and nothing beyond them" {
  chart = chart_of([(3000, 900), (5000, 400)])
  expect chart.capacity(at(3000 * 3000 - 1)) is none
  expect chart.capacity(at(3000 * 3000)) == 900
  expect chart.capacity(at(5000 * 5000)) == 400
  expect chart.capacity(at(5000 * 5000 + 1)) is none
}

test "between two rows the smaller capacity counts, whichever row has it" {
  chart = chart_of([(3000, 700), (4000, 900), (5000, 400)])
  expect chart.capacity(at(4000 * 4000 - 1)) == 700
  expect chart.capacity(at(4000 * 4000)) == 900
  expect chart.capacity(at(4000 * 4000 + 1)) == 400
}

test "a dip between the two ends limits the lift" {
  chart = chart_of([(3, 900), (4, 100), (5, 900)])
  expect chart.capacity(Span { near_squared: 9, far_squared: 25 }) == 100
}

test "a table of one row allows just that reach" {
  chart = chart_of([(5, 900)])
  expect [24, 25, 26].map(squared => chart.capacity(at(squared))) == [none, 900, none]
}

test "a span runs from the nearer end to the farther, whichever is the pick-up" {
  (crane, near, far) = (Point { x: 1, y: 1 }, Point { x: 4, y: 5 }, Point { x: 1, y: -9 })
  expect Span.of_lift(crane, near, far) == Span { near_squared: 25, far_squared: 100 }
  expect Span.of_lift(crane, far, near) == Span { near_squared: 25, far_squared: 100 }
}
