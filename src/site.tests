import ./samples { site_of }

type Nearby = Int where -20 <= it <= 60
type Extent = Int where 0 <= it <= 30

test "the cells under a rectangle are those that it overlaps" (
  x: Nearby,
  y: Nearby,
  width: Extent,
  depth: Extent,
) {
  site = Site { ..site_of(["....", "....", "...."]), cell_size: 10 }
  rect = Rect { centre: Point { x, y }, width, depth }
  cells = List.filled_by(12, i => Cell { column: i % 4, row: i / 4 })
  expect site.cells_under(rect) == cells.filter(cell => rect.overlaps(site.square(cell)))
}

test "a point off the plan has no cell" {
  site = site_of(["...", "..."])
  expect site.cell_at(Point { x: 2999, y: 1000 }) == Cell { column: 2, row: 1 }
  expect site.cell_at(Point { x: each(-1, 3000), y: 0 }) is none
  expect site.cell_at(Point { x: 0, y: each(-1, 2000) }) is none
}
