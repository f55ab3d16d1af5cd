import ./geometry { Point }
import ./samples { site_of }

test "a rectangle may touch a road on any side, but half a millimetre more is on it" {
  roads = Roads.new(site_of(["...", ".R.", "..."]))
  (x, y) = each((500, 1500), (2500, 1500), (1500, 500), (1500, 2500), (500, 500))
  expect not roads.any_under(Rect { centre: Point { x, y }, width: 1000, depth: 1000 })
  expect roads.any_under(Rect { centre: Point { x, y }, width: 1001, depth: 1001 })
}

type Nearby = Int where -20 <= it <= 60
type Extent = Int where 1 <= it <= 60

test "the counts give the same answer as asking every cell" (
  grounds: [Ground; 12],
  x: Nearby,
  y: Nearby,
  width: Extent,
  depth: Extent,
) {
  rows = List.filled_by(3, row => copy grounds[4 * row..4 * row + 4])
  site = Site { cell_size: 10, columns: 4, rows, trench_clearance: 0 }
  rect = Rect { centre: Point { x, y }, width, depth }
  cells = List.filled_by(12, i => Cell { column: i % 4, row: i / 4 })
  expect Roads.new(site).any_under(rect)
    == cells.any(cell => rows[cell.row][cell.column] == :road and rect.overlaps(site.square(cell)))
}
