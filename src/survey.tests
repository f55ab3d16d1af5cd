import ./geometry { Length }
import ./samples { site_of }

fn bears(site: Site, column: Size, row: Size, width: Length, depth: Length) -> Bool {
  middle = Cell { column, row }
  Survey.new(site).bears(middle, Rect { centre: site.centre(middle), width, depth })
}

test "a footprint may touch the edge of the plan, but not cross it" {
  site = site_of(["...", "...", "..."])
  expect bears(site, 1, 1, 3000, 3000)
  expect not bears(site, 1, 1, 3001, 3000)
  expect not bears(site, 1, 1, 3000, 3001)
  expect not bears(site, each(0, 2), 1, 1001, 1000)
  expect not bears(site, 1, each(0, 2), 1000, 1001)
}

test "a footprint may touch forbidden ground, but not cover any" {
  site = site_of(["...", each("..#", "T..", "..R"), "..."])
  expect bears(site, 1, 1, 1000, 3000)
  expect not bears(site, 1, 1, 1001, 1000)
}

test "forbidden ground counts between the outriggers too" {
  expect not bears(site_of(["...", ".#.", "..."]), 1, 1, 3000, 3000)
}

test "a road needs no clearance, and doesn't hide what's beyond it" {
  expect bears(site_of([".R."], 2000), 0, 0, 1000, 1000)
  expect not bears(site_of([".RT"], 2000), 0, 0, 1000, 1000)
}

test "the clearance is kept from a trench, even beyond a boundary" {
  expect bears(site_of(["..#T"], 2000), 0, 0, 1000, 1000)
  expect not bears(site_of(["..#T"], 2001), 0, 0, 1000, 1000)
  expect bears(site_of([".", "#", "#", "T"], 2000), 0, 0, 1000, 1000)
  expect not bears(site_of([".", "#", "#", "T"], 2001), 0, 0, 1000, 1000)
}

type Line = Int where 0 <= it < 9
type Extent = Int where 0 <= it <= 30
type Patch { column: Line, row: Line, ground: Ground }

test "the index gives the same answer as asking every cell" (
  patches: [Patch; 3],
  width: Extent,
  depth: Extent,
  trench_clearance: Extent,
) {
  var rows = List.filled(9, List.filled(9, Ground.firm))
  for patch in patches { rows[patch.row][patch.column] = patch.ground }
  site = Site { cell_size: 10, columns: 9, rows, trench_clearance }
  cells = List.filled_by(81, i => Cell { column: i % 9, row: i / 9 })
  for middle in cells {
    footprint = Rect { centre: site.centre(middle), width, depth }
    expected = site.contains(footprint) and cells.all(cell => site.cell_allows(cell, footprint))
    expect bears(site, middle.column, middle.row, width, depth) == expected
  }
}
