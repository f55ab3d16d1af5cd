// The gridded site plan, and the rule for which footprints its ground can bear.
import ./geometry { Coordinate, Length, Point, Rect, max_length }

pub table Ground | symbol: Char {
  firm           | '.'
  road           | 'R'
  trench         | 'T'
  out_of_bounds  | '#'
}

pub fn Ground.of_symbol(symbol: Char) -> Ground? {
  Ground.all.first_where(ground => ground.symbol == symbol)
}

// It's even, so that the middle of a cell is a whole millimetre.
pub type CellSize = Length where it > 0 and it % 2 == 0

// The rows run from north to south. The plan's north-west corner is at (0, 0).
pub data Site {
  cell_size: CellSize,
  columns: Length,
  rows: List<List<Ground>>,
  trench_clearance: Length,
}
  where rows.all(row => row.size == columns)
    and columns * cell_size <= max_length
    and rows.size <= max_length
    and rows.size * cell_size <= max_length

pub data Cell { column: Size, row: Size }

pub fn Site.width(self) -> Length { @columns * @cell_size }
pub fn Site.depth(self) -> Length { @rows.size * @cell_size }

pub fn Site.has(self, cell: Cell) -> Bool { cell.column < @columns and cell.row < @rows.size }

pub fn Site.centre(self, cell: Cell) -> Point {
  require @has(cell)

  Point { x: cell.column * @cell_size + @cell_size / 2, y: cell.row * @cell_size + @cell_size / 2 }
}

pub fn Site.square(self, cell: Cell) -> Rect {
  require @has(cell)

  Rect { centre: @centre(cell), width: @cell_size, depth: @cell_size }
}

pub spec fn Site.is_with_firm_roads(self, site: Site) -> Bool {
  @cell_size == site.cell_size
    and @columns == site.columns
    and @rows.size == site.rows.size
    and @trench_clearance == site.trench_clearance
    and every row in 0..@rows.size {
      every column in 0..@columns {
        @rows[row][column]
          == if site.rows[row][column] == :road { :firm } else { site.rows[row][column] }
      }
    }
}

// The site as it is to a crane that's driving.
pub fn Site.with_firm_roads(self) -> Site {
  claim result.is_with_firm_roads(self)

  rows = @rows.map(row => row.map(ground => if ground == :road { :firm } else { ground }))
  Site { ..self, rows }
}

// A point on the plan's edge is on the plan.
pub fn Site.takes_in(self, point: Point) -> Bool {
  0 <= point.x <= @width() and 0 <= point.y <= @depth()
}

// A point on a grid line belongs to the cell that's east or south of it.
pub fn Site.cell_at(self, point: Point) -> Cell? {
  if not (0 <= point.x < @width() and 0 <= point.y < @depth()) { return none }
  Cell { column: point.x / @cell_size, row: point.y / @cell_size }
}

// Returns the cells that the rectangle overlaps, leaving out any part that's off the plan.
pub fn Site.cells_under(self, rect: Rect) -> List<Cell> {
  claim every cell in result { @has(cell) }

  (west, east) = @lines_around(rect.centre.x, rect.width, @columns)
  (north, south) = @lines_around(rect.centre.y, rect.depth, @rows.size)
  var cells = List<Cell>()
  for row in north..south {
    for column in west..east { cells.push(Cell { column, row }) }
  }

  cells
}

// Returns the grid lines on either side of a stretch along one axis, kept between 0 and
// `last_line`.
pub fn Site.lines_around(self, middle: Coordinate, extent: Length, last_line: Int) -> (Int, Int) {
  claim 0 <= result.0 and result.1 <= last_line

  // The cells between the two lines are just those that the stretch overlaps.
  claim every cell in 0..last_line {
    (result.0 <= cell) == (2 * middle - extent < 2 * (cell + 1) * @cell_size)
      and (cell < result.1) == (2 * cell * @cell_size < 2 * middle + extent)
  }

  before = (2 * middle - extent).floor_div(2 * @cell_size)
  after = (2 * middle + extent).ceil_div(2 * @cell_size)
  (max(before, 0), min(after, last_line))
}

// Returns how far the crane has to stay from this ground, or none if it may stand on it.
pub fn Site.clearance(self, ground: Ground) -> Length? {
  match ground {
    :firm => none
    :trench => @trench_clearance
    :road | :out_of_bounds => 0
  }
}

pub fn Site.contains(self, footprint: Rect) -> Bool {
  footprint.width <= 2 * footprint.centre.x <= 2 * @width() - footprint.width
    and footprint.depth <= 2 * footprint.centre.y <= 2 * @depth() - footprint.depth
}

// Returns true if this one cell is no objection to the footprint.
pub fn Site.cell_allows(self, cell: Cell, footprint: Rect) -> Bool {
  require @has(cell)

  clearance = @clearance(@rows[cell.row][cell.column]) else return true
  footprint.keeps_clear_of(@square(cell), clearance)
}

// The rule for ground: the footprint is on the plan, and no cell anywhere objects to it.
pub spec fn Site.bears(self, footprint: Rect) -> Bool {
  @contains(footprint) and every row in 0..@rows.size {
    every column in 0..@columns { @cell_allows(Cell { column, row }, footprint) }
  }
}

pub spec fn Site.has_road_under(self, rect: Rect) -> Bool {
  any row in 0..@rows.size {
    any column in 0..@columns {
      @rows[row][column] == :road and rect.overlaps(@square(Cell { column, row }))
    }
  }
}
