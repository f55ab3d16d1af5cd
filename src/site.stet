// The gridded site plan, and which footprints its ground can bear.
import ./geometry { Coordinate, Length, Point, Rect, max_length }

pub table Ground | symbol: Char {
  firm           | '.'
  road           | 'R'
  trench         | 'T'
  out_of_bounds  | '#'
}

pub fn Ground.of_symbol(symbol: Char) -> Ground? {
  Ground.all.first_where(ground => ground.symbol == symbol)
}

// To a crane with its outriggers out, a road is out of bounds.
fn Ground.for_standing(self) -> Ground {
  if self == :road { :out_of_bounds } else { self }
}

// It's even, so that the middle of a cell is a whole millimetre.
pub type CellSize = Length where it > 0 and it % 2 == 0

// The rows run from north to south. The plan's north-west corner is at (0, 0).
pub data Site {
  cell_size: CellSize,
  columns: Length,
  rows: List<List<Ground>>,
  trench_clearance: Length,
}
  where rows.all(row => row.size == columns)
    and columns * cell_size <= max_length
    and rows.size <= max_length
    and rows.size * cell_size <= max_length

pub data Cell { column: Size, row: Size }

pub fn Site.width(self) -> Length { @columns * @cell_size }
pub fn Site.depth(self) -> Length { @rows.size * @cell_size }

pub fn Site.has(self, cell: Cell) -> Bool { cell.column < @columns and cell.row < @rows.size }

pub fn Site.centre(self, cell: Cell) -> Point {
  require @has(cell)

  Point { x: cell.column * @cell_size + @cell_size / 2, y: cell.row * @cell_size + @cell_size / 2 }
}

pub fn Site.square(self, cell: Cell) -> Rect {
  require @has(cell)

  Rect { centre: @centre(cell), width: @cell_size, depth: @cell_size }
}

pub spec fn Site.is_with_firm_roads(self, site: Site) -> Bool {
  @cell_size == site.cell_size
    and @columns == site.columns
    and @rows.size == site.rows.size
    and @trench_clearance == site.trench_clearance
    and every row in 0..@rows.size {
      every column in 0..@columns {
        @rows[row][column]
          == if site.rows[row][column] == :road { :firm } else { site.rows[row][column] }
      }
    }
}

// The site as it is to a crane that's driving.
pub fn Site.with_firm_roads(self) -> Site {
  claim result.is_with_firm_roads(self)

  rows = @rows.map(row => row.map(ground => if ground == :road { :firm } else { ground }))
  Site { ..self, rows }
}

// A point on the plan's edge is on the plan.
pub fn Site.takes_in(self, point: Point) -> Bool {
  0 <= point.x <= @width() and 0 <= point.y <= @depth()
}

// A point on a grid line belongs to the cell that's east or south of it.
pub fn Site.cell_at(self, point: Point) -> Cell? {
  if not (0 <= point.x < @width() and 0 <= point.y < @depth()) { return none }
  Cell { column: point.x / @cell_size, row: point.y / @cell_size }
}

// Returns the cells that the rectangle overlaps, leaving out any part that's off the plan.
pub fn Site.cells_under(self, rect: Rect) -> List<Cell> {
  claim every cell in result { @has(cell) }

  (west, east) = @lines_around(rect.centre.x, rect.width, @columns)
  (north, south) = @lines_around(rect.centre.y, rect.depth, @rows.size)
  var cells = List<Cell>()
  for row in north..south {
    for column in west..east { cells.push(Cell { column, row }) }
  }

  cells
}

// Returns the grid lines on either side of a stretch along one axis, kept between 0 and
// `last_line`.
pub fn Site.lines_around(self, middle: Coordinate, extent: Length, last_line: Int) -> (Int, Int) {
  claim 0 <= result.0 and result.1 <= last_line

  // The cells between the two lines are just those that the stretch overlaps.
  claim every cell in 0..last_line {
    (result.0 <= cell) == (2 * middle - extent < 2 * (cell + 1) * @cell_size)
      and (cell < result.1) == (2 * cell * @cell_size < 2 * middle + extent)
  }

  before = (2 * middle - extent).floor_div(2 * @cell_size)
  after = (2 * middle + extent).ceil_div(2 * @cell_size)
  (max(before, 0), min(after, last_line))
}

// Returns how far the crane has to stay from this ground, or none if it may stand on it.
fn Site.clearance(self, ground: Ground) -> Length? {
  match ground {
    :firm => none
    :trench => @trench_clearance
    :road | :out_of_bounds => 0
  }
}

fn Site.contains(self, footprint: Rect) -> Bool {
  footprint.width <= 2 * footprint.centre.x <= 2 * @width() - footprint.width
    and footprint.depth <= 2 * footprint.centre.y <= 2 * @depth() - footprint.depth
}

// Returns true if this one cell is no objection to the footprint.
pub fn Site.cell_allows(self, cell: Cell, footprint: Rect) -> Bool {
  require @has(cell)

  clearance = @clearance(@rows[cell.row][cell.column]) else return true
  footprint.keeps_clear_of(@square(cell), clearance)
}

// The rule for ground: the footprint is on the plan, and no cell anywhere objects to it.
pub spec fn Site.bears(self, footprint: Rect) -> Bool {
  @contains(footprint) and every row in 0..@rows.size {
    every column in 0..@columns { @cell_allows(Cell { column, row }, footprint) }
  }
}

pub spec fn Site.has_road_under(self, rect: Rect) -> Bool {
  any row in 0..@rows.size {
    any column in 0..@columns {
      @rows[row][column] == :road and rect.overlaps(@square(Cell { column, row }))
    }
  }
}

// For each column of one row, the nearest column that has some kind of ground, on each side. The
// column itself counts for both sides.
type Nearest { west: List<Size?>, east: List<Size?> }

spec fn is_nearest_west(row: [Ground], ground: Ground, column: Int, found: Size?) -> Bool {
  (if found is some(at) { at <= column < row.size and row[at].for_standing() == ground })
    and every other in 0..row.size {
      if other <= column and row[other].for_standing() == ground {
        found is some(at) and other <= at
      }
    }
}

spec fn is_nearest_east(row: [Ground], ground: Ground, column: Int, found: Size?) -> Bool {
  (if found is some(at) { column <= at < row.size and row[at].for_standing() == ground })
    and every other in 0..row.size {
      if other >= column and row[other].for_standing() == ground {
        found is some(at) and other >= at
      }
    }
}

spec fn Nearest.describes(self, row: [Ground], ground: Ground) -> Bool {
  @west.size == row.size and @east.size == row.size and every column in 0..row.size {
    is_nearest_west(row, ground, column, @west[column])
      and is_nearest_east(row, ground, column, @east[column])
  }
}

fn Nearest.in_row(row: [Ground], ground: Ground) -> Nearest {
  claim result.describes(row, ground)

  var west = List<Size?>(), latest: Size? = none
  for column, here in row {
    invariant west.size == column and is_nearest_west(row, ground, column - 1, latest)
    invariant every done in 0..column { is_nearest_west(row, ground, done, west[done]) }

    if here.for_standing() == ground { latest = column }
    west.push(latest)
  }

  var east: List<Size?> = List.filled(row.size, none)
  latest = none
  for column, here in reverse row {
    invariant east.size == row.size and is_nearest_east(row, ground, column, latest)

    if here.for_standing() == ground { latest = column }
    east[column] = latest
  }

  Nearest { west, east }
}

// A site with an index of its forbidden ground. In each row, only the nearest forbidden cells can
// be the first to object, so a footprint's test doesn't grow with its area.
pub type Survey { pub readonly site: Site, trenches: List<Nearest>, bounds: List<Nearest> }
  claim @trenches.size == @site.rows.size and @bounds.size == @site.rows.size
  claim every row in 0..@site.rows.size {
    @trenches[row].describes(@site.rows[row], :trench)
      and @bounds[row].describes(@site.rows[row], :out_of_bounds)
  }

pub fn Survey.new(take site: Site) -> Survey {
  claim result.site == old site

  trenches = site.rows.map(row => Nearest.in_row(row, :trench))
  bounds = site.rows.map(row => Nearest.in_row(row, :out_of_bounds))
  Survey { site, trenches, bounds }
}

// Returns true if the ground bears a footprint that's centred on the given cell.
pub fn Survey.bears(self, middle: Cell, footprint: Rect) -> Bool {
  require @site.has(middle) and footprint.centre == @site.centre(middle)

  claim result == @site.bears(footprint)

  if not @site.contains(footprint) { return false }

  rows_in_range = @site.rows_in_range(footprint)
  first = max(middle.row - rows_in_range, 0)
  end = min(middle.row + rows_in_range + 1, @site.rows.size)
  prove every row in 0..@site.rows.size {
    every column in 0..@site.columns {
      if row < first or row >= end { @site.cell_allows(Cell { column, row }, footprint) }
    }
  } by {
    distant_row_allows(@site, middle, footprint, Cell { column, row })
  }

  for row in first..end {
    if not @row_allows(row, middle, footprint) { return false }
  }

  true
}

fn Survey.row_allows(self, row: Size, middle: Cell, footprint: Rect) -> Bool {
  proved require row < @site.rows.size
  proved require @site.has(middle) and footprint.centre == @site.centre(middle)

  claim result
    == every column in 0..@site.columns { @site.cell_allows(Cell { column, row }, footprint) }

  proof nearest_decide(@site, @trenches[row], :trench, row, middle, footprint)

  // The same goes for boundaries and roads.
  proof nearest_decide(@site, @bounds[row], :out_of_bounds, row, middle, footprint)
  @site.nearest_allow(@trenches[row], row, middle.column, footprint)
    and @site.nearest_allow(@bounds[row], row, middle.column, footprint)
}

fn Site.nearest_allow(self, nearest: Nearest, row: Size, middle: Size, footprint: Rect) -> Bool {
  (nearest.west[middle] is not some(west) or @cell_allows(Cell { column: west, row }, footprint))
    and (nearest.east[middle] is not some(east)
      or @cell_allows(Cell { column: east, row }, footprint))
}

// Rows farther than this from the footprint's middle are clear of it, whatever they hold.
fn Site.rows_in_range(self, footprint: Rect) -> Int {
  (footprint.depth / 2 + @trench_clearance) / @cell_size + 1
}

proof fn distant_row_allows(site: Site, middle: Cell, footprint: Rect, cell: Cell) {
  require site.has(middle) and site.has(cell) and footprint.centre == site.centre(middle)

  claim if (cell.row - middle.row).abs() > site.rows_in_range(footprint) {
    site.cell_allows(cell, footprint)
  }

  if (cell.row - middle.row).abs() > site.rows_in_range(footprint) {
    geometry.clear_if_far_north_or_south(footprint, site.square(cell), site.trench_clearance)
  }
}

proof fn nearest_decide(
  site: Site,
  nearest: Nearest,
  ground: Ground,
  row: Size,
  middle: Cell,
  footprint: Rect,
) {
  require row < site.rows.size and nearest.describes(site.rows[row], ground)
  require site.has(middle) and footprint.centre == site.centre(middle)

  claim every column in 0..site.columns {
    if site.nearest_allow(nearest, row, middle.column, footprint)
        and site.rows[row][column].for_standing() == ground {
      site.cell_allows(Cell { column, row }, footprint)
    }
  } by {
    if nearest.west[middle.column] is some(west) {
      farther_cell_allows(site, middle, footprint, row, west, column)
    }

    if nearest.east[middle.column] is some(east) {
      farther_cell_allows(site, middle, footprint, row, east, column)
    }
  }
}

proof fn farther_cell_allows(
  site: Site,
  middle: Cell,
  footprint: Rect,
  row: Size,
  near: Size,
  far: Size,
) {
  require site.has(middle) and footprint.centre == site.centre(middle)
  require row < site.rows.size and near < site.columns and far < site.columns

  claim if (far <= near <= middle.column or middle.column <= near <= far)
      and site.rows[row][near].for_standing() == site.rows[row][far].for_standing()
      and site.cell_allows(Cell { column: near, row }, footprint) {
    site.cell_allows(Cell { column: far, row }, footprint)
  }

  if site.clearance(site.rows[row][near]) is some(clearance) {
    geometry.clear_if_farther_east_or_west(
      footprint,
      site.square(Cell { column: near, row }),
      site.square(Cell { column: far, row }),
      clearance,
    )
  }
}
