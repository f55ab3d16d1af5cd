// Finds whether a rectangle overlaps any road, in the same time however large it is.
import ./geometry { Rect, max_length }
import ./site { Cell, Ground, Site }

// `counts[row][column]` is the number of road cells that are north and west of that cell. It has
// one more row and column than the plan, for the south and east edges.
pub type Roads { pub readonly site: Site, counts: List<List<Size>> }
  claim @counts.size == @site.rows.size + 1
  claim every line in @counts { line.size == @site.columns + 1 }
  claim every row in 0..@site.rows.size {
    adds_row(@counts[row], @site.rows[row], @counts[row + 1])
  }

spec fn adds_row(north: [Size], row: [Ground], south: [Size]) -> Bool {
  north.size == row.size + 1 and south.size == row.size + 1 and every column in 0..row.size {
    south[column + 1] - south[column] - (north[column + 1] - north[column])
      == if row[column] == :road { 1 } else { 0 }
  }
}

pub fn Roads.new(take site: Site) -> Roads {
  claim result.site == old site

  var counts: List<List<Size>> = [List.filled(site.columns + 1, 0)]
  for row, grounds in site.rows {
    // Each row so far is counted, and no count can overflow.
    invariant every done in 0..row { adds_row(counts[done], site.rows[done], counts[done + 1]) }
    invariant every count in counts[row] { count <= row * max_length }

    counts.push(with_row(counts[row], grounds))
  }

  Roads { site, counts }
}

// Returns the counts along a row's south edge, given those along its north edge.
fn with_row(north: [Size], row: [Ground]) -> List<Size> {
  proved require north.size == row.size + 1 and row.size <= max_length
  proved require every count in north { count <= max_length * max_length }

  claim adds_row(north, row, result)
  claim every column in 0..result.size { result[column] <= north[column] + max_length }

  var south: List<Size> = [north[0]], in_row = 0
  for column, ground in row {
    invariant south.size == column + 1 and south[column] == north[column] + in_row

    if ground == :road { in_row += 1 }
    south.push(north[column + 1] + in_row)
  }

  south
}

// Touching a road doesn't count.
pub fn Roads.any_under(self, rect: Rect) -> Bool {
  claim result == @site.has_road_under(rect)

  (west, east) = @site.lines_around(rect.centre.x, rect.width, @site.columns)
  (north, south) = @site.lines_around(rect.centre.y, rect.depth, @site.rows.size)
  if west >= east or north >= south { return false }

  proof block_is_counted(self, west, east, north, south)
  @count_between(west, east, north, south) > 0
}

// The arguments are grid lines.
fn Roads.count_between(self, west: Int, east: Int, north: Int, south: Int) -> Int {
  require 0 <= west <= east <= @site.columns and 0 <= north <= south <= @site.rows.size

  @counts[south][east] - @counts[south][west] - (@counts[north][east] - @counts[north][west])
}

proof fn strip_is_counted(roads: Roads, west: Int, east: Int, row: Int) {
  require 0 <= west <= east <= roads.site.columns and 0 <= row < roads.site.rows.size
  decreases east - west

  spec count = roads.count_between(west, east, row, row + 1)
  claim count >= 0
  claim (count > 0) == any column in west..east { roads.site.rows[row][column] == :road }

  if west < east { strip_is_counted(roads, west, east - 1, row) }
}

proof fn block_is_counted(roads: Roads, west: Int, east: Int, north: Int, south: Int) {
  require 0 <= west <= east <= roads.site.columns and 0 <= north <= south <= roads.site.rows.size
  decreases south - north

  spec count = roads.count_between(west, east, north, south)
  claim count >= 0
  claim (count > 0) == any row in north..south {
    any column in west..east { roads.site.rows[row][column] == :road }
  }

  if north < south {
    block_is_counted(roads, west, east, north, south - 1)
    strip_is_counted(roads, west, east, south - 1)
  }
}
