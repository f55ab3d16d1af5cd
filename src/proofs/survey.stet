// Proves that a survey's index gives the same answer as asking every cell.
part of survey

spec fn is_nearest_west(row: [Ground], hazard: Hazard, column: Int, found: Size?) -> Bool {
  (if found is some(at) { at <= column < row.size and hazard_of(row[at]) == hazard })
    and every other in 0..row.size {
      if other <= column and hazard_of(row[other]) == hazard { found is some(at) and other <= at }
    }
}

spec fn is_nearest_east(row: [Ground], hazard: Hazard, column: Int, found: Size?) -> Bool {
  (if found is some(at) { column <= at < row.size and hazard_of(row[at]) == hazard })
    and every other in 0..row.size {
      if other >= column and hazard_of(row[other]) == hazard { found is some(at) and other >= at }
    }
}

spec fn Nearest.describes(self, row: [Ground], hazard: Hazard) -> Bool {
  @west.size == row.size and @east.size == row.size and every column in 0..row.size {
    is_nearest_west(row, hazard, column, @west[column])
      and is_nearest_east(row, hazard, column, @east[column])
  }
}

proof fn distant_row_allows(site: Site, middle: Cell, footprint: Rect, cell: Cell) {
  require site.has(middle) and site.has(cell) and footprint.centre == site.centre(middle)

  claim if (cell.row - middle.row).abs() > rows_in_range(site, footprint) {
    site.cell_allows(cell, footprint)
  }

  if (cell.row - middle.row).abs() > rows_in_range(site, footprint) {
    geometry.clear_if_far_north_or_south(footprint, site.square(cell), site.trench_clearance)
  }
}

proof fn nearest_decide(
  site: Site,
  nearest: Nearest,
  hazard: Hazard,
  row: Size,
  middle: Cell,
  footprint: Rect,
) {
  require row < site.rows.size and nearest.describes(site.rows[row], hazard)
  require site.has(middle) and footprint.centre == site.centre(middle)

  claim every column in 0..site.columns {
    if nearest_allow(site, nearest, row, middle.column, footprint)
        and hazard_of(site.rows[row][column]) == hazard {
      site.cell_allows(Cell { column, row }, footprint)
    }
  } by {
    if nearest.west[middle.column] is some(west) {
      farther_cell_allows(site, middle, footprint, row, west, column)
    }

    if nearest.east[middle.column] is some(east) {
      farther_cell_allows(site, middle, footprint, row, east, column)
    }
  }
}

proof fn farther_cell_allows(
  site: Site,
  middle: Cell,
  footprint: Rect,
  row: Size,
  near: Size,
  far: Size,
) {
  require site.has(middle) and footprint.centre == site.centre(middle)
  require row < site.rows.size and near < site.columns and far < site.columns

  claim if (far <= near <= middle.column or middle.column <= near <= far)
      and hazard_of(site.rows[row][near]) == hazard_of(site.rows[row][far])
      and site.cell_allows(Cell { column: near, row }, footprint) {
    site.cell_allows(Cell { column: far, row }, footprint)
  }

  if site.clearance(site.rows[row][near]) is some(clearance) {
    geometry.clear_if_farther_east_or_west(
      footprint,
      site.square(Cell { column: near, row }),
      site.square(Cell { column: far, row }),
      clearance,
    )
  }
}
