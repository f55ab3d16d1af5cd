// Finds whether the ground bears a footprint, without asking every cell.
part proofs/survey

import ./geometry { Rect }
import ./site { Cell, Ground, Site }

// Ground that a footprint has to keep off. A road and a boundary are alike in needing no clearance,
// so they share an index.
type Hazard = trench | road_or_boundary

table hazard_of(ground: Ground) -> Hazard? {
  :firm                   => none
  :trench                 => :trench
  :road or :out_of_bounds => :road_or_boundary
}

// For each column of one row, the nearest column that has one kind of hazard, on each side. The
// column itself counts for both sides.
type Nearest { west: List<Size?>, east: List<Size?> }

fn Nearest.in_row(row: [Ground], hazard: Hazard) -> Nearest {
  claim result.describes(row, hazard)

  var west = List<Size?>(), latest: Size? = none
  for column, here in row {
    invariant west.size == column and is_nearest_west(row, hazard, column - 1, latest)
    invariant every done in 0..column { is_nearest_west(row, hazard, done, west[done]) }

    if hazard_of(here) == hazard { latest = column }
    west.push(latest)
  }

  var east: List<Size?> = List.filled(row.size, none)
  latest = none
  for column, here in reverse row {
    invariant east.size == row.size and is_nearest_east(row, hazard, column, latest)

    if hazard_of(here) == hazard { latest = column }
    east[column] = latest
  }

  Nearest { west, east }
}

// A site with an index of its forbidden ground. In each row, only the nearest forbidden cells can
// be the first to object, so a footprint's test doesn't grow with its area.
pub type Survey {
  pub readonly site: Site,
  trenches: List<Nearest>,
  roads_and_boundaries: List<Nearest>,
}
  claim @trenches.size == @site.rows.size and @roads_and_boundaries.size == @site.rows.size
  claim every row in 0..@site.rows.size {
    @trenches[row].describes(@site.rows[row], :trench)
      and @roads_and_boundaries[row].describes(@site.rows[row], :road_or_boundary)
  }

pub fn Survey.new(take site: Site) -> Survey {
  claim result.site == old site

  trenches = site.rows.map(row => Nearest.in_row(row, :trench))
  roads_and_boundaries = site.rows.map(row => Nearest.in_row(row, :road_or_boundary))
  Survey { site, trenches, roads_and_boundaries }
}

// Returns true if the ground bears a footprint that's centred on the given cell.
pub fn Survey.bears(self, middle: Cell, footprint: Rect) -> Bool {
  require @site.has(middle) and footprint.centre == @site.centre(middle)

  claim result == @site.bears(footprint)

  if not @site.contains(footprint) { return false }

  rows_in_range = rows_in_range(@site, footprint)
  first = max(middle.row - rows_in_range, 0)
  end = min(middle.row + rows_in_range + 1, @site.rows.size)
  prove every row in 0..@site.rows.size {
    every column in 0..@site.columns {
      if row < first or row >= end { @site.cell_allows(Cell { column, row }, footprint) }
    }
  } by {
    distant_row_allows(@site, middle, footprint, Cell { column, row })
  }

  for row in first..end {
    if not @row_allows(row, middle, footprint) { return false }
  }

  true
}

fn Survey.row_allows(self, row: Size, middle: Cell, footprint: Rect) -> Bool {
  proved require row < @site.rows.size
  proved require @site.has(middle) and footprint.centre == @site.centre(middle)

  claim result
    == every column in 0..@site.columns { @site.cell_allows(Cell { column, row }, footprint) }

  proof nearest_decide(@site, @trenches[row], :trench, row, middle, footprint)

  // The same goes for boundaries and roads.
  proof nearest_decide(@site, @roads_and_boundaries[row], :road_or_boundary, row, middle, footprint)
  nearest_allow(@site, @trenches[row], row, middle.column, footprint)
    and nearest_allow(@site, @roads_and_boundaries[row], row, middle.column, footprint)
}

fn nearest_allow(site: Site, nearest: Nearest, row: Size, middle: Size, footprint: Rect) -> Bool {
  (nearest.west[middle] is not some(west)
      or site.cell_allows(Cell { column: west, row }, footprint))
    and (nearest.east[middle] is not some(east)
      or site.cell_allows(Cell { column: east, row }, footprint))
}

// Rows farther than this from the footprint's middle are clear of it, whatever they hold.
fn rows_in_range(site: Site, footprint: Rect) -> Int {
  (footprint.depth / 2 + site.trench_clearance) / site.cell_size + 1
}
