// Numbers a site's cells and places in reading order, so that a list can hold something for each.
import ./job { Heading, Place }
import ./site { Cell, Site }

pub fn cell_count(site: Site) -> Size { site.rows.size * site.columns }

pub fn of_cell(site: Site, cell: Cell) -> Size {
  require site.has(cell)

  claim result < cell_count(site) and nth_cell(site, result) == cell

  cell.row * site.columns + cell.column
}

pub fn nth_cell(site: Site, number: Size) -> Cell {
  require number < cell_count(site)

  claim site.has(result) and result.row * site.columns + result.column == number

  Cell { column: number % site.columns, row: number / site.columns }
}

pub fn place_count(site: Site) -> Size { 2 * cell_count(site) }

pub fn of_place(site: Site, place: Place) -> Size {
  require site.has(place.cell)

  claim result < place_count(site) and nth_place(site, result) == place

  2 * of_cell(site, place.cell) + if place.heading == :east_west { 0 } else { 1 }
}

pub fn nth_place(site: Site, number: Size) -> Place {
  require number < place_count(site)

  claim site.has(result.cell)

  heading: Heading = if number % 2 == 0 { :east_west } else { :north_south }
  Place { cell: nth_cell(site, number / 2), heading }
}
