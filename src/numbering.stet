// Numbers a site's cells and places in reading order, so that a list can hold something for each.
import ./job { Heading, Place }
import ./site { Cell, Site }

pub fn cell_count(site: Site) -> Size { site.rows.size * site.columns }

pub fn of_cell(site: Site, cell: Cell) -> Size {
  require site.has(cell)

  cell.row * site.columns + cell.column
}

pub fn cell(site: Site, number: Size) -> Cell {
  require number < cell_count(site)

  Cell { column: number % site.columns, row: number / site.columns }
}

pub fn place_count(site: Site) -> Size { 2 * cell_count(site) }

pub fn of_place(site: Site, place: Place) -> Size {
  require site.has(place.cell)

  2 * of_cell(site, place.cell) + if place.heading == :east_west { 0 } else { 1 }
}

pub fn place(site: Site, number: Size) -> Place {
  require number < place_count(site)

  heading: Heading = if number % 2 == 0 { :east_west } else { :north_south }
  Place { cell: cell(site, number / 2), heading }
}
