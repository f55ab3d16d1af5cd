// Maps the workable places for one stop, with a symbol for each cell.
import ./geometry
import ./job { Heading, Job, Place }
import ./planner { Stop }
import ./site { Cell, Ground, Site }

// Where two marks fall on one cell, the one that's lower in this table is shown.
pub table Mark  | symbol: Char | meaning: Str {
  firm          | '.'          | "firm ground"
  road          | 'R'          | "road, for driving only"
  trench        | 'T'          | "trench"
  out_of_bounds | '#'          | "out of bounds"
  panel         | 'P'          | "panel in place by the last lift"
  delivery      | 'D'          | "delivery point"
  east_west     | '-'          | "workable, lying east-west"
  north_south   | '|'          | "workable, lying north-south"
  either_way    | '+'          | "workable either way"
  chosen        | '@'          | "the chosen place"
}

spec fn has_a_mark_for_each_cell(site: Site, grid: [List<Mark>]) -> Bool {
  grid.size == site.rows.size and every line in grid { line.size == site.columns }
}

// By the key, this mark says that the crane can work here, lying this way.
spec fn offers(mark: Mark, heading: Heading) -> Bool {
  mark == :either_way or match heading {
    :east_west => mark == :east_west
    :north_south => mark == :north_south
  }
}

spec fn mark_at(grid: [List<Mark>], cell: Cell) -> Mark? {
  if cell.row < grid.size and cell.column < grid[cell.row].size {
    grid[cell.row][cell.column]
  } else {
    none
  }
}

// Returns a mark for each cell, by row and then by column.
pub fn marks(job: Job, stop: Stop) -> List<List<Mark>> {
  proved require stop.is_within(job)

  claim has_a_mark_for_each_cell(job.site, result)
  claim every cell: Cell {
    (mark_at(result, cell) == :chosen) == (cell == stop.place.cell)
  }

  // Every other cell offers just the places that are workable.
  claim every place: Place {
    if place.cell != stop.place.cell {
      (mark_at(result, place.cell) is some(mark) and offers(mark, place.heading))
        == stop.workable.has(place)
    }
  }

  var grid = background(job, stop)
  for done, place in stop.workable {
    invariant every cell: Cell { mark_at(grid, cell) != :chosen }
    invariant every other: Place {
      (mark_at(grid, other.cell) is some(mark) and offers(mark, other.heading))
        == stop.workable[..done].has(other)
    }

    edit mark = grid[place.cell.row][place.cell.column]
    mark = with_heading(mark, place.heading)
  }

  grid[stop.place.cell.row][stop.place.cell.column] = :chosen
  grid
}

// Returns the chosen cell's other heading, if that works too. The `@` hides it, so the map's title
// has to name it.
pub fn hidden_heading(stop: Stop) -> Heading? {
  Heading.all.first_where(heading => {
    heading != stop.place.heading and stop.workable.has(Place { ..stop.place, heading })
  })
}

// The marks, the chosen place and the title's heading offer every place that can do the stop's
// lifts, and no other.
pub proof fn a_map_shows_just_the_places_that_work(job: Job, stop: Stop, place: Place) {
  require stop.is_within(job) and stop.is_safe(job) and planner.maps_exactly(job, stop)

  claim planner.can_do(job, place, stop.first, stop.end)
    == (mark_at(marks(job, stop), place.cell) is some(mark)
      and if mark == :chosen {
        place.heading == stop.place.heading or hidden_heading(stop) == place.heading
      } else {
        offers(mark, place.heading)
      })

  claim hidden_heading(stop) != stop.place.heading
}

// Marks the ground, the panels and the delivery points.
fn background(job: Job, stop: Stop) -> List<List<Mark>> {
  proved require stop.is_within(job)

  claim has_a_mark_for_each_cell(job.site, result)
  claim every line in result {
    every mark in line {
      mark is :firm | :road | :trench | :out_of_bounds | :panel | :delivery
    }
  }

  var grid = job.site.rows.map(row => row.map(ground_mark))
  for panel in job.panels[..stop.end] {
    for cell in job.site.cells_under(panel.placed) { grid[cell.row][cell.column] = :panel }
  }

  for panel in job.panels[stop.first..stop.end] {
    if job.site.cell_at(panel.delivery) is some(cell) { grid[cell.row][cell.column] = :delivery }
  }

  grid
}

table ground_mark(ground: Ground) -> Mark {
  :firm          => :firm
  :road          => :road
  :trench        => :trench
  :out_of_bounds => :out_of_bounds
}

table with_heading(mark: Mark, heading: Heading) -> Mark {
  :either_way  | _            => :either_way
  :north_south | :east_west   => :either_way
  :east_west   | :north_south => :either_way
  _            | :east_west   => :east_west
  _            | :north_south => :north_south
}

// Each cell takes two characters, so that it looks square. The labels are in metres, and give a
// row's north edge or a column's west edge.
pub fn draw(job: Job, stop: Stop) -> Text {
  proved require stop.is_within(job)

  grid = marks(job, stop)
  labels = List.filled_by(grid.size, row => geometry.metres_text(row * job.site.cell_size))
  margin = labels.map(label => label.size).max() else panic("a stop's site has a row")
  var text = "{" ".repeat(margin)} {ruler(job.site)}\n"
  for row, line in grid {
    text.add(labels[row].pad_start(margin))
    for mark in line { text.add(" {mark.symbol}") }
    text.add("\n")
  }

  text
}

// Five columns take ten characters, which is room for the longest label.
fn ruler(site: Site) -> Text {
  var text = ""
  for column in 0..site.columns by 5 {
    text.add(geometry.metres_text(column * site.cell_size).pad_end(10))
  }

  text.trim_end()
}

pub fn key(site: Site) -> Text {
  has_road = site.rows.any(row => row.has(:road))
  var text = "Key to the maps. A place is where the middle of the crane stands.\n"
  for mark in reverse Mark.all {
    if mark != :road or has_road { text.add("  {mark.symbol}  {mark.meaning}\n") }
  }

  text
}
