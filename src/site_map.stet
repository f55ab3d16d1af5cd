// Maps the workable places for one stop, with a symbol for each cell.
import ./geometry
import ./job { Heading, Job }
import ./planner { Stop }
import ./site { Ground, Site }

// Where two marks fall on one cell, the one that's lower in this table is shown.
pub table Mark  | symbol: Char | meaning: Str {
  firm          | '.'          | "firm ground"
  trench        | 'T'          | "trench"
  out_of_bounds | '#'          | "out of bounds"
  panel         | 'P'          | "panel in place by the last lift"
  delivery      | 'D'          | "delivery point"
  east_west     | '-'          | "workable, lying east-west"
  north_south   | '|'          | "workable, lying north-south"
  either_way    | '+'          | "workable either way"
  chosen        | '@'          | "the chosen place"
}

// Returns a mark for each cell, by row and then by column.
pub fn marks(job: Job, stop: Stop) -> List<List<Mark>> {
  var grid = job.site.rows.map(row => row.map(ground_mark))
  for panel in job.panels[..stop.end] {
    for cell in job.site.cells_under(panel.placed) { grid[cell.row][cell.column] = :panel }
  }

  for panel in job.panels[stop.first..stop.end] {
    if job.site.cell_at(panel.delivery) is some(cell) { grid[cell.row][cell.column] = :delivery }
  }

  for place in stop.workable {
    edit mark = grid[place.cell.row][place.cell.column]
    mark = with_heading(mark, place.heading)
  }

  grid[stop.place.cell.row][stop.place.cell.column] = :chosen
  grid
}

table ground_mark(ground: Ground) -> Mark {
  :firm          => :firm
  :trench        => :trench
  :out_of_bounds => :out_of_bounds
}

table with_heading(mark: Mark, heading: Heading) -> Mark {
  :north_south | :east_west   => :either_way
  :east_west   | :north_south => :either_way
  _            | :east_west   => :east_west
  _            | :north_south => :north_south
}

// Each cell takes two characters, so that it looks square. The labels are in metres, and give a
// row's north edge or a column's west edge.
pub fn draw(job: Job, stop: Stop) -> Text {
  grid = marks(job, stop)
  labels = List.filled_by(grid.size, row => geometry.metres_text(row * job.site.cell_size))
  margin = labels.map(label => label.size).max() else panic("a stop's site has a row")
  var text = "{" ".repeat(margin)} {ruler(job.site)}\n"
  for row, line in grid {
    text.add(labels[row].pad_start(margin))
    for mark in line { text.add(" {mark.symbol}") }
    text.add("\n")
  }

  text
}

// Five columns take ten characters, which is room for the longest label.
fn ruler(site: Site) -> Text {
  var text = ""
  for column in 0..site.columns by 5 {
    text = text.pad_end(2 * column) + geometry.metres_text(column * site.cell_size)
  }

  text
}

pub fn key() -> Text {
  var text = "Key to the maps. A place is where the middle of the crane stands.\n"
  for mark in reverse Mark.all { text.add("  {mark.symbol}  {mark.meaning}\n") }
  text
}
