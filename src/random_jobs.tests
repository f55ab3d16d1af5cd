// Random jobs for comparing the program with the model.
import random { Rng }
import ./model
import ./model_report
import ./chart { Chart, Row }
import ./geometry { Point, Rect }
import ./job { Crane, Driving, Job, Panel }
import ./site { CellSize, Ground, Site }

// A crowded job is 12 by 5 cells of 2 mm, with weights of a few kilograms, so that reaches often
// fall exactly on a row and edges often touch. A varied one has any shape, from a single cell up,
// and any size up to the limits of a job file.
pub type Kind = crowded | varied

type Scale { columns: Int, rows: Int, cell_size: CellSize, weight_unit: Int }

const cell_sizes: List<CellSize> = [2, 4, 6, 50, 250, 500, 1000, 1002, 2500, 6_000_000]
const weight_units: List<Int> = [1, 7, 250, 1000, 50_000_000]

fn Scale.random(edit rng: Rng, kind: Kind) -> Scale {
  match kind {
    :crowded => Scale { columns: 12, rows: 5, cell_size: 2, weight_unit: 1 }
    :varied => {
      // Most sites are large, so that the crane has room and has to move.
      long = 1 + max(rng.below(14), rng.below(14))
      short = 1 + max(rng.below(7), rng.below(7))
      (columns, rows) = if rng.below(2) == 0 { (long, short) } else { (short, long) }
      cell_size = cell_sizes[rng.below(cell_sizes.size)]
      Scale { columns, rows, cell_size, weight_unit: weight_units[rng.below(weight_units.size)] }
    }
  }
}

// Returns about `count` units: often just that, often one more or less, and sometimes anything up
// to the next unit. So ties and near misses are common at every scale.
fn roughly(edit rng: Rng, count: Int, unit: Int) -> Int {
  if unit == 1 { return count }

  match rng.below(8) {
    0 => count * unit + 1
    1 if count != 0 => count * unit - 1
    2 => count * unit + rng.below(unit)
    else => count * unit
  }
}

// Returns a length of about `least` to `most` half cells.
fn Scale.length(self, edit rng: Rng, least: Int, most: Int) -> Int {
  count = least + rng.below(most - least + 1)
  roughly(edit rng, count, @cell_size / 2)
}

fn Scale.weight(self, edit rng: Rng, least: Int, most: Int) -> Int {
  count = least + rng.below(most - least + 1)
  roughly(edit rng, count, @weight_unit)
}

fn Scale.site(self, edit rng: Rng) -> Site {
  var grid = List.filled(@rows, List.filled(@columns, Ground.firm))
  for _ in 0..rng.below(2 + @columns * @rows / 12) {
    grid[rng.below(@rows)][rng.below(@columns)] = Ground.all[rng.below(Ground.all.size)]
  }

  trench_clearance = @length(edit rng, 0, 3)
  Site { cell_size: @cell_size, columns: @columns, rows: grid, trench_clearance }
}

fn Scale.crane(self, edit rng: Rng) -> Crane {
  var rows = List<Row>(), reach = @length(edit rng, 0, 2)
  for _ in 0..3 + rng.below(3) {
    rows.push(Row { reach, capacity: @weight(edit rng, 3, 11) })
    reach += @length(edit rng, 1, 5)
  }

  length = @length(edit rng, 1, 6)
  width = @length(edit rng, 1, 3)
  Crane { length, width, rigging: @weight(edit rng, 0, 1), chart: Chart { rows } }
}

// Its delivery point may be off the plan, and so may part of the panel.
fn Scale.panel(self, edit rng: Rng) -> Panel {
  margin = if @columns > 2 { 2 } else { 0 }
  x = @length(edit rng, margin, 2 * @columns - 1 - margin)
  centre = Point { x, y: @length(edit rng, 0, 2 * @rows - 1) }
  delivery_x = x + @length(edit rng, -4, 4)
  delivery_y = if @rows <= 5 {
    @length(edit rng, -2, 2 * @rows + 1)
  } else {
    centre.y + @length(edit rng, -4, 4)
  }

  width = @length(edit rng, 1, 5)
  Panel {
    name: ["P", "Gable", "North wall, west"][rng.below(3)],
    weight: @weight(edit rng, 1, 4),
    delivery: Point { x: delivery_x, y: delivery_y },
    placed: Rect { centre, width, depth: @length(edit rng, 1, 3) },
  }
}

pub fn random_job(seed: u32, kind: Kind) -> Job {
  var rng = random.new(seed), panels = List<Panel>()
  scale = Scale.random(edit rng, kind)
  site = scale.site(edit rng)
  crane = scale.crane(edit rng)
  for _ in 0..rng.below(10) { panels.push(scale.panel(edit rng)) }
  Job { site, crane, panels }
}

// Its panels are up to three times as heavy, and more of its ground is forbidden.
pub fn hard_job(seed: u32, kind: Kind) -> Job {
  var job = random_job(seed, kind), rng = random.new(seed)
  for edit panel in job.panels { panel.weight *= 1 + rng.below(3) }
  (columns, rows) = (job.site.columns, job.site.rows.size)
  for _ in 0..rng.below(max(2 * columns * rows / 3, 1)) {
    job.site.rows[rng.below(rows)][rng.below(columns)] = :out_of_bounds
  }

  job
}

// Some of its panels are moved to an edge or a corner of the plan, or just to either side of one.
pub fn edge_job(seed: u32, kind: Kind) -> Job {
  var job = random_job(seed, kind), rng = random.new(seed +% 1)
  (width, depth) = (job.site.columns * job.site.cell_size, job.site.rows.size * job.site.cell_size)
  for edit panel in job.panels {
    if rng.below(4) == 0 { panel.placed.centre.x = near_an_end(edit rng, width) }
    if rng.below(4) == 0 { panel.placed.centre.y = near_an_end(edit rng, depth) }
  }

  job
}

fn near_an_end(edit rng: Rng, length: Int) -> Int {
  end = rng.below(2) * length
  end + rng.below(3) - 1
}

// A hard job with at least one trench, and a clearance of up to six cells.
pub fn trenched_job(seed: u32, kind: Kind) -> Job {
  var job = hard_job(seed, kind), rng = random.new(seed +% 1)
  job.site.rows[rng.below(job.site.rows.size)][rng.below(job.site.columns)] = :trench
  half_cells = rng.below(13)
  job.site.trench_clearance = roughly(edit rng, half_cells, job.site.cell_size / 2)
  job
}

// The same job with a stretch of road, and a crane that has to drive in from it. Some of its panels
// become thin walls, which a short crane could jump if only the middles of cells were checked.
pub fn with_driving(take job: Job, seed: u32) -> Job {
  var rng = random.new(seed +% 2)
  (columns, rows, half_cell) = (job.site.columns, job.site.rows.size, job.site.cell_size / 2)
  (column, row) = (rng.below(columns), rng.below(rows))
  match rng.below(3) {
    0 => for edit line in job.site.rows { line[column] = :road }
    1 => job.site.rows[row] = List.filled(columns, Ground.road)
    else => job.site.rows[row][column] = :road
  }

  for edit panel in job.panels {
    if rng.below(6) == 0 {
      panel.placed = Rect { ..panel.placed, width: 1, depth: 10 * half_cell }
    }

    if rng.below(12) == 0 {
      panel.placed = Rect { ..panel.placed, width: 10 * half_cell, depth: 1 }
    }
  }

  (half_lengths, half_widths) = (1 + rng.below(4), 1 + rng.below(2))
  length = roughly(edit rng, half_lengths, half_cell)
  width = roughly(edit rng, half_widths, half_cell)
  spare = max(rng.below(5) - 2, 0)
  diagonal = model_report.rounded_up(length * length + width * width)
  turning_room = max(diagonal, max(length, width) + roughly(edit rng, spare, half_cell))
  job.crane.driving = Driving { length, width, turning_room }
  job
}

pub fn driven_job(seed: u32, kind: Kind) -> Job { with_driving(random_job(seed, kind), seed) }

// The same job with firm ground in place of any road that a panel lands on, so that its file is
// accepted.
pub fn with_open_roads(take job: Job) -> Job {
  for panel in job.panels {
    for cell in model.roads_under(job.site, panel) { job.site.rows[cell.row][cell.column] = :firm }
  }

  job
}

// The same job with a `max_used`. Most are high enough to leave a plan, and the round ones often
// put a load exactly at the limit.
pub fn with_margin(take job: Job, seed: u32) -> Job {
  var rng = random.new(seed +% 4)
  job.crane.max_used = match rng.below(4) {
    0 => 1 + rng.below(100)
    1 => [1, 50, 60, 75, 80, 100][rng.below(6)]
    else => 60 + rng.below(41)
  }

  job
}

// A crane that turns in one cell, on a site with scattered posts and bits of road. Its ways wind,
// and often tie.
pub fn maze_job(seed: u32) -> Job {
  var job = random_job(seed, :crowded), rng = random.new(seed +% 3)
  var rows: List<List<Ground>> = List.filled_by(9, _ => {
    List.filled_by(9, _ => if rng.below(4) == 0 { :out_of_bounds } else { :firm })
  })

  for _ in 0..1 + rng.below(3) { rows[rng.below(9)][rng.below(9)] = :road }
  job.site = Site { ..job.site, columns: 9, rows }
  job.crane.driving = Driving { length: 1, width: 1, turning_room: 2 }
  job
}
