// Reads a job from JSON. The file is in metres and kilograms, and nothing in it is rounded or
// given a default.
import json { Json }
import ./rules
import ./chart { Chart, Kilograms, Row, max_kilograms }
import ./geometry { Metres, Point, Rect, distance_text, max_length }
import ./job { Crane, Driving, Job, Panel, Percent }
import ./roads { Roads }
import ./site { Ground, Site }

type Offset = Metres where -100_000 <= it <= 100_000, "must be within 100 km"
type Distance = Metres where 0 <= it <= 100_000, "must be from 0 to 100 km"
type Extent = Metres where 0 < it <= 100_000, "must be above 0, and at most 100 km"
type Weight = Int where 1 <= it <= max_kilograms

data JobEntry is Json { site: SiteEntry, crane: CraneEntry, panels: List<PanelEntry> }
data SiteEntry is Json { cell_size: Extent, trench_clearance: Distance, plan: List<Text> }
data RowEntry is Json { reach: Distance, capacity: Kilograms }
data DrivingEntry is Json { length: Extent, width: Extent, turning_room: Extent }

data CraneEntry {
  length: Extent,
  width: Extent,
  rigging: Kilograms,
  loads: List<RowEntry>,
  driving: DrivingEntry?,
  max_used: Percent?,
}

// A null is refused, since it would turn the check of the ways or the margin off without a word.
CraneEntry is Json { null_is_none = false }

data PanelEntry is Json {
  name: Text,
  weight: Weight,
  delivery: [Offset; 2],
  position: [Offset; 2],
  size: [Extent; 2],
}

pub data InvalidJob { message: Text }

pub fn read(text: Str) -> Job {
  claim terminates

  claim if succeeds {
    every lift in 0..result.panels.size { rules.lands_on_the_plan(result, lift) }
  }

  claim if succeeds { rules.leaves_the_roads_open(result) }

  entry = json.decode_strict<JobEntry>(text) catch e { fail InvalidJob { message: "{e}" } }
  if entry.panels.is_empty() { fail invalid("panels", "needs at least one panel") }
  job = Job {
    site: entry.site.site(),
    crane: entry.crane.crane(),
    panels: entry.panels.map(panel => panel.panel()),
  }

  if first_off_the_plan(job) is some(lift) {
    fail invalid("panels[{lift}].position", "is off the plan")
  }

  if job.crane.driving is not none and first_on_a_road(job) is some(lift) {
    advice = "Draw a driveway as firm ground, since every 'R' is taken to be open to the street"
    fail invalid("panels[{lift}]", "lands on the road. {advice}")
  }

  job
}

fn first_off_the_plan(job: Job) -> Int? {
  claim every lift in 0..(result else job.panels.size) { rules.lands_on_the_plan(job, lift) }
  claim if result is some(lift) {
    0 <= lift < job.panels.size and not rules.lands_on_the_plan(job, lift)
  }

  job.panels.find_where(panel => not job.site.takes_in(panel.placed.centre))
}

fn first_on_a_road(job: Job) -> Int? {
  claim every lift in 0..(result else job.panels.size) { not rules.lands_on_a_road(job, lift) }
  claim if result is some(lift) { rules.lands_on_a_road(job, lift) }

  roads = Roads.new(job.site)
  prove every lift in 0..job.panels.size {
    roads.any_under(job.panels[lift].placed) == rules.lands_on_a_road(job, lift)
  } by {
    rules.lands_on_a_road_is_exact(job, lift)
  }

  job.panels.find_where(panel => roads.any_under(panel.placed))
}

fn invalid(path: Str, reason: Str) -> InvalidJob { InvalidJob { message: "\"{path}\": {reason}" } }

fn SiteEntry.site(self) -> Site {
  cell_size = @cell_size.units
  if cell_size % 2 != 0 {
    fail invalid("site.cell_size", "must be an even number of millimetres")
  }

  if @plan.is_empty() or @plan[0].is_empty() {
    fail invalid("site.plan", "needs at least one cell")
  }

  columns = @plan[0].char_count()
  if max(columns, @plan.size) > max_length / cell_size {
    fail invalid("site.plan", "must be at most 100 km across")
  }

  var rows = List<List<Ground>>()
  for index, line in @plan {
    path = "site.plan[{index}]"
    row = line.char_list().map(symbol => {
      Ground.of_symbol(symbol)
        else fail invalid(path, "has '{symbol}', but a cell is '.', 'R', 'T' or '#'")
    })

    if row.size != columns {
      fail invalid(path, "is {row.size} cells long, but the first row is {columns}")
    }

    rows.push(row)
  }

  Site { cell_size, columns, rows, trench_clearance: @trench_clearance.units }
}

fn CraneEntry.crane(self) -> Crane {
  if @loads.is_empty() { fail invalid("crane.loads", "needs at least one row") }

  // Rows that are out of order are refused, since sorting would turn a typo into a longer reach.
  for index in 1..@loads.size {
    if @loads[index].reach <= @loads[index - 1].reach {
      fail invalid("crane.loads[{index}].reach", "must be more than the reach before it")
    }
  }

  rows = @loads.map(row => Row { reach: row.reach.units, capacity: row.capacity })
  Crane {
    length: @length.units,
    width: @width.units,
    rigging: @rigging,
    chart: Chart { rows },
    driving: @driving.map(entry => entry.driving()),
    max_used: @max_used,
  }
}

fn DrivingEntry.driving(self) -> Driving {
  (length, width, turning_room) = (@length.units, @width.units, @turning_room.units)
  diagonal_squared = length * length + width * width
  if turning_room * turning_room < diagonal_squared {
    diagonal = distance_text(diagonal_squared)
    reason = "must be at least {diagonal} m, the diagonal of the driving length and width"
    fail invalid("crane.driving.turning_room", reason)
  }

  Driving { length, width, turning_room }
}

fn PanelEntry.panel(self) -> Panel {
  placed = Rect { centre: point(@position), width: @size[0].units, depth: @size[1].units }
  Panel { name: @name, weight: @weight, delivery: point(@delivery), placed }
}

fn point(pair: [Offset; 2]) -> Point { Point { x: pair[0].units, y: pair[1].units } }
