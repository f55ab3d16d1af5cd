// All of the slow model's wording: for a plan, for having none, and for bad input. Like the rest of
// the model, this calls none of the program's rules or formatting.
import ./model { JobReason, LiftReason }
import ./model_driving
import ./job { Job, Place }
import ./planner { Stop }
import ./site { Cell }

fn three_decimals(millimetres: Int) -> Text {
  sign = if millimetres < 0 { "-" } else { "" }
  "{sign}{millimetres.abs() / 1000}.{(millimetres.abs() % 1000).zero_pad(3)}"
}

pub fn metres(millimetres: Int) -> Text {
  var text = three_decimals(millimetres)
  while text.ends_with("0") { _ = text.pop() }
  text.trim_suffix(".")
}

// Returns the shortest whole reach that isn't short of the exact one.
pub fn rounded_up(squared: Int) -> Int {
  var too_short = -1, enough = 1_000_000_000
  while enough - too_short > 1 {
    between = (too_short + enough) / 2
    if between * between >= squared { enough = between } else { too_short = between }
  }

  enough
}

fn counted(count: Int, noun: Str) -> Text {
  if count == 1 { "1 {noun}" } else { "{count} {noun}s" }
}

fn title(job: Job, stop: Stop, number: Int) -> Text {
  (first, last) = (stop.first + 1, stop.end)
  lifts = if first == last { "lift {first}" } else { "lifts {first} to {last}" }
  (x, y) = model.middle(job, stop.place)
  heading = if stop.place.heading == :east_west { "east-west" } else { "north-south" }
  "Position {number}: {lifts}, from ({metres(x)}, {metres(y)}), lying {heading}"
}

// It's empty without `driving`.
fn way_line(job: Job, stop: Stop) -> Text {
  route = model_driving.route_to(job, stop.place, stop.end) else return ""
  size = job.site.cell_size
  points = route.order.map(((row, column)) => {
    "({metres(column * size + size / 2)}, {metres(row * size + size / 2)})"
  })

  heading = if route.places[0].heading == :east_west { "east-west" } else { "north-south" }
  start =
    "Way in and out: {metres(route.millimetres)} m from the road at {points[0]}, lying {heading}"
  if points.size == 1 { return "{start}, with no turns.\n" }
  "{start}, turning at {points[1..].join(", ")}.\n"
}

fn lift_row(job: Job, place: Place, lift: Int) -> List<Text> {
  (pick_up, set_down) = model.reaches(job, place, lift)
  capacity = model.capacity_for(job, place, lift) else panic("the lift is within reach")
  [
    "{lift + 1}",
    job.panels[lift].name,
    three_decimals(rounded_up(pick_up)),
    three_decimals(rounded_up(set_down)),
    (job.panels[lift].weight + job.crane.rigging).with_commas(),
    capacity.with_commas(),
    "{model.percent_used(job, place, lift)}%",
  ]
}

// The names are aligned left, and the figures right.
fn lift_table(job: Job, stop: Stop) -> Text {
  var rows: List<List<Text>> = [
    ["Lift", "Panel", "Pick-up m", "Set-down m", "Load kg", "Capacity kg", "Used"],
  ]
  for lift in stop.first..stop.end { rows.push(lift_row(job, stop.place, lift)) }
  var text = ""
  for row in rows {
    cells = List.filled_by(row.size, column => {
      width = model.largest(rows.map(other => other[column].size))
      if column == 1 { row[column].pad_end(width) } else { row[column].pad_start(width) }
    })

    text.add("{cells.join("  ")}\n")
  }

  text
}

fn margin_line(job: Job) -> Text {
  match job.crane.max_used {
    none => ""
    some(percent) => "No lift may use more than {percent}% of the load table.\n"
  }
}

fn tables(job: Job, stops: [Stop]) -> Text {
  var text = "{counted(job.panels.size, "lift")} from {counted(stops.size, "crane position")}.\n"
  text.add(margin_line(job))
  for index, stop in stops {
    text.add("\n{title(job, stop, index + 1)}\n{way_line(job, stop)}\n{lift_table(job, stop)}")
    lift = model.first_landing_on(job, stop.place) else continue
    text.add("\nThe crane has to leave this place before lift {lift + 1} ")
    text.add("({job.panels[lift].name}), which lands on it.\n")
  }

  text
}

// The first mark in the key that applies is shown.
fn symbol(job: Job, stop: Stop, cell: Cell) -> Char {
  if cell == stop.place.cell { return '@' }

  east_west = stop.workable.has(Place { cell, heading: :east_west })
  north_south = stop.workable.has(Place { cell, heading: :north_south })
  if east_west and north_south { return '+' }
  if north_south { return '|' }
  if east_west { return '-' }

  size = job.site.cell_size
  (west, north) = (cell.column * size, cell.row * size)
  is_delivery = job.panels[stop.first..stop.end].any(panel => {
    west <= panel.delivery.x < west + size and north <= panel.delivery.y < north + size
  })

  if is_delivery { return 'D' }

  square = model.sides(west + size / 2, north + size / 2, size, size)
  if job.panels[..stop.end].any(panel => model.panel_sides(panel).meets(square)) { return 'P' }

  match job.site.rows[cell.row][cell.column] {
    :out_of_bounds => '#'
    :trench => 'T'
    :road => 'R'
    :firm => '.'
  }
}

// What a map's title adds if the chosen cell works both ways round.
fn remark(stop: Stop) -> Text {
  if stop.workable.count(place => place.cell == stop.place.cell) < 2 { return "" }

  other = if stop.place.heading == :east_west { "north-south" } else { "east-west" }
  " (@ works lying {other} too)"
}

fn map(job: Job, stop: Stop) -> Text {
  size = job.site.cell_size
  margin = model.largest(List.filled_by(job.site.rows.size, row => metres(row * size).size))
  var ruler = " ".repeat(margin + 1)
  for column in 0..job.site.columns by 5 { ruler.add(metres(column * size).pad_end(10)) }
  var text = "{ruler.trim_end()}\n"
  for row in 0..job.site.rows.size {
    text.add(metres(row * size).pad_start(margin))
    for column in 0..job.site.columns { text.add(" {symbol(job, stop, Cell { column, row })}") }
    text.add("\n")
  }

  text
}

pub const key = """
  Key to the maps. A place is where the middle of the crane stands.
    @  the chosen place
    +  workable either way
    |  workable, lying north-south
    -  workable, lying east-west
    D  delivery point
    P  panel in place by the last lift
    #  out of bounds
    T  trench
    .  firm ground

  """

pub const key_with_road = key.replace("  .  firm", "  R  road, for driving only\n  .  firm")

// Returns all that's printed for the model's plan.
pub fn report_for(job: Job, stops: [Stop]) -> Text {
  var text = tables(job, stops)
  for index, stop in stops {
    text.add("\nWorkable places for position {index + 1}{remark(stop)}\n\n{map(job, stop)}")
  }

  has_road = job.site.rows.any(row => row.any(ground => ground == :road))
  "{text}\n{if has_road { key_with_road } else { key }}"
}

fn job_reason_text(job: Job, reason: JobReason) -> Text {
  match reason {
    :fits_nowhere => "The crane's footprint fits nowhere on the firm ground"
    :only_near_trenches => {
      clearance = metres(job.site.trench_clearance)
      "The crane's footprint fits on the firm ground, but nowhere that's {clearance} m clear of every trench"
    }
    :no_road => "The plan has no road with room for the crane, clear of the trenches"
  }
}

fn lift_reason_text(load: Int, reason: LiftReason) -> Text {
  match reason {
    :out_of_reach => "the crane can't stand anywhere that has both ends within its reach"
    :none_free => "every place that has both ends within reach is on a placed panel, or where this panel waits or is set down"
    :cut_off => "every free place that has both ends within reach is cut off from the road"
    :too_heavy(best, cut_off_place_could) => {
      more = if cut_off_place_could {
        ". A place that's cut off from the road could do it"
      } else {
        ""
      }

      "the load is {load.with_commas()} kg, and the best place can carry {best.with_commas()} kg{more}"
    }
  }
}

// Returns all that's printed when there's no plan, or none if there is one.
pub fn no_plan_for(job: Job) -> Text? {
  allowed = model.allowed_places(job)
  var lines = ""
  for lift, panel in job.panels {
    reason = model.reason_for_lift(job, allowed, lift) else continue
    words = lift_reason_text(panel.weight + job.crane.rigging, reason)
    lines.add("No place suits lift {lift + 1} ({panel.name}): {words}.\n")
  }

  if lines.is_empty() { return none }
  if model.reason_for_job(job, allowed) is some(reason) {
    lines = "{job_reason_text(job, reason)}.\n"
  }

  "There's no plan.\n{margin_line(job)}{lines}"
}

// Returns the message for a job whose file is refused, or none if it's accepted.
pub fn complaint_for(job: Job) -> Text? {
  if job.panels.is_empty() { return `"panels": needs at least one panel` }
  if model.first_stray(job) is some(index) {
    return "\"panels[{index}].position\": is off the plan"
  }

  index = try model.first_roadblock(job)
  advice = "Draw a driveway as firm ground, since every 'R' is taken to be open to the street"
  "\"panels[{index}]\": lands on the road. {advice}"
}
