// Puts a plan into words and tables.
import printf
import unicode
import ./access { Access }
import ./geometry { Point, distance_text, metres_text }
import ./job { Job }
import ./lifting
import ./obstacles { JobObstacle, LiftObstacle, Shortfall }
import ./planner { Stop }
import ./rules
import ./site_map
import ./standing
import ./way { Way }

pub fn describe_plan(job: Job, stops: [Stop]) -> Text {
  proved require planner.do_lifts(job, stops, job.panels.size)
  proved require every stop in stops { planner.has_its_way(job, stop) }

  claim terminates

  positions = stops.size.with_noun("crane position", "crane positions")
  var text = "{job.panels.size.with_noun("lift", "lifts")} from {positions}.\n{margin_line(job)}"
  for index, stop in stops {
    text.add("\n{title(job, stop, index + 1)}\n")
    if stop.way is some(way) { text.add("{way_text(job, way)}\n") }

    text.add("\n{lift_table(job, stop)}")
    text.add(warning_to_leave(job, stop))
  }

  text
}

// It's empty without `max_used`.
fn margin_line(job: Job) -> Text {
  percent = job.crane.max_used else return ""
  "No lift may use more than {percent}% of the load table.\n"
}

pub fn describe_maps(job: Job, stops: [Stop]) -> Text {
  proved require every stop in stops { stop.is_safe(job) and planner.maps_exactly(job, stop) }

  claim terminates

  var text = ""
  for index, stop in stops {
    text.add("\n{map_title(stop, index + 1)}\n\n{site_map.draw(job, stop)}")
  }

  "{text}\n{site_map.key(job.site)}"
}

fn map_title(stop: Stop, number: Int) -> Text {
  text = "Workable places for position {number}"
  heading = site_map.hidden_heading(stop) else return text
  "{text} (@ works lying {heading.label} too)"
}

fn title(job: Job, stop: Stop, number: Int) -> Text {
  lifts = if stop.end == stop.first + 1 {
    "lift {stop.end}"
  } else {
    "lifts {stop.first + 1} to {stop.end}"
  }

  centre = job.site.centre(stop.place.cell)
  "Position {number}: {lifts}, from {coordinates(centre)}, lying {stop.place.heading.label}"
}

fn way_text(job: Job, way: Way) -> Text {
  proved require way.is_within(job.site)

  distance = metres_text(way.cells_driven() * job.site.cell_size)
  start = way.places[0]
  turns = way.turns().map(cell => coordinates(job.site.centre(cell)))
  ending: Text = if turns.is_empty() { "with no turns" } else { "turning at {turns.join(", ")}" }
  from = coordinates(job.site.centre(start.cell))
  "Way in and out: {distance} m from the road at {from}, lying {start.heading.label}, {ending}."
}

// It's empty unless a later panel lands where the crane stands.
fn warning_to_leave(job: Job, stop: Stop) -> Text {
  lift = job.first_clash(job.footprint(stop.place))
  if lift == job.panels.size { return "" }
  "\nThe crane has to leave this place before {lift_name(job, lift)}, which lands on it.\n"
}

// The columns of a table of lifts, from left to right.
table Column | heading: Str  | alignment: unicode.Align {
  number     | "Lift"        | :right
  name       | "Panel"       | :left
  pick_up    | "Pick-up m"   | :right
  set_down   | "Set-down m"  | :right
  load       | "Load kg"     | :right
  capacity   | "Capacity kg" | :right
  used       | "Used"        | :right
}

type TableRow = List<Text> where it.size == Column.all.size

fn lift_table(job: Job, stop: Stop) -> Text {
  proved require stop.is_safe(job)

  centre = job.site.centre(stop.place.cell)
  var rows: List<TableRow> = [Column.all.map(column => "{column.heading}")]
  for lift in stop.first..stop.end {
    prove rules.can_lift(job, stop.place, lift)
    rows.push(lift_row(job, lift, centre))
  }

  line_up(rows)
}

fn lift_row(job: Job, lift: Size, centre: Point) -> TableRow {
  proved require lift < job.panels.size and lifting.can_carry(job.crane, job.panels[lift], centre)

  panel = job.panels[lift]
  effort = lifting.effort(job.crane, panel, centre)
  Column.all.map(column => match column {
    :number => "{lift + 1}"
    :name => name_in_a_table(panel.name)
    :pick_up => distance_text(centre.squared_distance(panel.delivery))
    :set_down => distance_text(centre.squared_distance(panel.placed.centre))
    :load => job.crane.load(panel).with_commas()
    :capacity => effort.capacity.with_commas()
    :used => "{effort.percent}%"
  })
}

// `unicode.format_table` can't do this, since it would drop the mark after a right-to-left name.
fn line_up(rows: [TableRow]) -> Text {
  var widths = [0; Column.all.size], text = ""
  for row in rows {
    for at, cell in row { widths[at] = max(widths[at], unicode.display_width(cell)) }
  }

  for row in rows {
    for at, column in Column.all {
      if at > 0 { text.add("  ") }
      add_cell(edit text, row[at], widths[at], column.alignment)
    }

    text.add("\n")
  }

  text
}

// This pads in place, since `unicode.pad_start` would allocate for every cell of a long table.
fn add_cell(edit text: Text, cell: Str, width: Int, alignment: unicode.Align) {
  if alignment == :left { text.add(cell) }
  for _ in unicode.display_width(cell)..width { text.push(' ') }
  if alignment == :right { text.add(cell) }
}

pub fn describe_no_plan(job: Job) -> Text {
  claim terminates

  stands = standing.find_stands(job)
  access = Access.new(job)
  var text = "There's no plan.\n{margin_line(job)}"
  if obstacles.of_job(job, stands, access) is some(obstacle) {
    return "{text}{job_obstacle_text(job, obstacle)}.\n"
  }

  // Every impossible lift gets its reason, and not only the first.
  for lift, panel in job.panels {
    obstacle = obstacles.of_lift(job, stands, access, lift) else continue
    reason = lift_obstacle_text(job.crane.load(panel), obstacle)
    text.add("No place suits {lift_name(job, lift)}: {reason}.\n")
  }

  text
}

fn job_obstacle_text(job: Job, obstacle: JobObstacle) -> Text {
  match obstacle {
    :no_ground => "The crane's footprint fits nowhere on the firm ground"
    :too_near_trenches => {
      clearance = metres_text(job.site.trench_clearance)
      "The crane's footprint fits on the firm ground, but nowhere that's {clearance} m clear of every trench"
    }
    :no_road => "The plan has no road with room for the crane, clear of the trenches"
  }
}

fn lift_obstacle_text(load: Int, obstacle: LiftObstacle) -> Text {
  match obstacle {
    :out_of_reach => "the crane can't stand anywhere that has both ends within its reach"
    :panels_in_the_way => "every place that has both ends within reach is on a placed panel, or where this panel waits or is set down"
    :cut_off => "every free place that has both ends within reach is cut off from the road"
    :too_heavy(shortfall) => shortfall_text(load, shortfall)
  }
}

fn shortfall_text(load: Int, shortfall: Shortfall) -> Text {
  best = shortfall.best_capacity.with_commas()
  text = "the load is {load.with_commas()} kg, and the best place can carry {best} kg"
  if not shortfall.cut_off_place_could { return text }
  "{text}. A place that's cut off from the road could do it"
}

fn lift_name(job: Job, lift: Int) -> Text {
  require 0 <= lift < job.panels.size

  "lift {lift + 1} ({name_in_a_sentence(job.panels[lift].name)})"
}

// A name is made safe to print in two ways. Both turn a control character into U+FFFD, and they
// differ only over direction marks. In a sentence, a name's own marks become U+FFFD too.
fn name_in_a_sentence(name: Str) -> Text { printf.replace_control_chars(name) }

const left_to_right_mark = "\u{200e}"

// In a table, a name's own marks are left out, as `unicode.format_table` does for any cell. A
// Hebrew or Arabic name then gets one of ours, or the figures after it would run from right to left
// too.
fn name_in_a_table(name: Str) -> Text {
  printed = unicode.format_table([[name]], [:left]).trim_suffix("\n")
  runs_leftward = printed.char_list().any(character => character is '\u{590}'..='\u{8ff}')
  if runs_leftward { "{printed}{left_to_right_mark}" } else { printed }
}

fn coordinates(point: Point) -> Text { "({metres_text(point.x)}, {metres_text(point.y)})" }
