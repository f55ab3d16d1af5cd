// Puts a plan into words and tables.
import printf
import unicode
import ./geometry { Metres, Point }
import ./job { Job }
import ./planner { Stop }

pub fn describe_plan(job: Job, stops: [Stop]) -> Text {
  positions = stops.size.with_noun("crane position", "crane positions")
  var text = "{job.panels.size.with_noun("lift", "lifts")} from {positions}.\n"
  for index, stop in stops {
    text.add("\n{title(job, stop, index + 1)}\n\n{lift_table(job, stop)}")
    if first_in_the_way(job, stop) is some(lift) {
      text.add(
        "\nThe crane has to leave this place before {lift_name(job, lift)}, which lands on it.\n"
      )
    }
  }

  text
}

pub fn title(job: Job, stop: Stop, number: Int) -> Text {
  lifts = if stop.end == stop.first + 1 {
    "lift {stop.end}"
  } else {
    "lifts {stop.first + 1} to {stop.end}"
  }

  centre = job.site.centre(stop.place.cell)
  "Position {number}: {lifts}, from {coordinates(centre)}, lying {stop.place.heading.label}"
}

fn lift_table(job: Job, stop: Stop) -> Text {
  centre = job.site.centre(stop.place.cell)
  var rows: List<List<Text>> = [
    ["Lift", "Panel", "Pick-up m", "Set-down m", "Load kg", "Capacity kg", "Used"],
  ]
  for lift in stop.first..stop.end {
    panel = job.panels[lift]
    effort = job.crane.effort(panel, centre)
    rows.push([
      "{lift + 1}",
      panel.name,
      reach_text(centre.squared_distance(panel.delivery)),
      reach_text(centre.squared_distance(panel.placed.centre)),
      job.crane.load(panel).with_commas(),
      effort.capacity.with_commas(),
      "{effort.percent}%",
    ])
  }

  unicode.format_table(rows, [:right, :left, :right, :right, :right, :right, :right])
}

fn first_in_the_way(job: Job, stop: Stop) -> Int? {
  footprint = job.footprint(stop.place)
  job.panels.find_where(panel => footprint.overlaps(panel.placed))
}

fn lift_name(job: Job, lift: Int) -> Text {
  "lift {lift + 1} ({printf.replace_control_chars(job.panels[lift].name)})"
}

// A reach is rounded up to the millimetre, so that one just past a row never looks to be on it.
fn reach_text(squared: Int) -> Text {
  root = squared.isqrt()
  Metres.units(if root * root == squared { root } else { root + 1 }).text()
}

fn coordinates(point: Point) -> Text { "({metres(point.x)}, {metres(point.y)})" }

pub fn metres(millimetres: Int) -> Text {
  Metres.units(millimetres).text().without_trailing_zeros()
}
