import ./job_writer
import ./model
import ./random_jobs { Kind, driven_job, random_job, with_margin, with_open_roads }

const sample = """
  \{
    "site": \{"cell_size": 0.5, "trench_clearance": 1.25, "plan": [".T#", "..."]},
    "crane": \{
      "length": 7.2, "width": 5, "rigging": 150,
      "loads": [\{"reach": 3, "capacity": 9000}, \{"reach": 10.5, "capacity": 2000}]
    },
    "panels": [
      \{"name": "Gable", "weight": 1200, "delivery": [-2, 0.001], "position": [1.4, 0.6], "size": [3, 0.2]}
    ]
  }
  """

// Returns the message for the sample with one change.
fn complaint(before: Str, after: Str) -> Text {
  _ = read(sample.replace(before, after)) catch e { return e.message }
  "accepted"
}

test "every number is read exactly, in millimetres and kilograms" {
  rows = [Row { reach: 3000, capacity: 9000 }, Row { reach: 10_500, capacity: 2000 }]
  placed = Rect { centre: Point { x: 1400, y: 600 }, width: 3000, depth: 200 }
  expect read(sample) == Job {
    site: Site {
      cell_size: 500,
      columns: 3,
      rows: [[:firm, :trench, :out_of_bounds], [:firm, :firm, :firm]],
      trench_clearance: 1250,
    },
    crane: Crane { length: 7200, width: 5000, rigging: 150, chart: Chart { rows } },
    panels: [Panel { name: "Gable", weight: 1200, delivery: Point { x: -2000, y: 1 }, placed }],
  }
}

test "a job reads back as it was written" (seed: u32, kind: Kind) {
  job = each(
    random_job(seed, kind),
    driven_job(seed, kind),
    with_open_roads(driven_job(seed, kind)),
    with_margin(random_job(seed, kind), seed),
  )
  if job.panels.is_empty() or model.first_roadblock(job) is not none {
    expect read(job_writer.write(job)) fails InvalidJob(_)
  } else {
    expect read(job_writer.write(job)) == job
  }
}

test "a plan may be 100 km each way, and no more" {
  wide = sample.replace(`".T#", "..."`, each(`".."`, `".", "."`))
  site = read(wide.replace(": 0.5", ": 50000")).site
  expect max(site.width(), site.depth()) == 100_000_000
  expect read(wide.replace(": 0.5", ": 50000.002")) fails InvalidJob {
    message: `"site.plan": must be at most 100 km across`,
  }
}

test "a mistake in the plan is refused" {
  expect complaint(`"..."`, `"...."`) == `"site.plan[1]": is 4 cells long, but the first row is 3`
  expect complaint(`"..."`, `".."`) == `"site.plan[1]": is 2 cells long, but the first row is 3`
  expect complaint(".T#", ".t#") == `"site.plan[0]": has 't', but a cell is '.', 'R', 'T' or '#'`
  expect complaint(`".T#", "..."`, each("", `""`)) == `"site.plan": needs at least one cell`
  expect complaint(": 0.5", ": 0.125") == `"site.cell_size": must be an even number of millimetres`
  expect complaint(": 0.5", ": 40000") == `"site.plan": must be at most 100 km across`
}

test "a load table has to have rows, in rising order" {
  expect complaint("10.5", each("3", "2"))
    == `"crane.loads[1].reach": must be more than the reach before it`
  expect complaint(`{"reach": 3, "capacity": 9000}, {"reach": 10.5, "capacity": 2000}`, "")
    == `"crane.loads": needs at least one row`
}

test "there has to be a panel" {
  expect complaint(sample.lines()[7], "") == `"panels": needs at least one panel`
}

test "a position may be on the plan's edge or corner, and no farther out" {
  expect complaint("1.4, 0.6", "{each("0", "0.7", "1.5")}, {each("0", "0.6", "1")}") == "accepted"
  expect complaint("1.4, 0.6", each("-0.001, 0.6", "1.501, 0.6", "1.4, -0.001", "1.4, 1.001"))
    == `"panels[0].position": is off the plan`
}

test "a bad number or name is refused with its path" {
  expect complaint("1200", "0") == `"panels[0].weight": must be 1 to 1000000000`
  expect complaint("0.001", "0.0001")
    == `"panels[0].delivery[1]": must have at most 3 digits after the point`
  expect complaint("-2,", "-100000.001,") == `"panels[0].delivery[0]": must be within 100 km`
  expect complaint("[3, 0.2]", "[3, 0]")
    == `"panels[0].size[1]": must be above 0, and at most 100 km`
  expect complaint("[1.4, 0.6]", "[1.4, 0.6, 2]")
    == `"panels[0].position[2]": has the wrong number of items`
  expect complaint(`"rigging": 150,`, "") == `"crane.rigging": is needed`
  expect complaint("rigging", "riging")
    == `"crane": line 4: riging isn't allowed here. Did you mean rigging?`
}

test "a figure that would make a lift look safer than it is gets refused" {
  expect complaint("150", "-1") == `"crane.rigging": must be 0 to 1000000000`
  expect complaint("1.25", "-0.001") == `"site.trench_clearance": must be from 0 to 100 km`
  expect complaint(`"reach": 3`, `"reach": -3`)
    == `"crane.loads[0].reach": must be from 0 to 100 km`
  expect complaint("7.2", "0") == `"crane.length": must be above 0, and at most 100 km`
  expect complaint(`"width": 5`, `"width": 0`)
    == `"crane.width": must be above 0, and at most 100 km`
  expect complaint("1200", "1200.5") == `"panels[0].weight": must be a whole number`
  expect complaint("1200", `1200, "weight": 1`) == `"panels[0].weight": appears twice`
}

fn driving_complaint(entry: Str) -> Text {
  complaint(`"rigging": 150,`, "\"rigging\": 150, \"driving\": {entry},")
}

test "the turning room has to take the driving diagonal" {
  (size, too_little, diagonal) = each(
    (`"length": 4, "width": 3`, "4.999", "5.000"),
    (`"length": 3, "width": 2.5`, "3.905", "3.906"),
    (`"length": 2.5, "width": 3`, "2.999", "3.906"),
    (`"length": 8, "width": 0.001`, "8", "8.001"),
    (`"length": 80000, "width": 60000`, "99999.999", "100000.000"),
  )
  expect driving_complaint("\{{size}, \"turning_room\": {diagonal}}") == "accepted"
  expect driving_complaint("\{{size}, \"turning_room\": {too_little}}")
    == "\"crane.driving.turning_room\": must be at least {diagonal} m, the diagonal of the driving length and width"
}

test "driving needs all three fields, each above 0" {
  entry = `{"length": 1, "width": 1, "turning_room": 1}`
  field = each("length", "width", "turning_room")
  expect driving_complaint(entry.replace("{field}\": 1", "{field}\": 0"))
    == "\"crane.driving.{field}\": must be above 0, and at most 100 km"

  without = entry.replace("\"{field}\": 1, ", "").replace(", \"{field}\": 1", "")
  expect driving_complaint(without) == "\"crane.driving.{field}\": is needed"
}

test "a null doesn't turn the check of the ways off" {
  expect driving_complaint("null") == `"crane.driving": is null`
}

fn margin_complaint(value: Str) -> Text {
  complaint(`"rigging": 150,`, "\"rigging\": 150, \"max_used\": {value},")
}

test "max_used is a whole number from 1 to 100" {
  expect ["1", "85", "100"].all(value => margin_complaint(value) == "accepted")
  for value in ["0", "101", "-85"] {
    expect margin_complaint(value) == `"crane.max_used": must be 1 to 100`
  }

  for value in ["0.85", "85.5", `"85"`, `"85%"`, "true", "[85]"] {
    expect margin_complaint(value) == `"crane.max_used": must be a whole number`
  }

  expect margin_complaint("85.0") == `"crane.max_used": must be a whole number, without a point`
  expect margin_complaint(`85, "max_used": 100`) == `"crane.max_used": appears twice`
}

test "a null doesn't turn the margin off" {
  expect margin_complaint("null") == `"crane.max_used": is null`
}

test "no field has a default" {
  field = each(
    "site",
    "cell_size",
    "trench_clearance",
    "plan",
    "crane",
    "length",
    "width",
    "rigging",
    "loads",
    "reach",
    "capacity",
    "panels",
    "name",
    "weight",
    "delivery",
    "position",
    "size",
  )
  expect json.decode<JobEntry>(sample.replace("\"{field}\"", `"ignored"`)) fails _
}

test "a damaged file is read or refused, and never panics" (position: u16, new_byte: u8?) {
  var bytes = copy sample.bytes
  index = Int(position) % bytes.size
  if new_byte is some(byte) { bytes[index] = byte } else { bytes.truncate(index) }
  _ = read(bytes.utf8_lossy()) catch InvalidJob(_) { return }
}
