// Writes a job as a job file, by README.md's description of one.
import ./job { Crane, Job, Panel }
import ./model_report { metres }
import ./site { Ground }

table symbol(ground: Ground) -> Str {
  :firm          => "."
  :road          => "R"
  :trench        => "T"
  :out_of_bounds => "#"
}

fn pair(first: Int, second: Int) -> Text { "[{metres(first)}, {metres(second)}]" }

// The name mustn't need escaping.
fn panel_entry(panel: Panel) -> Text {
  """
    \{
      "name": "{panel.name}", "weight": {panel.weight},
      "delivery": {pair(panel.delivery.x, panel.delivery.y)},
      "position": {pair(panel.placed.centre.x, panel.placed.centre.y)},
      "size": {pair(panel.placed.width, panel.placed.depth)}
    }
    """
}

fn driving_entry(crane: Crane) -> Text {
  driving = crane.driving else return ""
  """
    "driving": \{
      "length": {metres(driving.length)}, "width": {metres(driving.width)},
      "turning_room": {metres(driving.turning_room)}
    },
    """
}

fn margin_entry(crane: Crane) -> Text {
  percent = crane.max_used else return ""
  "\"max_used\": {percent},"
}

pub fn write(job: Job) -> Text {
  plan = job.site.rows.map(row => "\"{row.map(symbol).join("")}\"")
  loads = job.crane.chart.rows.map(
    row => "\{\"reach\": {metres(row.reach)}, \"capacity\": {row.capacity}}"
  )
  """
    \{
      "site": \{
        "cell_size": {metres(job.site.cell_size)},
        "trench_clearance": {metres(job.site.trench_clearance)},
        "plan": [{plan.join(", ")}]
      },
      "crane": \{
        "length": {metres(job.crane.length)}, "width": {metres(job.crane.width)},
        {driving_entry(job.crane)} {margin_entry(job.crane)}
        "rigging": {job.crane.rigging}, "loads": [{loads.join(", ")}]
      },
      "panels": [{job.panels.map(panel_entry).join(", ")}]
    }
    """
}
