// Jobs with `max_used`.
import json
import server/scenarios { CommandResult }
import ../main { run_file }
import ../model_report
import ./answers { bad_input, no_plan }
import ./drafts { Draft, Row, draft, from_file, nimble, panel, run }

const margin_file: Str = embed "../../examples/margin.json"
const margin_report: Str = embed "../../examples/margin.txt"
const margin_of_85 = "No lift may use more than 85% of the load table."

test "a margin of 85% costs the heavier bungalow a position" with scenarios {
  expect run_file(margin_file) == CommandResult { stdout: margin_report }

  var job = from_file(margin_file)
  job.crane.max_used = none
  without = run(job).stdout
  expect without.starts_with("10 lifts from 2 crane positions.\n\n")
  expect without.contains("3,500        3,900   90%")
}

// A wall goes on the second cell of a row, and is delivered to the first.
fn one_wall(weight: Int, max_used: Int?) -> Draft {
  draft(
    plan: ["##........."],
    max_used: max_used,
    loads: [(1, 4000), (3, 3000), (5, 2000), (8, 1000)],
    panels: [panel("Wall", weight, from: [0.5, 0.5], to: [1.5, 0.5])],
  )
}

test "a place that's exactly at the margin is on the map" with scenarios {
  expect run(one_wall(weight: 1600, max_used: 85)) == CommandResult {
    stdout: """
      1 lift from 1 crane position.
      No lift may use more than 85% of the load table.

      Position 1: lift 1, from (2.5, 0.5), lying east-west

      Lift  Panel  Pick-up m  Set-down m  Load kg  Capacity kg  Used
         1  Wall       2.000       1.000    1,700        3,000   57%

      Workable places for position 1 (@ works lying north-south too)

        0         5         10
      0 D P @ + + + . . . . .

      {model_report.key}
      """,
  }
}

test "85% of 2,010 kg doesn't allow 1,709 kg" with scenarios {
  var job = one_wall(weight: 1609, max_used: 85)
  job.crane.loads[2] = Row { reach: 5, capacity: 2010 }
  expect run(job) == CommandResult {
    stdout: """
      1 lift from 1 crane position.
      No lift may use more than 85% of the load table.

      Position 1: lift 1, from (2.5, 0.5), lying east-west

      Lift  Panel  Pick-up m  Set-down m  Load kg  Capacity kg  Used
         1  Wall       2.000       1.000    1,709        3,000   57%

      Workable places for position 1 (@ works lying north-south too)

        0         5         10
      0 D P @ + . . . . . . .

      {model_report.key}
      """,
  }
}

test "a margin can leave only places that a later panel lands on" with scenarios {
  var job = one_wall(weight: 1700, max_used: 85)
  job.panels.push(panel("Porch", 400, from: [0.5, 0.5], to: [3, 0.5], size: [2, 1]))
  expect run(job) == CommandResult {
    stdout: """
      2 lifts from 2 crane positions.
      No lift may use more than 85% of the load table.

      Position 1: lift 1, from (2.5, 0.5), lying east-west

      Lift  Panel  Pick-up m  Set-down m  Load kg  Capacity kg  Used
         1  Wall       2.000       1.000    1,800        3,000   60%

      The crane has to leave this place before lift 2 (Porch), which lands on it.

      Position 2: lift 2, from (4.5, 0.5), lying east-west

      Lift  Panel  Pick-up m  Set-down m  Load kg  Capacity kg  Used
         2  Porch      4.000       1.500      500        2,000   25%

      Workable places for position 1 (@ works lying north-south too)

        0         5         10
      0 D P @ + . . . . . . .

      Workable places for position 2 (@ works lying north-south too)

        0         5         10
      0 D P P P @ + + + + . .

      {model_report.key}
      """,
  }
}

test "a max_used of 100 is stated too" with scenarios {
  expect run(one_wall(weight: 1900, max_used: 100)) == CommandResult {
    stdout: """
      1 lift from 1 crane position.
      No lift may use more than 100% of the load table.

      Position 1: lift 1, from (2.5, 0.5), lying east-west

      Lift  Panel  Pick-up m  Set-down m  Load kg  Capacity kg  Used
         1  Wall       2.000       1.000    2,000        3,000   67%

      Workable places for position 1 (@ works lying north-south too)

        0         5         10
      0 D P @ + + + . . . . .

      {model_report.key}
      """,
  }
}

test "the margin is stated when there's no plan, whatever the reason" with scenarios {
  var with_a_shed = one_wall(weight: 1600, max_used: 85)
  with_a_shed.panels.push(panel("Shed", 400, from: [-9, 0.5], to: [1.5, 0.5]))
  expect run(with_a_shed) == no_plan([
    margin_of_85,
    "No place suits lift 2 (Shed): the crane can't stand anywhere that has both ends within its reach.",
  ])

  var with_no_ground = one_wall(weight: 1600, max_used: 85)
  with_no_ground.site.plan = ["###########"]
  expect run(with_no_ground)
    == no_plan([margin_of_85, "The crane's footprint fits nowhere on the firm ground."])
}

test "the best place's figure is the most that the margin allows" with scenarios {
  var job = one_wall(weight: 2459, max_used: 85)
  job.crane.loads[1] = Row { reach: 3, capacity: 3010 }
  expect run(job) == no_plan([
    margin_of_85,
    "No place suits lift 1 (Wall): the load is 2,559 kg, and the best place can carry 2,558 kg.",
  ])

  job.named("Wall").weight = 2458
  expect run(job).exit_code == 0
}

test "a place that's cut off has to keep the margin too" with scenarios {
  job = draft(
    plan: ["R.##.#"],
    driving: nimble,
    max_used: 85,
    loads: [(1, 2000), (2, 1500), (4, 1010)],
    panels: [
      panel("Wall", 1600, from: [5.5, 0.5], to: [3.5, 0.5]),
      panel("Gable", 1601, from: [5.5, 0.5], to: [3.5, 0.5]),
      panel("Post", 758, from: [5.5, 0.5], to: [3.5, 0.5]),
    ],
  )
  expect run(job) == no_plan([
    margin_of_85,
    "No place suits lift 1 (Wall): the load is 1,700 kg, and the best place can carry 858 kg. A place that's cut off from the road could do it.",
    "No place suits lift 2 (Gable): the load is 1,701 kg, and the best place can carry 858 kg.",
  ])
}

test "a max_used that's out of range or null is bad input" with scenarios {
  expect run(one_wall(weight: 1600, max_used: 101))
    == bad_input(`"crane.max_used": must be 1 to 100`)

  // A draft can't hold a null.
  text = json.encode(one_wall(weight: 1600, max_used: 85))
  expect run_file(text.replace(`"max_used":85`, `"max_used":null`))
    == bad_input(`"crane.max_used": is null`)
}
