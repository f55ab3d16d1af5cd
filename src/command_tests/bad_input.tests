// Jobs that are refused. src/job_file.tests has the message for each field.
import server/scenarios
import ./answers { bad_input, off_the_plan }
import ./drafts { draft, nimble, panel, run }

test "a position off the plan is reported before an earlier one on a road" with scenarios {
  job = draft(plan: ["R..."], driving: nimble, loads: [(1, 2000), (4, 1000)], panels: [
    panel("Wall", 500, from: [3.5, -1], to: [0.5, 0.5]),
    panel("Gable", 500, from: [3.5, -1], to: [4.001, 0.5]),
  ])
  expect run(job) == off_the_plan(1)
}

test "a load table that's out of order is refused" with scenarios {
  job = draft(plan: ["...."], loads: [(1, 2000), (4, 1000), (3, 1500)], panels: [
    panel("Wall", 500, from: [3.5, -1], to: [0.5, 0.5]),
  ])
  expect run(job) == bad_input(`"crane.loads[2].reach": must be more than the reach before it`)
}
