// Jobs that are refused. src/job_file.tests has the message for each field.
import server/scenarios
import ./answers { bad_input, off_the_plan, on_the_road }
import ./drafts { bungalow, draft, falling_loads, gates, nimble, panel, run }

test "a load table that's out of order is refused" with scenarios {
  job = draft(plan: ["...."], loads: [(1, 2000), (4, 1000), (3, 1500)], panels: [
    panel("Wall", 500, from: [3.5, -1], to: [0.5, 0.5]),
  ])
  expect run(job) == bad_input(`"crane.loads[2].reach": must be more than the reach before it`)
}

test "the first panel that's placed off the plan is refused" with scenarios {
  var example = bungalow()
  example.named("Porch").position = [41, 14]
  expect run(example) == off_the_plan(9)
  example.named("Porch").position = [21, -14]
  expect run(example) == off_the_plan(9)

  var job = draft(plan: ["T..."], trench_clearance: 2, loads: falling_loads, panels: [
    panel("Wall", 900, from: [3.5, -1], to: [2, 1], size: [1, 0.2]),
    panel("Gable", 400, from: [3.5, -1], to: [2, -0.001], size: [1, 0.2]),
  ])
  expect run(job) == off_the_plan(1)
  job.named("Wall").position = [5, 1]
  expect run(job) == off_the_plan(0)
}

test "the first panel on a road is named, once the rest of the file is in order" with scenarios {
  var job = gates()
  job.named("Spine wall").position = [17, 22]
  job.named("Porch").position = [21, 26]
  expect run(job) == on_the_road(3)
  job.named("Porch").position = [41, 14]
  expect run(job) == off_the_plan(9)
}

test "a position off the plan is reported before an earlier one on a road" with scenarios {
  job = draft(plan: ["R..."], driving: nimble, loads: [(1, 2000), (4, 1000)], panels: [
    panel("Wall", 500, from: [3.5, -1], to: [0.5, 0.5]),
    panel("Gable", 500, from: [3.5, -1], to: [4.001, 0.5]),
  ])
  expect run(job) == off_the_plan(1)
}
