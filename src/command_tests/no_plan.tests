// The reasons for having no plan. Those about the road are in driving.tests.
import server/scenarios { CommandResult }
import ../model_report
import ./answers { no_plan, off_the_plan }
import ./drafts { Draft, Metres, bungalow, draft, falling_loads, panel, run }

test "a dip in the load table limits just the lifts that pass through it" with scenarios {
  job = draft(
    plan: [".####"],
    loads: [(1, 3000), (2, 3000), (2.5, 1200), (3, 3000), (4, 3000)],
    panels: [
      panel("Wall", 1100, from: [2.5, 0.5], to: [4.5, 0.5]),
      panel("Gable", 1101, from: [2.5, 0.5], to: [3.5, 0.5]),
      panel("Post", 2900, from: [3.5, 0.5], to: [4.5, 0.5]),
    ],
  )
  expect run(job) == no_plan([
    "No place suits lift 2 (Gable): the load is 1,201 kg, and the best place can carry 1,200 kg.",
  ])
}

test "the best place for a roof isn't inside the house" with scenarios {
  var job = bungalow()

  // The slab is drawn as firm ground, so only the walls keep the crane off it.
  for row in 5..=12 { job.site.plan[row] = "#................................#" }
  job.named("Roof, west").weight = 3000
  expect run(job) == no_plan([
    "No place suits lift 8 (Roof, west): the load is 3,150 kg, and the best place can carry 2,200 kg.",
  ])

  job.named("Roof, west").weight = 2051
  expect run(job) == no_plan([
    "No place suits lift 8 (Roof, west): the load is 2,201 kg, and the best place can carry 2,200 kg.",
  ])

  job.named("Roof, west").weight = 2050
  expect run(job).exit_code == 0
}

test "the best place isn't on the panel's delivery point or position" with scenarios {
  job = draft(plan: ["...#"], loads: falling_loads, panels: [
    panel("Wall", 5000, from: [2.5, 0.5], to: [3.5, 0.5]),
    panel("Gable", 5000, from: [3.5, 0.5], to: [2.5, 0.5]),
  ])
  expect run(job) == no_plan([
    "No place suits lift 1 (Wall): the load is 5,100 kg, and the best place can carry 2,000 kg.",
    "No place suits lift 2 (Gable): the load is 5,100 kg, and the best place can carry 2,000 kg.",
  ])
}

test "the best place isn't on an earlier panel, even one that can't be lifted" with scenarios {
  job = draft(plan: ["...##"], loads: falling_loads, panels: [
    panel("Wall", 5000, from: [4.5, 0.5], to: [2.5, 0.5]),
    panel("Gable", 5000, from: [4.5, 0.5], to: [3.5, 0.5]),
  ])
  expect run(job) == no_plan([
    "No place suits lift 1 (Wall): the load is 5,100 kg, and the best place can carry 1,000 kg.",
    "No place suits lift 2 (Gable): the load is 5,100 kg, and the best place can carry 1,000 kg.",
  ])
}

test "the best place may be where a later panel goes, and carries just that load" with scenarios {
  var job = draft(plan: ["...."], loads: falling_loads, panels: [
    panel("Wall", 1901, from: [0.5, 0.5], to: [1.5, 0.5]),
    panel("Gable", 400, from: [3.5, 0.5], to: [2.5, 0.5]),
  ])
  expect run(job) == no_plan([
    "No place suits lift 1 (Wall): the load is 2,001 kg, and the best place can carry 2,000 kg.",
  ])

  job.named("Wall").weight = 1900
  expect run(job) == CommandResult {
    stdout: """
      2 lifts from 2 crane positions.

      Position 1: lift 1, from (2.5, 0.5), lying east-west

      Lift  Panel  Pick-up m  Set-down m  Load kg  Capacity kg  Used
         1  Wall       2.000       1.000    2,000        2,000  100%

      The crane has to leave this place before lift 2 (Gable), which lands on it.

      Position 2: lift 2, from (0.5, 0.5), lying east-west

      Lift  Panel  Pick-up m  Set-down m  Load kg  Capacity kg  Used
         2  Gable      3.000       2.000      500        1,000   50%

      Workable places for position 1 (@ works lying north-south too)

        0
      0 D P @ .

      Workable places for position 2 (@ works lying north-south too)

        0
      0 @ P P D

      {model_report.key}
      """,
  }
}

test "a lift with no free place in reach is told so, whatever it weighs" with scenarios {
  var job = draft(plan: ["#.########"], loads: falling_loads, panels: [
    panel("Wall", 400, from: [0.5, 0.5], to: [1.5, 0.5]),
    panel("Gable", 400, from: [0.5, 0.5], to: [2.5, 0.5]),
    panel("Roof", 5000, from: [0.5, 0.5], to: [2.5, 0.5]),
    panel("Porch", 400, from: [0.5, 0.5], to: [9.5, 0.5]),
  ])
  expect run(job) == no_plan([
    "No place suits lift 1 (Wall): every place that has both ends within reach is on a placed panel, or where this panel waits or is set down.",
    "No place suits lift 2 (Gable): every place that has both ends within reach is on a placed panel, or where this panel waits or is set down.",
    "No place suits lift 3 (Roof): every place that has both ends within reach is on a placed panel, or where this panel waits or is set down.",
    "No place suits lift 4 (Porch): the crane can't stand anywhere that has both ends within its reach.",
  ])

  job.site.plan = ["#.#"]
  expect run(job) == off_the_plan(3)
}

fn wall_by_a_trench(row: Str, trench_clearance: Metres) -> Draft {
  wall = panel("Wall", 900, from: [3.5, -1], to: [2, 1], size: [1, 0.2])
  draft(plan: [row], trench_clearance: trench_clearance, loads: falling_loads, panels: [wall])
}

test "the clearance is blamed if the footprint would fit without it" with scenarios {
  var job = bungalow()
  job.site.trench_clearance = 15
  expect run(job) == no_plan([
    "The crane's footprint fits on the firm ground, but nowhere that's 15 m clear of every trench.",
  ])
  expect run(wall_by_a_trench("T...", trench_clearance: 2.001)) == no_plan([
    "The crane's footprint fits on the firm ground, but nowhere that's 2.001 m clear of every trench.",
  ])
  expect run(wall_by_a_trench("T..", trench_clearance: 1.5)) == no_plan([
    "The crane's footprint fits on the firm ground, but nowhere that's 1.5 m clear of every trench.",
  ])
  expect run(wall_by_a_trench("T...", trench_clearance: 2)).exit_code == 0
}

test "the footprint is blamed if it only fits over a trench" with scenarios {
  var job = wall_by_a_trench(".T.", trench_clearance: 1)
  job.crane.length = 2
  expect run(job) == no_plan(["The crane's footprint fits nowhere on the firm ground."])
}
