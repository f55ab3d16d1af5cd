// Jobs that have a plan: its positions, tables and maps.
import server/scenarios { CommandResult }
import ../main { run_file }
import ../model_report
import ./drafts { bungalow_file, draft, falling_loads, panel, run }

const bungalow_report: Str = embed "../../examples/bungalow.txt"

test "the example needs two positions" with scenarios {
  expect run_file(bungalow_file) == CommandResult { stdout: bungalow_report }
}

test "the crane goes back to ground that it has left, if the order calls for it" with scenarios {
  job = draft(plan: ["##.....###.."], loads: [(1, 4000), (3, 3000), (5, 1000)], panels: [
    panel("Wall", 700, from: [0.5, 0.5], to: [1.5, 0.5]),
    panel("Shed", 400, from: [11.5, 2.5], to: [11.5, 0.5]),
    panel("Porch", 400, from: [8.5, -1.5], to: [3.5, 0.5], size: [3, 1]),
  ])
  expect run(job) == CommandResult {
    stdout: """
      3 lifts from 3 crane positions.

      Position 1: lift 1, from (5.5, 0.5), lying east-west

      Lift  Panel  Pick-up m  Set-down m  Load kg  Capacity kg  Used
         1  Wall       5.000       4.000      800        1,000   80%

      Position 2: lift 2, from (10.5, 0.5), lying east-west

      Lift  Panel  Pick-up m  Set-down m  Load kg  Capacity kg  Used
         2  Shed       2.237       1.000      500        3,000   17%

      Position 3: lift 3, from (6.5, 0.5), lying east-west

      Lift  Panel  Pick-up m  Set-down m  Load kg  Capacity kg  Used
         3  Porch      2.829       3.000      500        3,000   17%

      Workable places for position 1 (@ works lying north-south too)

        0         5         10
      0 D P + + + @ . # # # . .

      Workable places for position 2 (@ works lying north-south too)

        0         5         10
      0 # P . . . . . # # # @ P

      Workable places for position 3 (@ works lying north-south too)

        0         5         10
      0 # P P P P + @ # # # . P

      {model_report.key}
      """,
  }
}

test "a pick-up under a placed panel and a position in a trench get no warning" with scenarios {
  job = draft(plan: ["...T", "RR.."], trench_clearance: 1, loads: [(1, 2000), (4, 1000)], panels: [
    panel("Slab", 800, from: [-1, 1.5], to: [1, 1.5], size: [2, 1]),
    panel("Footing", 400, from: [0.5, 1.5], to: [3.5, 0.5]),
  ])
  expect run(job) == CommandResult {
    stdout: """
      2 lifts from 1 crane position.

      Position 1: lifts 1 to 2, from (1.5, 0.5), lying east-west

      Lift  Panel    Pick-up m  Set-down m  Load kg  Capacity kg  Used
         1  Slab         2.693       1.119      900        1,000   90%
         2  Footing      1.415       2.000      500        1,000   50%

      Workable places for position 1 (@ works lying north-south too)

        0
      0 + @ . P
      1 D P . .

      {model_report.key_with_road}
      """,
  }
}

test "a map's title says if the chosen cell works the other way round too" with scenarios {
  // The middle of the cross takes the crane either way round.
  job = draft(
    plan: ["#.#####", ".......", "#.#####"],
    footprint: [3, 1],
    loads: falling_loads,
    panels: [
      panel("Wall", 1900, from: [2.5, 2.5], to: [2.5, 0.5]),
      panel("Gable", 1900, from: [4.5, 2.5], to: [2.75, 1.5], size: [0.5, 1]),
    ],
  )
  expect run(job) == CommandResult {
    stdout: """
      2 lifts from 2 crane positions.

      Position 1: lift 1, from (1.5, 1.5), lying north-south

      Lift  Panel  Pick-up m  Set-down m  Load kg  Capacity kg  Used
         1  Wall       1.415       1.415    2,000        2,000  100%

      Position 2: lift 2, from (4.5, 1.5), lying east-west

      Lift  Panel  Pick-up m  Set-down m  Load kg  Capacity kg  Used
         2  Gable      1.000       1.750    2,000        2,000  100%

      Workable places for position 1 (@ works lying east-west too)

        0         5
      0 # . P # # # #
      1 . @ - - . . .
      2 # . D # # # #

      Workable places for position 2

        0         5
      0 # . P # # # #
      1 . . P . @ . .
      2 # . # # D # #

      {model_report.key}
      """,
  }
}

test "a panel may overhang a corner of the plan, and be delivered off it" with scenarios {
  job = draft(plan: ["T...."], trench_clearance: 2, loads: falling_loads, panels: [
    panel("Wall", 900, from: [3.5, -1], to: [5, 1], size: [1, 0.2]),
    panel("Gable", 400, from: [3.5, -1], to: [0, 0], size: [1, 0.2]),
  ])
  expect run(job) == CommandResult {
    stdout: """
      2 lifts from 1 crane position.

      Position 1: lifts 1 to 2, from (3.5, 0.5), lying east-west

      Lift  Panel  Pick-up m  Set-down m  Load kg  Capacity kg  Used
         1  Wall       1.500       1.582    1,000        2,000   50%
         2  Gable      1.500       3.536      500          500  100%

      Workable places for position 1 (@ works lying north-south too)

        0
      0 P . . @ P

      {model_report.key}
      """,
  }
}

test "the largest numbers don't overflow" with scenarios {
  job = draft(
    plan: [".....", ".....", ".....", ".....", "....T"],
    cell_size: 20_000,
    trench_clearance: 25_000,
    footprint: [0.001, 0.001],
    rigging: 1,
    loads: [(0, 1_000_000_000), (100_000, 1_000_000_000)],
    panels: [
      panel("Far", 999_999_999, from: [-90_000, 10_000], to: [70_000, 90_000], size: [
        100_000, 100_000,
      ]),
    ],
  )
  result = run(job)
  expect result.exit_code == 0
  expect result.stdout.contains("100000.000  100000.000  1,000,000,000  1,000,000,000  100%")
}
