// How a panel's name is printed.
import server/scenarios { CommandResult }
import ../model_report
import ./drafts { Driving, draft, panel, run }

test "a direction mark is left out of a table, and replaced in a sentence" with scenarios {
  job = draft(plan: ["###..###"], loads: [(1, 1000), (2, 1000), (3, 500)], panels: [
    panel("\u{5c4b}\u{6839} \u{897f}\u{5074}", 400, from: [0.5, 0.5], to: [2.5, 0.5]),
    panel("Gable\u{200f}\tB", 233, from: [5.5, 0.5], to: [3.5, 0.5]),
  ])
  expect run(job) == CommandResult {
    stdout: """
      2 lifts from 2 crane positions.

      Position 1: lift 1, from (3.5, 0.5), lying east-west

      Lift  Panel      Pick-up m  Set-down m  Load kg  Capacity kg  Used
         1  \u{5c4b}\u{6839} \u{897f}\u{5074}      3.000       1.000      500          500  100%

      The crane has to leave this place before lift 2 (Gable\u{fffd}\u{fffd}B), which lands on it.

      Position 2: lift 2, from (4.5, 0.5), lying east-west

      Lift  Panel    Pick-up m  Set-down m  Load kg  Capacity kg  Used
         2  Gable\u{fffd}B      1.000       1.000      333        1,000   34%

      Workable places for position 1 (@ works lying north-south too)

        0         5
      0 D # P @ . # # #

      Workable places for position 2 (@ works lying north-south too)

        0         5
      0 # # P P @ D # #

      {model_report.key}
      """,
  }
}

const hebrew_name = "\u{5e7}\u{5d9}\u{5e8} \u{5de}\u{5e2}\u{5e8}\u{5d1}\u{5d9}"

test "a Hebrew name doesn't turn its row's figures round" with scenarios {
  job = draft(
    plan: ["#.#", "#.#", "#.#", "RRR", "RRR"],
    cell_size: 3,
    footprint: [3, 3],
    driving: Driving { length: 4, width: 3, turning_room: 5 },
    loads: [(2, 4000), (8, 2500)],
    panels: [
      panel(hebrew_name, 1500, from: [4.5, 11], to: [1, 7.5], size: [0.2, 3]),
      panel("Garden wall", 900, from: [4.5, 11], to: [8, 7.5], size: [0.2, 3]),
    ],
  )
  expect run(job) == CommandResult {
    stdout: """
      2 lifts from 1 crane position.

      Position 1: lifts 1 to 2, from (4.5, 7.5), lying north-south
      Way in and out: 3 m from the road at (4.5, 10.5), lying north-south, with no turns.

      Lift  Panel        Pick-up m  Set-down m  Load kg  Capacity kg  Used
         1  {hebrew_name}\u{200e}        3.500       3.500    1,600        2,500   64%
         2  Garden wall      3.500       3.500    1,000        2,500   40%

      Workable places for position 1

         0
       0 # . #
       3 # | #
       6 P @ P
       9 R D R
      12 R R R

      {model_report.key_with_road}
      """,
  }
}
