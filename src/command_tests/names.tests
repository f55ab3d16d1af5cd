// How a panel's name is printed.
import server/scenarios { CommandResult }
import ../model_report
import ./drafts { draft, panel, run }

test "a direction mark is left out of a table, and replaced in a sentence" with scenarios {
  job = draft(plan: ["###..###"], loads: [(1, 1000), (2, 1000), (3, 500)], panels: [
    panel("\u{5c4b}\u{6839} \u{897f}\u{5074}", 400, from: [0.5, 0.5], to: [2.5, 0.5]),
    panel("Gable\u{200f}\tB", 233, from: [5.5, 0.5], to: [3.5, 0.5]),
  ])
  expect run(job) == CommandResult {
    stdout: """
      2 lifts from 2 crane positions.

      Position 1: lift 1, from (3.5, 0.5), lying east-west

      Lift  Panel      Pick-up m  Set-down m  Load kg  Capacity kg  Used
         1  \u{5c4b}\u{6839} \u{897f}\u{5074}      3.000       1.000      500          500  100%

      The crane has to leave this place before lift 2 (Gable\u{fffd}\u{fffd}B), which lands on it.

      Position 2: lift 2, from (4.5, 0.5), lying east-west

      Lift  Panel    Pick-up m  Set-down m  Load kg  Capacity kg  Used
         2  Gable\u{fffd}B      1.000       1.000      333        1,000   34%

      Workable places for position 1 (@ works lying north-south too)

        0         5
      0 D # P @ . # # #

      Workable places for position 2 (@ works lying north-south too)

        0         5
      0 # # P P @ D # #

      {model_report.key}
      """,
  }
}
