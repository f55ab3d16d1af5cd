// Getting in from the road, and out again.
import server/scenarios { CommandResult }
import ../model_report
import ./drafts { draft, nimble, panel, run }

test "of two ways that tie, the one with the first turn is given" with scenarios {
  job = draft(
    plan: ["#..R", "#..#", "...#", "####"],
    driving: nimble,
    loads: [(0.5, 2000), (1, 2000)],
    panels: [panel("Post", 400, from: [-0.5, 2.5], to: [0.5, 3.5], size: [0.2, 0.2])],
  )
  expect run(job) == CommandResult {
    stdout: """
      1 lift from 1 crane position.

      Position 1: lift 1, from (0.5, 2.5), lying east-west
      Way in and out: 5 m from the road at (3.5, 0.5), lying east-west, turning at (1.5, 0.5), (1.5, 2.5).

      Lift  Panel  Pick-up m  Set-down m  Load kg  Capacity kg  Used
         1  Post       1.000       1.000      500        2,000   25%

      Workable places for position 1 (@ works lying north-south too)

        0
      0 # . . R
      1 # . . #
      2 @ . . #
      3 P # # #

      {model_report.key_with_road}
      """,
  }
}
