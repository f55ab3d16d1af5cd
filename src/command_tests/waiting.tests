// The crane keeps off the ground where a panel waits to be picked up.
import server/scenarios { CommandResult }
import ../model_report
import ./answers { no_plan }
import ./drafts { bungalow, draft, gates, panel, run }

test "the crane may touch the ground where a wall waits, but not overlap it" with scenarios {
  job = draft(
    plan: [".##"],
    cell_size: 2,
    footprint: [2, 2],
    loads: [(1, 3000), (6, 2000)],
    panels: [
      panel("West wall", 1000, from: [4, 1], to: [3, 1], size: [0.2, 4]),
      panel("East wall", 1000, from: [3.999, 1], to: [5, 1], size: [0.2, 4]),
    ],
  )
  expect run(job) == no_plan([
    "No place suits lift 2 (East wall): every place that has both ends within reach is on a placed panel, or where this panel waits or is set down.",
  ])
}

test "the crane keeps off a roof that's waiting, whichever way round it lies" with scenarios {
  var job = bungalow()
  job.panels = [panel("Roof, east", 1100, from: [27, 15], to: [20, 9], size: [6, 8])]
  expect run(job) == CommandResult {
    stdout: """
      1 lift from 1 crane position.

      Position 1: lift 1, from (26.5, 8.5), lying east-west

      Lift  Panel       Pick-up m  Set-down m  Load kg  Capacity kg  Used
         1  Roof, east      6.520       6.520    1,250        5,600   23%

      Workable places for position 1

         0         5         10        15        20        25        30
       0 # # # # # # # # # # # # # # # # # # # # # # # # # # # # # # # # # #
       1 # # # # # # # . . . . . . . . . . . . . . . . . . . . . . . . . . #
       2 # # # # # . . . . . . . . . . . . . . . . . . . . . . . . . . . . #
       3 # # # . . . . . . . . . . . . . . . . . . . . . . . - - - - . . . #
       4 # . . . . . . . . . . . . . . . . . . . . . . . . | + + + + | . . #
       5 # . . . . . . . . . . # # # # # # P P P P P P . . | + + + + | . . #
       6 # . . . . . . . . . . # # # # # # P P P P P P . . | + + + + | . . #
       7 # . . . . . . . . . . # # # # # # P P P P P P . . | + + + + | . . #
       8 # . . . . . . . . . . # # # # # # P P P P P P . . . @ - - - . . . #
       9 # . . . . . . . . . . # # # # # # P P P P P P . . . . . . . . . . #
      10 # . . . . . . . . . . # # # # # # P P P P P P . . . . . . . . . . #
      11 # . . . . . . . . . . # # # # # # P P P P P P . . . . . . . . . . #
      12 # . . . . . . . . . . # # # # # # P P P P P P . . . . . . . . . . #
      13 # . . . . . . . . . . . . . . . . T . . . . . . . . . . . . . . . #
      14 # . . . . . . . . . . . . . . . . T . . . . . . . . . . . . . . . #
      15 # . . . . . . . . . - - . . . . . T . . . . . . . . . D . . . . . #
      16 # . . . . . . . . . + + | . . . . T . . . . . . . . . . . . . . . #
      17 # . . . . . . . . . + + | . . . . T . . . . . . . . . . . . . . . #
      18 # . . . . . . . . . + + | . . . . T . . . . . . . . . . . . . . . #
      19 # . . . . . . . . . . + | . . . . T . . . . . . . . . . . . . . . #
      20 # . . . . . . . . . . + | . . . . T . . . . . . . . . . . . . . . #
      21 # . . . . . . . . . . - . . . . . T . . . . . - - - - - - - . . . #
      22 # . . . . . . . . . . . . . . . . T . . . . . . . . . . . . . . . #
      23 # . . . . . . . . . . . . . . . . T . . . . . . . . . . . . . . . #

      {model_report.key}
      """,
  }
}

test "the hook doesn't come down on the carrier, where it overhangs the footprint" with scenarios {
  var job = gates()
  job.panels = [panel("Post", 400, from: [8, 16], to: [11.15, 9], size: [0.2, 0.2])]
  expect run(job) == CommandResult {
    stdout: """
      1 lift from 1 crane position.

      Position 1: lift 1, from (7.5, 11.5), lying north-south
      Way in and out: 15 m from the road at (6.5, 25.5), lying north-south, turning at (6.5, 17.5), (7.5, 17.5).

      Lift  Panel  Pick-up m  Set-down m  Load kg  Capacity kg  Used
         1  Post       4.528       4.425      550        8,500    7%

      Workable places for position 1

         0         5         10        15        20        25        30
       0 # # # # # # # # # # # # # # # # # # # # # # # # # # # # # # # # # #
       1 # # # # # # # . . . . . . . . . . . . . . . . . . . . . . . . . . #
       2 # # # # # . . . . . . . . . . . . . . . . . . . . . . . . . . . . #
       3 # # # . . . . . . . . . . . . . . . . . . . . . . . . . . . . . . #
       4 # . . . . . . . . . . . . . . . . . . . . . . . . . . . . . . . . #
       5 # . . . . . . . | . . # # # # # # # # # # # # . . . . . . . . . . #
       6 # . . . . . | | | . . # # # # # # # # # # # # . . . . . . . . . . #
       7 # . . . . | | | | . . # # # # # # # # # # # # . . . . . . . . . . #
       8 # . . . . + + | . . . P # # # # # # # # # # # . . . . . . . . . . #
       9 # . . . . + + | . . . P # # # # # # # # # # # . . | . . . . . . . #
      10 # . . . . + + | | . . # # # # # # # # # # # # . . | . . . . . . . #
      11 # . . . . + + @ | . . # # # # # # # # # # # # . . | . . . . . . . #
      12 # . . . . + + . . . . # # # # # # # # # # # # . . | | . . . . . . #
      13 # . . . . + . . . . . . . . . . . T . . . . . . . | | . . . . . . #
      14 # . . . . . . . . . . . . . . . . T . . . . . . . | + . . . . . . #
      15 # . . . . . . . . . . . . . . . . T . . . . . . - + + . . . . . . #
      16 # . . . . . . . D . . . . . . . . T . . . . . . + + + . . . . . . #
      17 # . . . . . . . . . . . . . . . . T . . . . . . + + + . . . . . . #
      18 # . . . . + . . . . + . . . . . . T . . . . . . + + + . . . . . . #
      19 # . . . . + + - - + + . . . . . . T . . . . . . + + + . . . . . . #
      20 # . . . . | | . . . . . . . . . . T . . . . . . . . . . . . . . . #
      21 # . . . . . . . . . . . . . . . . T . . . . . . . . . . . . . . . #
      22 # . . . . . . . . . . . . . . . . T . . . . . . . . . . . . . . . #
      23 # . . . . . . . . . . . . . . . . T . . . . . . . . . . . . . . . #
      24 # # # # . . . . # # # # # # # # # # # # # # # # # # . . . . # # # #
      25 R R R R R R R R R R R R R R R R R R R R R R R R R R R R R R R R R R
      26 R R R R R R R R R R R R R R R R R R R R R R R R R R R R R R R R R R
      27 R R R R R R R R R R R R R R R R R R R R R R R R R R R R R R R R R R
      28 R R R R R R R R R R R R R R R R R R R R R R R R R R R R R R R R R R
      29 R R R R R R R R R R R R R R R R R R R R R R R R R R R R R R R R R R
      30 R R R R R R R R R R R R R R R R R R R R R R R R R R R R R R R R R R

      {model_report.key_with_road}
      """,
  }
}
