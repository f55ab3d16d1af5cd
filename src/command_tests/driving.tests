// Getting in from the road, and out again.
import server/scenarios { CommandResult }
import ../main { run_file }
import ../model_report
import ./answers { bad_input, no_plan, on_the_road }
import ./drafts { Draft, Driving, Metres, bungalow, draft, gates, gates_file, nimble, panel, run }

const gates_report: Str = embed "../../examples/gates.txt"

test "each position has its way in, through its own gate" with scenarios {
  expect run_file(gates_file) == CommandResult { stdout: gates_report }
}

test "with one gate, the places that could lift the east walls are cut off" with scenarios {
  var job = gates()
  job.site.plan[24] = "####....##########################"  // The fence has just its west gate.
  expect run(job) == no_plan([
    "No place suits lift 5 (North wall, east): the load is 2,050 kg, and the best place can carry 1,300 kg. A place that's cut off from the road could do it.",
    "No place suits lift 6 (South wall, east): the load is 1,900 kg, and the best place can carry 1,700 kg. A place that's cut off from the road could do it.",
    "No place suits lift 7 (East gable): the load is 2,550 kg, and the best place can carry 1,300 kg. A place that's cut off from the road could do it.",
  ])
}

// A lane of firm ground that runs north from a road, with a trench beside its mouth.
fn lane(driving: Driving?) -> Draft {
  draft(
    plan: ["#...#", "#...#", "#...#", "T...#", "T...#", "RRRRR", "RRRRR"],
    cell_size: 1.5,
    trench_clearance: 1,
    footprint: [2, 2],
    driving: driving,
    loads: [(1, 3000), (5, 2000), (7, 1000)],
    panels: [panel("Gable", 1500, from: [3.75, 6], to: [3.75, 0.1], size: [4, 0.2])],
  )
}

test "a road is mapped, and no way is printed without `driving`" with scenarios {
  expect run(lane(driving: none)) == CommandResult {
    stdout: """
      1 lift from 1 crane position.

      Position 1: lift 1, from (3.75, 2.25), lying east-west

      Lift  Panel  Pick-up m  Set-down m  Load kg  Capacity kg  Used
         1  Gable      3.750       2.150    1,600        2,000   80%

      Workable places for position 1 (@ works lying north-south too)

          0
        0 # P P P #
      1.5 # . @ . #
        3 # . . . #
      4.5 T . . . #
        6 T . D . #
      7.5 R R R R R
        9 R R R R R

      {model_report.key_with_road}
      """,
  }
}

test "a crane with no room to turn keeps the heading that it came in with" with scenarios {
  expect run(lane(Driving { length: 3, width: 2.5, turning_room: 5 })) == CommandResult {
    stdout: """
      1 lift from 1 crane position.

      Position 1: lift 1, from (3.75, 2.25), lying north-south
      Way in and out: 6 m from the road at (3.75, 8.25), lying north-south, with no turns.

      Lift  Panel  Pick-up m  Set-down m  Load kg  Capacity kg  Used
         1  Gable      3.750       2.150    1,600        2,000   80%

      Workable places for position 1

          0
        0 # P P P #
      1.5 # . @ . #
        3 # . . . #
      4.5 T . . . #
        6 T . D . #
      7.5 R R R R R
        9 R R R R R

      {model_report.key_with_road}
      """,
  }
}

test "of two ways that tie, the one with the first turn is given" with scenarios {
  job = draft(
    plan: ["#..R", "#..#", "...#", "####"],
    driving: nimble,
    loads: [(0.5, 2000), (1, 2000)],
    panels: [panel("Post", 400, from: [-0.5, 2.5], to: [0.5, 3.5], size: [0.2, 0.2])],
  )
  expect run(job) == CommandResult {
    stdout: """
      1 lift from 1 crane position.

      Position 1: lift 1, from (0.5, 2.5), lying east-west
      Way in and out: 5 m from the road at (3.5, 0.5), lying east-west, turning at (1.5, 0.5), (1.5, 2.5).

      Lift  Panel  Pick-up m  Set-down m  Load kg  Capacity kg  Used
         1  Post       1.000       1.000      500        2,000   25%

      Workable places for position 1 (@ works lying north-south too)

        0
      0 # . . R
      1 # . . #
      2 @ . . #
      3 P # # #

      {model_report.key_with_road}
      """,
  }
}

// The garden wall is between the middles of two cells, and the shed wall is beyond it.
fn garden(turning_room: Metres = 2.237) -> Draft {
  draft(
    plan: ["R...."],
    cell_size: 4,
    footprint: [2, 2],
    driving: Driving { length: 2, width: 1, turning_room },
    loads: [(1, 3000), (6, 3000)],
    panels: [
      panel("Garden wall", 1000, from: [12, -1], to: [12, 2], size: [0.2, 4]),
      panel("Shed wall", 1000, from: [17, -1], to: [19.9, 2], size: [0.2, 4]),
    ],
  )
}

test "a wall between two cells cuts off what's behind it, even if it can't be lifted"
    with scenarios {
  shed = "No place suits lift 2 (Shed wall): every free place that has both ends within reach is cut off from the road."
  var job = garden()
  expect run(job) == no_plan([shed])

  for edit wall in job.panels { wall.weight = 5000 }
  expect run(job) == no_plan([
    "No place suits lift 1 (Garden wall): the load is 5,100 kg, and the best place can carry 3,000 kg.",
    shed,
  ])
}

fn road_by_a_trench(turning_room: Metres = 2.829) -> Draft {
  draft(
    plan: ["....", "....", "...T", "##RR"],
    cell_size: 2,
    trench_clearance: 1,
    footprint: [2, 2],
    driving: Driving { length: 2, width: 2, turning_room },
    loads: [(1, 3000), (7, 1000)],
    panels: [panel("Gable", 500, from: [1, 5], to: [3, 0.1], size: [4, 0.2])],
  )
}

test "the road is blamed if no way can start, unless the crane can stand nowhere" with scenarios {
  no_road = no_plan(["The plan has no road with room for the crane, clear of the trenches."])
  var job = road_by_a_trench()
  expect run(job) == no_road
  job.site.trench_clearance = 9
  expect run(job) == no_plan([
    "The crane's footprint fits on the firm ground, but nowhere that's 9 m clear of every trench.",
  ])

  job = garden()
  job.site.plan = ["....."]
  expect run(job) == no_road
  job.site.plan = ["#####"]
  expect run(job) == no_plan(["The crane's footprint fits nowhere on the firm ground."])
}

fn too_little_room(diagonal: Str) -> CommandResult {
  reason = "must be at least {diagonal} m, the diagonal of the driving length and width"
  bad_input("\"crane.driving.turning_room\": {reason}")
}

test "too little turning room is bad input" with scenarios {
  expect run(lane(Driving { length: 3, width: 2.5, turning_room: 2.999 }))
    == too_little_room("3.906")
  expect run(garden(turning_room: 2)) == too_little_room("2.237")
  expect run(road_by_a_trench(turning_room: 2)) == too_little_room("2.829")
}

test "the crane isn't told to turn where its corners would cross the boundary" with scenarios {
  // The only place in reach is round a corner, in a yard of 3 by 3 m.
  var job = draft(
    plan: ["#...##", "#.....", "#...##", "##.###", "##R###", "##.###"],
    footprint: [3, 1],
    rigging: 0,
    driving: Driving { length: 3, width: 1, turning_room: 3 },
    loads: [(0, 1000), (2, 1000)],
    panels: [panel("Post", 500, from: [6, 2.5], to: [6, 0.5], size: [0.2, 0.2])],
  )
  expect run(job) == too_little_room("3.163")

  job.crane.driving = Driving { length: 3, width: 1, turning_room: 3.163 }
  expect run(job) == no_plan([
    "No place suits lift 1 (Post): every free place that has both ends within reach is cut off from the road.",
  ])
}

// The street runs down the west edge, and a wall goes across the driveway that leaves it.
fn driveway(drawn_as: Str) -> Draft {
  draft(
    plan: ["R#####", "R{drawn_as.repeat(3)}..", "R#####"],
    rigging: 0,
    driving: Driving { length: 1, width: 1, turning_room: 1.5 },
    loads: [(0, 1000), (4, 1000)],
    panels: [panel("Wall", 500, from: [7, 1.5], to: [1.5, 1.5], size: [0.2, 3])],
  )
}

test "a wall across a driveway doesn't shut the crane in" with scenarios {
  expect run(driveway(drawn_as: "R")) == on_the_road(0)
  expect run(driveway(drawn_as: ".")) == no_plan([
    "No place suits lift 1 (Wall): every free place that has both ends within reach is cut off from the road.",
  ])
}

test "a panel may touch a road, and may land on one without `driving`" with scenarios {
  var job = driveway(drawn_as: ".")
  job.named("Wall").position = [1.1, 1.5]
  expect run(job).exit_code == 1
  job.named("Wall").position = [1.099, 1.5]
  expect run(job) == on_the_road(0)

  job = driveway(drawn_as: "R")
  job.crane.driving = none
  expect run(job).exit_code == 0
}

test "the crane leaves the house before the last wall shuts it in" with scenarios {
  // The four walls of a 12 m square house, on open ground with a road along its south side.
  var job = bungalow()
  job.site.plan = List.filled(28, ".".repeat(26)) + List.filled(6, "R".repeat(26))
  job.site.trench_clearance = 0
  job.crane.driving = Driving { length: 8, width: 2.5, turning_room: 9 }
  job.panels = [
    panel("North wall", 3000, from: [13, 20], to: [13, 6], size: [12, 0.3]),
    panel("West wall", 3000, from: [13, 20], to: [7, 12], size: [0.3, 12]),
    panel("East wall", 3000, from: [13, 20], to: [19, 12], size: [0.3, 12]),
    panel("South wall", 3000, from: [13, 20], to: [13, 18], size: [12, 0.3]),
  ]
  expect run(job) == CommandResult {
    stdout: """
      4 lifts from 2 crane positions.

      Position 1: lifts 1 to 3, from (12.5, 11.5), lying east-west
      Way in and out: 17 m from the road at (12.5, 28.5), lying north-south, turning at (12.5, 11.5).

      Lift  Panel       Pick-up m  Set-down m  Load kg  Capacity kg  Used
         1  North wall      8.515       5.523    3,150        3,900   81%
         2  West wall       8.515       5.523    3,150        3,900   81%
         3  East wall       8.515       6.520    3,150        3,900   81%

      Position 2: lift 4, from (8.5, 23.5), lying east-west
      Way in and out: 5 m from the road at (8.5, 28.5), lying north-south, turning at (8.5, 23.5).

      Lift  Panel       Pick-up m  Set-down m  Load kg  Capacity kg  Used
         4  South wall      5.701       7.107    3,150        3,900   81%

      Workable places for position 1

         0         5         10        15        20        25
       0 . . . . . . . . . . . . . . . . . . . . . . . . . .
       1 . . . . . . . . . . . . . . . . . . . . . . . . . .
       2 . . . . . . . . . . . . . . . . . . . . . . . . . .
       3 . . . . . . . . . . . . . . . . . . . . . . . . . .
       4 . . . . . . . . . . . . . . . . . . . . . . . . . .
       5 . . . . . . . P P P P P P P P P P P P . . . . . . .
       6 . . . . . . P P P P P P P P P P P P P P . . . . . .
       7 . . . . . . P P . . . . . . . . . . P P . . . . . .
       8 . . . . . . P P . . . . . . . . . . P P . . . . . .
       9 . . . . . . P P . . . . . . . . . . P P . . . . . .
      10 . . . . . . P P . . . . . . . . . . P P . . . . . .
      11 . . . . . . P P . . . - @ - - . . . P P . . . . . .
      12 . . . . . . P P . . . . . . . . . . P P . . . . . .
      13 . . . . . . P P . . . . . . . . . . P P . . . . . .
      14 . . . . . . P P . . . . . . . . . . P P . . . . . .
      15 . . . . . . P P . . . . . . . . . . P P . . . . . .
      16 . . . . . . P P . . . . . . . . . . P P . . . . . .
      17 . . . . . . P P . . . . . . . . . . P P . . . . . .
      18 . . . . . . . . . . . . . . . . . . . . . . . . . .
      19 . . . . . . . . . . . . . . . . . . . . . . . . . .
      20 . . . . . . . . . . . . . D . . . . . . . . . . . .
      21 . . . . . . . . . . . . . . . . . . . . . . . . . .
      22 . . . . . . . . . . . . . . . . . . . . . . . . . .
      23 . . . . . . . . . . . . . . . . . . . . . . . . . .
      24 . . . . . . . . . . . . . . . . . . . . . . . . . .
      25 . . . . . . . . . . . . . . . . . . . . . . . . . .
      26 . . . . . . . . . . . . . . . . . . . . . . . . . .
      27 . . . . . . . . . . . . . . . . . . . . . . . . . .
      28 R R R R R R R R R R R R R R R R R R R R R R R R R R
      29 R R R R R R R R R R R R R R R R R R R R R R R R R R
      30 R R R R R R R R R R R R R R R R R R R R R R R R R R
      31 R R R R R R R R R R R R R R R R R R R R R R R R R R
      32 R R R R R R R R R R R R R R R R R R R R R R R R R R
      33 R R R R R R R R R R R R R R R R R R R R R R R R R R

      Workable places for position 2

         0         5         10        15        20        25
       0 . . . . . . . . . . . . . . . . . . . . . . . . . .
       1 . . . . . . . . . . . . . . . . . . . . . . . . . .
       2 . . . . . . . . . . . . . . . . . . . . . . . . . .
       3 . . . . . . . . . . . . . . . . . . . . . . . . . .
       4 . . . . . . . . . . . . . . . . . . . . . . . . . .
       5 . . . . . . . P P P P P P P P P P P P . . . . . . .
       6 . . . . . . P P P P P P P P P P P P P P . . . . . .
       7 . . . . . . P P . . . . . . . . . . P P . . . . . .
       8 . . . . . . P P . . . . . . . . . . P P . . . . . .
       9 . . . . . . P P . . . . . . . . . . P P . . . . . .
      10 . . . . . . P P . . . . . . . . . . P P . . . . . .
      11 . . . . . . P P . . . . . . . . . . P P . . . . . .
      12 . . . . . . P P . . . . . . . . . . P P . . . . . .
      13 . . . . . . P P . . . . . . . . . . P P . . . . . .
      14 . . . . . . P P . . . . . . . . . . P P . . . . . .
      15 . . . . . . P P . . . . . . . . . . P P . . . . . .
      16 . . . . . . P P . . . . . . . . . . P P . . . . . .
      17 . . . . . . P P P P P P P P P P P P P P . . . . . .
      18 . . . . . . . P P P P P P P P P P P P . . . . . . .
      19 . . . . . . . . . . . . . . . . . . . . . . . . . .
      20 . . . . . . . . . . . . . D . . . . . . . . . . . .
      21 . . . . . . . . . . . . . . . . . . . . . . . . . .
      22 . . . . . . . . . . . . . . . . . . . . . . . . . .
      23 . . . . . . - - @ . . . . . . . . - - - . . . . . .
      24 . . . . . . . + + | . . . . . . | + + . . . . . . .
      25 . . . . . . . . - . . . . . . . . - . . . . . . . .
      26 . . . . . . . . . . . . . . . . . . . . . . . . . .
      27 . . . . . . . . . . . . . . . . . . . . . . . . . .
      28 R R R R R R R R R R R R R R R R R R R R R R R R R R
      29 R R R R R R R R R R R R R R R R R R R R R R R R R R
      30 R R R R R R R R R R R R R R R R R R R R R R R R R R
      31 R R R R R R R R R R R R R R R R R R R R R R R R R R
      32 R R R R R R R R R R R R R R R R R R R R R R R R R R
      33 R R R R R R R R R R R R R R R R R R R R R R R R R R

      {model_report.key_with_road}
      """,
  }
}
