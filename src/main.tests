// These tests run the real main on a simulated machine.
import system { FakeDisk, FakeEnv, FakeLog, FakeStdout }
import server/scenarios { CommandResult, run_command, start_command, write_file }
import ./job { Job }
import ./job_writer
import ./model
import ./model_report
import ./random_jobs { driven_job, edge_job, hard_job, random_job, with_margin, with_open_roads }

const bungalow: Str = embed "../examples/bungalow.json"
const gates: Str = embed "../examples/gates.json"
const gates_report: Str = embed "../examples/gates.txt"

// Runs a test's commands on a machine that has the example as job.json.
fn with_tool(scene: fn()) {
  scenarios.run(main, autostart: false, files: [("job.json", bungalow)], scene)
}

// Runs the command on a job file that has this text.
pub fn run_file(text: Str) -> CommandResult {
  var result = CommandResult {}
  scenarios.run(main, autostart: false, files: [("job.json", text)], () => {
    result = run_command("job.json")
  })

  result
}

test "a lift that's impossible exits with 1" with scenarios {
  with_tool(() => {
    write_file("job.json", bungalow.replace(`"weight": 600`, `"weight": 60000`))
    expect run_command("job.json") == CommandResult {
      exit_code: 1,
      stdout: """
        There's no plan.
        No place suits lift 10 (Porch): the load is 60,150 kg, and the best place can carry 8,500 kg.

        """,
    }
  })
}

test "bad input exits with 2" with scenarios {
  with_tool(() => {
    expect run_command("x")
      == CommandResult { exit_code: 2, stderr: "crane: \"x\": no such file or folder\n" }
    write_file("empty.json", `{}`)
    expect run_command("empty.json")
      == CommandResult { exit_code: 2, stderr: "crane: \"site\": is needed\n" }
    expect run_command("") == CommandResult {
      exit_code: 2,
      stderr: "crane: too few arguments for JOB: expected 1 (see --help)\n",
    }
  })
}

test "the help gives the usage and the exit codes" with scenarios {
  with_tool(() => {
    expect run_command("--help") == CommandResult {
      stdout: """
        usage: crane JOB
        Finds where a mobile crane can stand to lift every panel of a house, in as few positions as
        possible. Exits with 0 for a plan, 1 if there's none, 2 for bad input and 3 for lost output.
          JOB  the site plan, the crane and the panels, as JSON
          -h, --help

        """,
    }
  })
}

test "a reader that goes away ends the tool with 141" with scenarios {
  with_tool(() => {
    process = start_command("job.json")
    process.close_output()
    expect process.wait_for_exit(1m) == 141
  })
}

// A scenario's standard output can't fill up, so this calls main with fakes. The first
// `good_prints` prints get through, and the next one is lost.
fn expect_lost_output(job: Str, good_prints: Int) {
  var disk = FakeDisk.new()
  disk.files["job.json"] = copy job.bytes
  with Fs, Disk, FileInfo, FileControl = take disk,
      Env = FakeEnv { arguments: ["job.json"] },
      Stdout, Console = FakeStdout.new(),
      Log = FakeLog.new() {
    for _ in 0..good_prints { Stdout.flush.answer_next(:done) }
    Stdout.flush.answer_next(:failed(:full))
    expect main() == 3
    expect Log.lines == [`crane: the output is incomplete: "standard output": the disk is full`]
  }
}

test "losing the tables or the maps exits with 3" { expect_lost_output(bungalow, each(0, 1)) }

test "losing the reasons for having no plan exits with 3" {
  expect_lost_output(bungalow.replace(`"weight": 600`, `"weight": 60000`), 0)
}

fn run_job(job: Str) -> CommandResult {
  write_file("job.json", job)
  run_command("job.json")
}

fn refused(reasons: [Str]) -> CommandResult {
  CommandResult { exit_code: 1, stdout: "There's no plan.\n{reasons.join("\n")}\n" }
}

fn off_the_plan(index: Int) -> CommandResult {
  CommandResult { exit_code: 2, stderr: "crane: \"panels[{index}].position\": is off the plan\n" }
}

fn on_the_road(index: Int) -> CommandResult {
  advice = "Draw a driveway as firm ground, since every 'R' is taken to be open to the street"
  CommandResult {
    exit_code: 2,
    stderr: "crane: \"panels[{index}]\": lands on the road. {advice}\n",
  }
}

fn result_by_model(job: Job) -> CommandResult {
  if job.panels.is_empty() {
    return CommandResult { exit_code: 2, stderr: "crane: \"panels\": needs at least one panel\n" }
  }

  if model.first_stray(job) is some(index) { return off_the_plan(index) }
  if model.first_roadblock(job) is some(index) { return on_the_road(index) }
  if model.refusal_for(job) is some(stdout) { return CommandResult { exit_code: 1, stdout } }
  CommandResult { stdout: model_report.report_for(job) else panic("every lift is possible") }
}

test "the command agrees with the model, from the job file to the exit code" (seed: u32)
    with scenarios {
  with_tool(() => {
    for job in [random_job(seed, :varied), hard_job(seed, :varied), edge_job(seed, :varied)] {
      expect run_job(job_writer.write(job)) == result_by_model(job)
    }
  })
}

test "the command agrees with the model when the crane has to drive in" (seed: u32) with scenarios {
  with_tool(() => {
    for job in [driven_job(seed, :varied), with_open_roads(driven_job(seed, :varied))] {
      expect run_job(job_writer.write(job)) == result_by_model(job)
    }
  })
}

test "the command agrees with the model when there's a margin" (seed: u32) with scenarios {
  with_tool(() => {
    job = with_margin(random_job(seed, :varied), seed)
    expect run_job(job_writer.write(job)) == result_by_model(job)
  })
}

// A lane of firm ground that runs north from a road, with a trench beside its mouth.
const lane = """
  \{
    "site": \{
      "cell_size": 1.5, "trench_clearance": 1,
      "plan": ["#...#", "#...#", "#...#", "T...#", "T...#", "RRRRR", "RRRRR"]
    },
    "crane": \{
      "length": 2, "width": 2, "rigging": 100,
      "loads": [
        \{"reach": 1, "capacity": 3000}, \{"reach": 5, "capacity": 2000},
        \{"reach": 7, "capacity": 1000}
      ]
    },
    "panels": [
      \{"name": "Gable", "weight": 1500, "delivery": [3.75, 6], "position": [3.75, 0.1], "size": [4, 0.2]}
    ]
  }
  """

test "a road is mapped, and no way is printed without `driving`" with scenarios {
  with_tool(() => {
    expect run_job(lane) == CommandResult {
      stdout: """
        1 lift from 1 crane position.

        Position 1: lift 1, from (3.75, 2.25), lying east-west

        Lift  Panel  Pick-up m  Set-down m  Load kg  Capacity kg  Used
           1  Gable      3.750       2.150    1,600        2,000   80%

        Workable places for position 1 (@ works lying north-south too)

            0
          0 # P P P #
        1.5 # . @ . #
          3 # . . . #
        4.5 T . . . #
          6 T . D . #
        7.5 R R R R R
          9 R R R R R

        {model_report.key_with_road}
        """,
    }
  })
}

fn lane_with_turning_room(metres: Str) -> Text {
  driving = "\"driving\": \{\"length\": 3, \"width\": 2.5, \"turning_room\": {metres}}"
  lane.replace(`"rigging": 100`, "\"rigging\": 100, {driving}")
}

test "too little turning room is bad input" with scenarios {
  with_tool(() => {
    expect run_job(lane_with_turning_room("2.999")) == too_little_room("3.906")
    expect run_job(garden.replace("2.237", "2")) == too_little_room("2.237")
    expect run_job(road_by_a_trench.replace("2.829", "2")) == too_little_room("2.829")
  })
}

test "with one gate, the places that could lift the east walls are cut off" with scenarios {
  with_tool(() => {
    expect run_job(gates.replace(`#....####"`, `#########"`)) == refused([
      "No place suits lift 5 (North wall, east): the load is 2,050 kg, and the best place can carry 1,300 kg. A place that's cut off from the road could do it.",
      "No place suits lift 6 (South wall, east): the load is 1,900 kg, and the best place can carry 1,700 kg. A place that's cut off from the road could do it.",
      "No place suits lift 7 (East gable): the load is 2,550 kg, and the best place can carry 1,300 kg. A place that's cut off from the road could do it.",
    ])
  })
}

const garden = """
  \{
    "site": \{"cell_size": 4, "trench_clearance": 0, "plan": ["R...."]},
    "crane": \{
      "length": 2, "width": 2, "rigging": 100,
      "loads": [\{"reach": 1, "capacity": 3000}, \{"reach": 6, "capacity": 3000}],
      "driving": \{"length": 2, "width": 1, "turning_room": 2.237}
    },
    "panels": [
      \{"name": "Garden wall", "weight": 1000, "delivery": [12, -1], "position": [12, 2], "size": [0.2, 4]},
      \{"name": "Shed wall", "weight": 1000, "delivery": [17, -1], "position": [19.9, 2], "size": [0.2, 4]}
    ]
  }
  """

test "a wall between two cells cuts off what's behind it, even if it can't be lifted"
    with scenarios {
  with_tool(() => {
    shed = "No place suits lift 2 (Shed wall): every free place that has both ends within reach is cut off from the road."
    expect run_job(garden) == refused([shed])
    expect run_job(garden.replace(`"weight": 1000`, `"weight": 5000`)) == refused([
      "No place suits lift 1 (Garden wall): the load is 5,100 kg, and the best place can carry 3,000 kg.",
      shed,
    ])
  })
}

const road_by_a_trench = """
  \{
    "site": \{"cell_size": 2, "trench_clearance": 1, "plan": ["....", "....", "...T", "##RR"]},
    "crane": \{
      "length": 2, "width": 2, "rigging": 100,
      "loads": [\{"reach": 1, "capacity": 3000}, \{"reach": 7, "capacity": 1000}],
      "driving": \{"length": 2, "width": 2, "turning_room": 2.829}
    },
    "panels": [
      \{"name": "Gable", "weight": 500, "delivery": [1, 5], "position": [3, 0.1], "size": [4, 0.2]}
    ]
  }
  """

test "the road is blamed if no way can start, unless the crane can stand nowhere" with scenarios {
  with_tool(() => {
    no_road = refused(["The plan has no road with room for the crane, clear of the trenches."])
    expect run_job(road_by_a_trench) == no_road
    expect run_job(garden.replace("R....", ".....")) == no_road
    expect run_job(garden.replace("R....", "#####"))
      == refused(["The crane's footprint fits nowhere on the firm ground."])
    expect run_job(road_by_a_trench.replace(`clearance": 1`, `clearance": 9`)) == refused([
      "The crane's footprint fits on the firm ground, but nowhere that's 9 m clear of every trench.",
    ])
  })
}

test "each position has its way in, through its own gate" with scenarios {
  with_tool(() => {
    expect run_job(gates) == CommandResult { stdout: gates_report }
  })
}

test "a crane with no room to turn keeps the heading that it came in with" with scenarios {
  with_tool(() => {
    expect run_job(lane_with_turning_room("5")) == CommandResult {
      stdout: """
        1 lift from 1 crane position.

        Position 1: lift 1, from (3.75, 2.25), lying north-south
        Way in and out: 6 m from the road at (3.75, 8.25), lying north-south, with no turns.

        Lift  Panel  Pick-up m  Set-down m  Load kg  Capacity kg  Used
           1  Gable      3.750       2.150    1,600        2,000   80%

        Workable places for position 1

            0
          0 # P P P #
        1.5 # . @ . #
          3 # . . . #
        4.5 T . . . #
          6 T . D . #
        7.5 R R R R R
          9 R R R R R

        {model_report.key_with_road}
        """,
    }
  })
}

// The four walls of a 12 m square house, on open ground with a road along its south side.
fn square_house() -> Text {
  plan = List.filled(28, "\"{".".repeat(26)}\"") + List.filled(6, "\"{"R".repeat(26)}\"")
  """
    \{
      "site": \{"cell_size": 1, "trench_clearance": 0, "plan": [{plan.join(", ")}]},
      "crane": \{
        "length": 6.8, "width": 4.8, "rigging": 150,
        "loads": [
          \{"reach": 3, "capacity": 12000}, \{"reach": 5, "capacity": 8500},
          \{"reach": 7, "capacity": 5600}, \{"reach": 9, "capacity": 3900},
          \{"reach": 11, "capacity": 2900}, \{"reach": 13, "capacity": 2200},
          \{"reach": 15, "capacity": 1700}, \{"reach": 17, "capacity": 1300},
          \{"reach": 19, "capacity": 1000}
        ],
        "driving": \{"length": 8, "width": 2.5, "turning_room": 9}
      },
      "panels": [
        \{"name": "North wall", "weight": 3000, "delivery": [13, 20], "position": [13, 6], "size": [12, 0.3]},
        \{"name": "West wall", "weight": 3000, "delivery": [13, 20], "position": [7, 12], "size": [0.3, 12]},
        \{"name": "East wall", "weight": 3000, "delivery": [13, 20], "position": [19, 12], "size": [0.3, 12]},
        \{"name": "South wall", "weight": 3000, "delivery": [13, 20], "position": [13, 18], "size": [12, 0.3]}
      ]
    }
    """
}

test "the crane leaves the house before the last wall shuts it in" with scenarios {
  with_tool(() => {
    expect run_job(square_house()) == CommandResult {
      stdout: """
        4 lifts from 2 crane positions.

        Position 1: lifts 1 to 3, from (12.5, 11.5), lying east-west
        Way in and out: 17 m from the road at (12.5, 28.5), lying north-south, turning at (12.5, 11.5).

        Lift  Panel       Pick-up m  Set-down m  Load kg  Capacity kg  Used
           1  North wall      8.515       5.523    3,150        3,900   81%
           2  West wall       8.515       5.523    3,150        3,900   81%
           3  East wall       8.515       6.520    3,150        3,900   81%

        Position 2: lift 4, from (8.5, 23.5), lying east-west
        Way in and out: 5 m from the road at (8.5, 28.5), lying north-south, turning at (8.5, 23.5).

        Lift  Panel       Pick-up m  Set-down m  Load kg  Capacity kg  Used
           4  South wall      5.701       7.107    3,150        3,900   81%

        Workable places for position 1

           0         5         10        15        20        25
         0 . . . . . . . . . . . . . . . . . . . . . . . . . .
         1 . . . . . . . . . . . . . . . . . . . . . . . . . .
         2 . . . . . . . . . . . . . . . . . . . . . . . . . .
         3 . . . . . . . . . . . . . . . . . . . . . . . . . .
         4 . . . . . . . . . . . . . . . . . . . . . . . . . .
         5 . . . . . . . P P P P P P P P P P P P . . . . . . .
         6 . . . . . . P P P P P P P P P P P P P P . . . . . .
         7 . . . . . . P P . . . . . . . . . . P P . . . . . .
         8 . . . . . . P P . . . . . . . . . . P P . . . . . .
         9 . . . . . . P P . . . . . . . . . . P P . . . . . .
        10 . . . . . . P P . . . . . . . . . . P P . . . . . .
        11 . . . . . . P P . . . - @ - - . . . P P . . . . . .
        12 . . . . . . P P . . . . . . . . . . P P . . . . . .
        13 . . . . . . P P . . . . . . . . . . P P . . . . . .
        14 . . . . . . P P . . . . . . . . . . P P . . . . . .
        15 . . . . . . P P . . . . . . . . . . P P . . . . . .
        16 . . . . . . P P . . . . . . . . . . P P . . . . . .
        17 . . . . . . P P . . . . . . . . . . P P . . . . . .
        18 . . . . . . . . . . . . . . . . . . . . . . . . . .
        19 . . . . . . . . . . . . . . . . . . . . . . . . . .
        20 . . . . . . . . . . . . . D . . . . . . . . . . . .
        21 . . . . . . . . . . . . . . . . . . . . . . . . . .
        22 . . . . . . . . . . . . . . . . . . . . . . . . . .
        23 . . . . . . . . . . . . . . . . . . . . . . . . . .
        24 . . . . . . . . . . . . . . . . . . . . . . . . . .
        25 . . . . . . . . . . . . . . . . . . . . . . . . . .
        26 . . . . . . . . . . . . . . . . . . . . . . . . . .
        27 . . . . . . . . . . . . . . . . . . . . . . . . . .
        28 R R R R R R R R R R R R R R R R R R R R R R R R R R
        29 R R R R R R R R R R R R R R R R R R R R R R R R R R
        30 R R R R R R R R R R R R R R R R R R R R R R R R R R
        31 R R R R R R R R R R R R R R R R R R R R R R R R R R
        32 R R R R R R R R R R R R R R R R R R R R R R R R R R
        33 R R R R R R R R R R R R R R R R R R R R R R R R R R

        Workable places for position 2

           0         5         10        15        20        25
         0 . . . . . . . . . . . . . . . . . . . . . . . . . .
         1 . . . . . . . . . . . . . . . . . . . . . . . . . .
         2 . . . . . . . . . . . . . . . . . . . . . . . . . .
         3 . . . . . . . . . . . . . . . . . . . . . . . . . .
         4 . . . . . . . . . . . . . . . . . . . . . . . . . .
         5 . . . . . . . P P P P P P P P P P P P . . . . . . .
         6 . . . . . . P P P P P P P P P P P P P P . . . . . .
         7 . . . . . . P P . . . . . . . . . . P P . . . . . .
         8 . . . . . . P P . . . . . . . . . . P P . . . . . .
         9 . . . . . . P P . . . . . . . . . . P P . . . . . .
        10 . . . . . . P P . . . . . . . . . . P P . . . . . .
        11 . . . . . . P P . . . . . . . . . . P P . . . . . .
        12 . . . . . . P P . . . . . . . . . . P P . . . . . .
        13 . . . . . . P P . . . . . . . . . . P P . . . . . .
        14 . . . . . . P P . . . . . . . . . . P P . . . . . .
        15 . . . . . . P P . . . . . . . . . . P P . . . . . .
        16 . . . . . . P P . . . . . . . . . . P P . . . . . .
        17 . . . . . . P P P P P P P P P P P P P P . . . . . .
        18 . . . . . . . P P P P P P P P P P P P . . . . . . .
        19 . . . . . . . . . . . . . . . . . . . . . . . . . .
        20 . . . . . . . . . . . . . D . . . . . . . . . . . .
        21 . . . . . . . . . . . . . . . . . . . . . . . . . .
        22 . . . . . . . . . . . . . . . . . . . . . . . . . .
        23 . . . . . . - - @ . . . . . . . . - - - . . . . . .
        24 . . . . . . . + + | . . . . . . | + + . . . . . . .
        25 . . . . . . . . - . . . . . . . . - . . . . . . . .
        26 . . . . . . . . . . . . . . . . . . . . . . . . . .
        27 . . . . . . . . . . . . . . . . . . . . . . . . . .
        28 R R R R R R R R R R R R R R R R R R R R R R R R R R
        29 R R R R R R R R R R R R R R R R R R R R R R R R R R
        30 R R R R R R R R R R R R R R R R R R R R R R R R R R
        31 R R R R R R R R R R R R R R R R R R R R R R R R R R
        32 R R R R R R R R R R R R R R R R R R R R R R R R R R
        33 R R R R R R R R R R R R R R R R R R R R R R R R R R

        {model_report.key_with_road}
        """,
    }
  })
}

// The street runs down the west edge, and a wall goes across the driveway that leaves it.
const driveway = """
  \{
    "site": \{"cell_size": 1, "trench_clearance": 0, "plan": ["R#####", "RRRR..", "R#####"]},
    "crane": \{
      "length": 1, "width": 1, "rigging": 0,
      "driving": \{"length": 1, "width": 1, "turning_room": 1.5},
      "loads": [\{"reach": 0, "capacity": 1000}, \{"reach": 4, "capacity": 1000}]
    },
    "panels": [
      \{"name": "Wall", "weight": 500, "delivery": [7, 1.5], "position": [1.5, 1.5], "size": [0.2, 3]}
    ]
  }
  """

test "a wall across a driveway doesn't shut the crane in" with scenarios {
  with_tool(() => {
    expect run_job(driveway) == on_the_road(0)
    expect run_job(driveway.replace("RRRR..", "R.....")) == refused([
      "No place suits lift 1 (Wall): every free place that has both ends within reach is cut off from the road.",
    ])
  })
}

test "a panel may touch a road, and may land on one without `driving`" with scenarios {
  with_tool(() => {
    beside = driveway.replace("RRRR..", "R.....")
    expect run_job(beside.replace("[1.5, 1.5]", "[1.1, 1.5]")).exit_code == 1
    expect run_job(beside.replace("[1.5, 1.5]", "[1.099, 1.5]")) == on_the_road(0)

    driving = `"driving": {"length": 1, "width": 1, "turning_room": 1.5},`
    expect run_job(driveway.replace(driving, "")).exit_code == 0
  })
}

// The only place in reach is round a corner, in a yard of 3 by 3 m.
const tight_corner = """
  \{
    "site": \{
      "cell_size": 1, "trench_clearance": 0,
      "plan": ["#...##", "#.....", "#...##", "##.###", "##R###", "##.###"]
    },
    "crane": \{
      "length": 3, "width": 1, "rigging": 0,
      "driving": \{"length": 3, "width": 1, "turning_room": 3},
      "loads": [\{"reach": 0, "capacity": 1000}, \{"reach": 2, "capacity": 1000}]
    },
    "panels": [
      \{"name": "Post", "weight": 500, "delivery": [6, 2.5], "position": [6, 0.5], "size": [0.2, 0.2]}
    ]
  }
  """

fn too_little_room(diagonal: Str) -> CommandResult {
  reason = "must be at least {diagonal} m, the diagonal of the driving length and width"
  CommandResult { exit_code: 2, stderr: "crane: \"crane.driving.turning_room\": {reason}\n" }
}

test "the crane isn't told to turn where its corners would cross the boundary" with scenarios {
  with_tool(() => {
    expect run_job(tight_corner) == too_little_room("3.163")
    expect run_job(tight_corner.replace(`room": 3`, `room": 3.163`)) == refused([
      "No place suits lift 1 (Post): every free place that has both ends within reach is cut off from the road.",
    ])
  })
}
