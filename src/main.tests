// These tests run the real main on a simulated machine, for its arguments, exit codes and lost
// output. What it answers for each kind of job is tested in src/command_tests.
import json
import system { FakeDisk, FakeEnv, FakeLog, FakeStdout }
import server/scenarios { CommandResult, run_command, start_command }
import ./command_tests/answers
import ./command_tests/drafts { bungalow, bungalow_file }

// Runs a test's commands on a machine that has the example as job.json.
fn with_tool(scene: fn()) {
  scenarios.run(main, autostart: false, files: [("job.json", bungalow_file)], scene)
}

// Runs the command on a job file that has this text.
pub fn run_file(text: Str) -> CommandResult {
  var result = CommandResult {}
  scenarios.run(main, autostart: false, files: [("job.json", text)], () => {
    result = run_command("job.json")
  })

  result
}

fn file_with_no_plan() -> Text {
  var job = bungalow()
  job.named("Porch").weight = 60_000
  json.encode(job)
}

test "a lift that's impossible exits with 1" with scenarios {
  expect run_file(file_with_no_plan()) == answers.no_plan([
    "No place suits lift 10 (Porch): the load is 60,150 kg, and the best place can carry 8,500 kg.",
  ])
}

test "bad input exits with 2" with scenarios {
  expect run_file(`{}`) == answers.bad_input(`"site": is needed`)
  with_tool(() => {
    expect run_command("x") == answers.bad_input(`"x": no such file or folder`)
    expect run_command("")
      == answers.bad_input("too few arguments for JOB: expected 1 (see --help)")
  })
}

test "the help gives the usage and the exit codes" with scenarios {
  with_tool(() => {
    expect run_command("--help") == CommandResult {
      stdout: """
        usage: crane JOB
        Finds where a mobile crane can stand to lift every panel of a house, in as few positions as
        possible. Exits with 0 for a plan, 1 if there's none, 2 for bad input and 3 for lost output.
          JOB  the site plan, the crane and the panels, as JSON
          -h, --help

        """,
    }
  })
}

test "a reader that goes away ends the tool with 141" with scenarios {
  with_tool(() => {
    process = start_command("job.json")
    process.close_output()
    expect process.wait_for_exit(1m) == 141
  })
}

// A scenario's standard output can't fill up, so this calls main with fakes. The first
// `good_prints` prints get through, and the next one is lost.
fn expect_lost_output(job: Str, good_prints: Int) {
  var disk = FakeDisk.new()
  disk.files["job.json"] = copy job.bytes
  with Fs, Disk, FileInfo, FileControl = take disk,
      Env = FakeEnv { arguments: ["job.json"] },
      Stdout, Console = FakeStdout.new(),
      Log = FakeLog.new() {
    for _ in 0..good_prints { Stdout.flush.answer_next(:done) }
    Stdout.flush.answer_next(:failed(:full))
    expect main() == 3
    expect Log.lines == [`crane: the output is incomplete: "standard output": the disk is full`]
  }
}

test "losing the tables or the maps exits with 3" { expect_lost_output(bungalow_file, each(0, 1)) }

test "losing the reasons for having no plan exits with 3" {
  expect_lost_output(file_with_no_plan(), 0)
}
