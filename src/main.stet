// crane JOB
//
// Reads a job, and prints where the crane should stand for each lift.
import cli
import io
import system
import ./job_file { InvalidJob }
import ./planner { NoPlace }
import ./report
import ./rules

// Finds where a mobile crane can stand to lift every panel of a house, in as few positions as
// possible. Exits with 0 for a plan, 1 if there's none, 2 for bad input and 3 for lost output.
data Options {
  job: cli.File,  // the site plan, the crane and the panels, as JSON
}

Options is cli.Cli { job as "JOB" }

type Failure { exit_code: u8, message: Text }

fn Failure.report(self) -> u8 {
  io.report(@exit_code, "crane: {system.unquoted_line(@message)}")
}

const no_plan = 1
const bad_input = 2
const lost_output = 3

// Returns the exit code.
fn run(options: Options) -> u8 {
  // What's printed is the whole report on the planner's answer, for the job that was read.
  claim if succeeds {
    any job_file.read(_) returned job {
      match result {
        0 => planner.plan(job) returns stops
          and io.printed()
            == report.describe_plan(job, stops).bytes + report.describe_maps(job, stops).bytes
        1 => planner.plan(job) failed NoPlace and io.printed() == report.describe_no_plan(job).bytes
        else => false
      }
    }
  }

  // No plan sets a panel's middle down off the site plan.
  claim before planner.plan(job) {
    every lift in 0..job.panels.size { rules.lands_on_the_plan(job, lift) }
  }

  // No panel can come between the start of a way and the street.
  claim before planner.plan(job) { rules.leaves_the_roads_open(job) }

  // The job is read from the text of the file that was named, just as it is.
  claim before io.read_text(path) { path == options.job.path() }
  claim before job_file.read(source) {
    any io.read_text(_) returned text { source == text }
  }

  // A job that was read gets its answer, unless that can't be printed.
  claim if fails Failure { exit_code, .. } {
    exit_code == (if job_file.read returned _ { 3 } else { 2 })
      and (exit_code == 3) == (io.with_stdout failed _)
  }

  text = io.read_text(options.job.path()) catch e {
    fail Failure { exit_code: bad_input, message: "{e}" }
  }

  job = job_file.read(text) catch InvalidJob { message } {
    fail Failure { exit_code: bad_input, message }
  }

  stops = planner.plan(job) catch NoPlace(_) {
    print(report.describe_no_plan(job))
    return no_plan
  }

  print(report.describe_plan(job, stops))
  print(report.describe_maps(job, stops))
  0
}

fn print(text: Str) {
  io.with_stdout(add => add(text)) catch e {
    fail Failure { exit_code: lost_output, message: "the output is incomplete: {e}" }
  }
}

fn main() -> u8 {
  claim never panics

  // Unless help was asked for, 0 and 1 only come from `run`.
  claim if result <= 1 {
    run returned _ or cli.read failed cli.Error { reason: :help, .. }
  }

  // Once the arguments are read, the job is run, and the exit code is the one that `run` chose.
  claim not cli.read returned _ or run called
  claim every run(_) returned exit_code { result == exit_code }
  claim if run failed _ { result == 2 or result == 3 }

  // All output goes through one call that notices a loss, and a loss never passes for an answer.
  claim never uses Stdout except [io.with_stdout, cli.read]
  claim before cli.read(prints_help: prints_by_itself) { not prints_by_itself }
  claim if io.with_stdout failed _ { result == 3 }

  options = cli.read<Options>("crane", prints_help: false) catch e {
    if e.reason is not :help { return io.report(bad_input, "crane: {e} (see --help)") }
    print(e.help.map(line => "{line}\n").join("")) catch failure { return failure.report() }
    return 0
  }

  run(options) catch failure { failure.report() }
}
