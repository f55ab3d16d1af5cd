// Compares the program with the slow model, on random jobs.
import server/scenarios { CommandResult }
import ./job_writer
import ./model
import ./model_report
import ./report
import ./command_tests/answers { bad_input }
import ./job { Job }
import ./main { run_file }
import ./planner { NoPlace }
import ./random_jobs {
  Kind, driven_job, edge_job, hard_job, random_job, trenched_job, with_driving, with_margin,
  with_open_roads,
}

// Returns the number of stops, or none if there's no plan.
fn compare_with_model(job: Job) -> Int? {
  safe_places = model.safe_places_for(job)
  if safe_places.find_where(found => found.is_empty()) is some(lift) {
    expect planner.plan(job) fails NoPlace { lift }
    return none
  }

  stops = planner.plan(job)
  expect stops.size == model.fewest(safe_places, 0)
  expect stops == model.stops_for(job, safe_places)
  stops.size
}

// Returns the reasons, which is empty if there's a plan.
fn compare_reasons_with_model(job: Job) -> Text {
  expected = model_report.no_plan_for(job) else {
    expect planner.plan(job) succeeds
    return ""
  }

  expect planner.plan(job) fails NoPlace(_)
  expect report.describe_no_plan(job) == expected
  expected
}

test "the planner agrees with the model" (seed: u32) {
  for kind in Kind.all { _ = compare_with_model(random_job(seed, kind)) }
}

test "the random jobs include impossible ones, and plans of one, two and three stops" {
  kind = each(Kind.all)
  outcomes = List.filled_by(200, seed => compare_with_model(random_job(u32(seed), kind)))
  for expected in [none, 1, 2, 3] { expect outcomes.count(outcome => outcome == expected) >= 10 }
}

test "the reasons for having no plan agree with the model" (seed: u32) {
  for kind in Kind.all { _ = compare_reasons_with_model(hard_job(seed, kind)) }
}

test "the reasons agree with the model when the trenches need a wide berth" (seed: u32) {
  for kind in Kind.all { _ = compare_reasons_with_model(trenched_job(seed, kind)) }
}

test "the trenched jobs include both reasons for having no place, and jobs that have one" {
  kind = each(Kind.all)
  told = List.filled_by(200, seed => compare_reasons_with_model(trenched_job(u32(seed), kind)))
  for words in ["fits nowhere", "clear of every trench", "No place suits"] {
    expect told.count(reasons => reasons.contains(words)) >= 10
  }
}

test "the hard jobs include every reason" {
  kind = each(Kind.all)
  told = List.filled_by(200, seed => compare_reasons_with_model(hard_job(u32(seed), kind)))
  for words in ["fits nowhere", "can't stand anywhere", "on a placed panel", "can carry"] {
    expect told.count(reasons => reasons.contains(words)) >= 10
  }
}

test "the planner agrees with the model when the crane has to drive in" (seed: u32) {
  for kind in Kind.all { _ = compare_with_model(driven_job(seed, kind)) }
}

test "the driven jobs include impossible ones, and plans of one, two and three stops" {
  kind = each(Kind.all)
  outcomes = List.filled_by(400, seed => compare_with_model(driven_job(u32(seed), kind)))
  for expected in [none, 1, 2, 3] { expect outcomes.count(outcome => outcome == expected) >= 5 }
}

test "the reasons agree with the model when the crane has to drive in" (seed: u32, kind: Kind) {
  for job in [random_job(seed, kind), hard_job(seed, kind), trenched_job(seed, kind)] {
    _ = compare_reasons_with_model(with_driving(job, seed))
  }
}

test "the hard jobs with driving include every reason" {
  kind = each(Kind.all)
  told = List.filled_by(400, seed => {
    compare_reasons_with_model(with_driving(hard_job(u32(seed), kind), u32(seed)))
  })

  old_reasons = ["fits nowhere", "can't stand anywhere", "on a placed panel", " kg.\n"]
  for words in old_reasons { expect told.count(reasons => reasons.contains(words)) >= 5 }
  for words in ["no road with room", "every free place", "could do it"] {
    expect told.count(reasons => reasons.contains(words)) >= 5
  }
}

test "the planner agrees with the model when there's a margin" (seed: u32, kind: Kind) {
  for job in [random_job(seed, kind), driven_job(seed, kind)] {
    _ = compare_with_model(with_margin(job, seed))
  }
}

test "the margins include ones that cost nothing, cost a position and leave no plan" {
  kind = each(Kind.all)
  outcomes = List.filled_by(400, seed => {
    job = random_job(u32(seed), kind)
    (compare_with_model(job), compare_with_model(with_margin(job, u32(seed))))
  })

  expect outcomes.count(((before, after)) => before is not none and after == before) >= 5
  expect outcomes.count(((before, after)) => before is some(a) and after is some(b) and b > a) >= 2
  expect outcomes.count(((before, after)) => before is not none and after is none) >= 5
}

test "the reasons agree with the model when there's a margin" (seed: u32, kind: Kind) {
  for job in [hard_job(seed, kind), trenched_job(seed, kind), driven_job(seed, kind)] {
    _ = compare_reasons_with_model(with_margin(job, seed))
  }
}

// Returns the report, which is empty if there's no plan.
fn compare_report_with_model(job: Job) -> Text {
  expected = model_report.report_for(job) else return ""
  stops = planner.plan(job)
  expect report.describe_plan(job, stops) + report.describe_maps(job, stops) == expected
  expected
}

// Reads the "Used" column back from a report's tables.
fn printed_shares(text: Str) -> List<Int> {
  text.lines().filter(line => line.ends_with("%")).map(line => {
    line.trim_suffix("%").words().last()?.to_int() else panic("a row ends with its share")
  })
}

test "the tables and maps agree with the model" (seed: u32) {
  for kind in Kind.all { _ = compare_report_with_model(random_job(seed, kind)) }
}

test "the reports include every mark, both kinds of title and a place that the crane has to leave" {
  kind = each(Kind.all)
  bodies = List.filled_by(200, seed => {
    compare_report_with_model(random_job(u32(seed), kind))
      .replace(model_report.key, "")
      .replace(model_report.key_with_road, "")
  })

  for words in [" @", " +", " |", " -", " D", " P ", " #", " T ", " R ", "100%", "has to leave"] {
    expect bodies.count(body => body.contains(words)) >= 5
  }

  for ending in ["position 1\n", "north-south too)\n"] {
    expect bodies.count(body => body.contains(ending)) >= 5
  }
}

test "the report agrees with the model when the crane has to drive in" (seed: u32) {
  for kind in Kind.all { _ = compare_report_with_model(driven_job(seed, kind)) }
}

test "the reports include ways with no turns, one turn and several" {
  kind = each(Kind.all)
  reports = List.filled_by(400, seed => compare_report_with_model(driven_job(u32(seed), kind)))
  for words in ["with no turns.", "turning at", "), ("] {
    expect reports.count(text => text.contains(words)) >= 5
  }
}

test "with a margin, the report agrees with the model, and no Used is above it" (
  seed: u32,
  kind: Kind,
) {
  job = with_margin(each(random_job(seed, kind), driven_job(seed, kind)), seed)
  max_used = job.crane.max_used else panic("the job has a margin")
  expect printed_shares(compare_report_with_model(job)).all(share => share <= max_used)
}

test "the reports include lifts that use just what the margin allows" {
  kind = each(Kind.all)
  jobs = List.filled_by(400, seed => with_margin(random_job(u32(seed), kind), u32(seed)))
  at_the_limit = jobs.count(job => {
    job.crane.max_used is some(max_used)
      and max_used < 100
      and printed_shares(compare_report_with_model(job)).has(max_used)
  })

  expect at_the_limit >= 5
}

fn result_by_model(job: Job) -> CommandResult {
  if model_report.complaint_for(job) is some(message) { return bad_input(message) }
  if model_report.no_plan_for(job) is some(stdout) { return CommandResult { exit_code: 1, stdout } }
  CommandResult { stdout: model_report.report_for(job) else panic("every lift is possible") }
}

test "the command agrees with the model, from the job file to the exit code" (seed: u32)
    with scenarios {
  for job in [random_job(seed, :varied), hard_job(seed, :varied), edge_job(seed, :varied)] {
    expect run_file(job_writer.write(job)) == result_by_model(job)
  }
}

test "the command agrees with the model when the crane has to drive in" (seed: u32) with scenarios {
  for job in [driven_job(seed, :varied), with_open_roads(driven_job(seed, :varied))] {
    expect run_file(job_writer.write(job)) == result_by_model(job)
  }
}

test "the command agrees with the model when there's a margin" (seed: u32) with scenarios {
  job = with_margin(random_job(seed, :varied), seed)
  expect run_file(job_writer.write(job)) == result_by_model(job)
}
