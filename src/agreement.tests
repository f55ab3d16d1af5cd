// Compares the program with the slow model, on random jobs. Every mix gets every comparison.
import server/scenarios { CommandResult }
import ./job_writer
import ./model
import ./model_report
import ./report
import ./report_reader
import ./command_tests/answers { bad_input }
import ./job { Job }
import ./main { run_file }
import ./planner { NoPlace }
import ./random_jobs { Kind }

// random_jobs.tests says what each of these is like.
type Base = plain | hard | trenched | edge

// With `driving`, a job file is refused if a panel lands on a road. `open_roads` sees that none
// does.
type Access = no_driving | driving | open_roads

table Mix              | base: Base | access: Access | has_margin: Bool {
  plain                | :plain     | :no_driving    | false
  hard                 | :hard      | :no_driving    | false
  trenched             | :trenched  | :no_driving    | false
  edge                 | :edge      | :no_driving    | false
  driven               | :plain     | :driving       | false
  hard_driven          | :hard      | :driving       | false
  trenched_driven      | :trenched  | :driving       | false
  open_roads           | :plain     | :open_roads    | false
  with_margin          | :plain     | :no_driving    | true
  hard_with_margin     | :hard      | :no_driving    | true
  trenched_with_margin | :trenched  | :no_driving    | true
  driven_with_margin   | :plain     | :driving       | true
}

fn Mix.job(self, seed: u32, kind: Kind) -> Job {
  base = match @base {
    :plain => random_jobs.random_job(seed, kind)
    :hard => random_jobs.hard_job(seed, kind)
    :trenched => random_jobs.trenched_job(seed, kind)
    :edge => random_jobs.edge_job(seed, kind)
  }

  job = match @access {
    :no_driving => base
    :driving => random_jobs.with_driving(base, seed)
    :open_roads => random_jobs.with_open_roads(random_jobs.with_driving(base, seed))
  }

  if @has_margin { random_jobs.with_margin(job, seed) } else { job }
}

// `positions` is none if there's no plan.
data Outcome { printed: Text, positions: Int? }

fn compare_with_model(job: Job) -> Outcome {
  safe_places = model.safe_places_for(job)
  if safe_places.find_where(places => places.is_empty()) is some(lift) {
    expect planner.plan(job) fails NoPlace { lift }
    printed = report.describe_no_plan(job)
    expect printed == model_report.no_plan_for(job)
    return Outcome { printed, positions: none }
  }

  expect model_report.no_plan_for(job) is none

  stops = planner.plan(job)
  expected = model.stops_for(job, safe_places)
  expect stops == expected
  expect stops.size == model.fewest(safe_places, 0)

  printed = report.describe_plan(job, stops) + report.describe_maps(job, stops)
  expect printed == model_report.report_for(job, expected)

  // These two hold even if the model's wording shares a slip with the program's.
  for index, stop in expected {
    expect report_reader.places(printed, index + 1) == stop.workable
  }

  expect report_reader.shares(printed).all(share => share <= (job.crane.max_used else 100))

  Outcome { printed, positions: stops.size }
}

// A slow test is given only 200 seeds, so this tries a batch of jobs for each. The model takes
// longer over a job with driving.
fn each_job(seed: u32, kind: Kind) -> Job {
  mix = each(Mix.all)
  batch = if mix.access == :no_driving { 20 } else { 7 }
  mix.job(seed *% u32(batch) +% u32(each(0..batch)), kind)
}

test "the plan and the report, or the reasons for having none, agree with the model" (seed: u32) {
  _ = compare_with_model(each_job(seed, each(Kind.all)))
}

fn result_by_model(job: Job) -> CommandResult {
  if model_report.complaint_for(job) is some(message) { return bad_input(message) }
  if model_report.no_plan_for(job) is some(stdout) { return CommandResult { exit_code: 1, stdout } }

  stops = model.stops_for(job, model.safe_places_for(job))
  CommandResult { stdout: model_report.report_for(job, stops) }
}

test "the command agrees with the model, from the job file to the exit code" (seed: u32)
    with scenarios {
  job = each_job(seed, :varied)
  expect run_file(job_writer.write(job)) == result_by_model(job)
}

// The rest see that the random jobs are worth comparing, since they meet each case often enough.

const plan_sizes: List<Str> = [
  "There's no plan.",
  "from 1 crane position.",
  "from 2 crane positions.",
  "from 3 crane positions.",
]

const map_marks: List<Str> = [" @", " +", " |", " -", " D", " P ", " #", " T ", " R "]
const map_titles: List<Str> = ["position 1\n", "north-south too)\n"]
const tight_spots: List<Str> = ["100%", "has to leave"]
const ways: List<Str> = ["with no turns.", "turning at", "), ("]
const no_ground: List<Str> = ["fits nowhere", "clear of every trench", "No place suits"]

const lifting_reasons: List<Str> = [
  "fits nowhere",
  "can't stand anywhere",
  "on a placed panel",
  " kg.\n",
]

const road_reasons: List<Str> = ["no road with room", "every free place", "could do it"]

// Each phrase is printed for at least `often` of the mix's first `jobs` jobs.
data Quota { mix: Mix, jobs: Size, often: Size, phrases: List<Str> }

const quotas: List<Quota> = [
  Quota { mix: :plain, jobs: 200, often: 10, phrases: plan_sizes },
  Quota { mix: :plain, jobs: 200, often: 5, phrases: map_marks + map_titles + tight_spots },
  Quota { mix: :hard, jobs: 200, often: 10, phrases: lifting_reasons },
  Quota { mix: :trenched, jobs: 200, often: 10, phrases: no_ground },
  Quota { mix: :driven, jobs: 400, often: 5, phrases: plan_sizes + ways },
  Quota { mix: :hard_driven, jobs: 400, often: 5, phrases: lifting_reasons + road_reasons },
]

test "the mixes include every size of plan, mark, way and reason" {
  (quota, kind) = (each(quotas), each(Kind.all))
  texts = List.filled_by(quota.jobs, seed => {
    printed = compare_with_model(quota.mix.job(u32(seed), kind)).printed
    copy printed.cut_text("Key to the maps").0  // The key has every mark.
  })

  rare = quota.phrases.filter(phrase => texts.count(text => text.contains(phrase)) < quota.often)
  expect rare == []
}

test "the margins include ones that cost nothing, cost a position, leave no plan and are just met" {
  kind = each(Kind.all)
  var cost_nothing = 0, cost_a_position = 0, leave_no_plan = 0, are_just_met = 0
  for seed in 0..400 {
    before = compare_with_model(Mix.plain.job(u32(seed), kind)).positions else continue
    job = Mix.with_margin.job(u32(seed), kind)
    after = compare_with_model(job)
    match after.positions {
      none => leave_no_plan += 1
      some(positions) if positions == before => cost_nothing += 1
      some(positions) => if positions > before { cost_a_position += 1 }
    }

    max_used = job.crane.max_used else panic("the job has a margin")
    if max_used < 100 and report_reader.shares(after.printed).has(max_used) { are_just_met += 1 }
  }

  expect cost_nothing >= 5
  expect cost_a_position >= 2
  expect leave_no_plan >= 5
  expect are_just_met >= 5
}
