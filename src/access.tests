import ./model
import ./model_driving
import ./random_jobs { Kind, driven_job }
import ./samples { driven, job_of, panel }
import ./site { Cell }

// Returns the columns of the first row that are cut off for the lift, lying east-west.
fn cut_off_columns(job: Job, lift: Size) -> List<Int> {
  access = Access.new(job)
  List.filled_by(job.site.columns, column => column).filter(column => {
    access.cuts_off(Place { cell: Cell { column, row: 0 }, heading: :east_west }, lift)
  })
}

test "a panel cuts places off from its own lift on" {
  job = driven(
    job_of(["R...."], [panel((0, 0), (4, 0)), panel((0, 0), (2, 0)), panel((0, 0), (4, 0))])
  )
  expect [0, 1, 2].map(lift => cut_off_columns(job, lift)) == [[4], [2, 3, 4], [2, 3, 4]]
}

test "a place isn't cut off while a longer way round is open" {
  job = driven(job_of(["R...", ".##.", "...."], [panel((0, 0), (1, 0)), panel((0, 0), (1, 2))]))
  expect [0, 1].map(lift => cut_off_columns(job, lift)) == [[1], [1, 2, 3]]
}

test "a road that only a panel blocks is still a road" {
  expect not Access.new(driven(job_of(["R.."], [panel((0, 0), (0, 0))]))).lacks_a_road()
  expect Access.new(driven(job_of(["..."], []))).lacks_a_road()
}

test "without driving, nothing is cut off and no road is needed" {
  job = job_of([".#."], [panel((0, 0), (0, 0))])
  expect cut_off_columns(job, 0) == [] and not Access.new(job).lacks_a_road()
}

test "a place is cut off just when the model finds no way to it" (seed: u32, kind: Kind) {
  job = driven_job(seed, kind)
  access = Access.new(job)
  expect access.lacks_a_road() == model_driving.reachable(job, 0).is_empty()
  for lift in 0..job.panels.size {
    open = model.every_place(job.site).filter(place => not access.cuts_off(place, lift))
    expect Set.of(open) == model_driving.reachable(job, lift + 1)
  }
}
