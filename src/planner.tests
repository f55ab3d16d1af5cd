import ./samples { job_of, panel }

// Returns each stop as its first lift, its end, and the crane's column.
fn outline(job: Job) -> List<(Int, Int, Int)> {
  plan(job).map(stop => (Int(stop.first), Int(stop.end), Int(stop.place.cell.column)))
}

const strip: List<Str> = ["...................."]

test "one position is used where one will do" {
  expect outline(job_of(strip, [panel((2, 0), (3, 0)), panel((7, 0), (8, 0))])) == [(0, 2, 5)]
}

test "a second position is planned when one won't do" {
  job = job_of(strip, [panel((2, 0), (4, 0)), panel((12, 0), (14, 0))])
  expect outline(job) == [(0, 1, 3), (1, 2, 13)]
}

test "the order is fixed, even if the crane has to come back" {
  job = job_of(strip, [panel((2, 0), (4, 0)), panel((12, 0), (14, 0)), panel((2, 0), (4, 0))])
  expect outline(job) == [(0, 1, 3), (1, 2, 13), (2, 3, 3)]
}

test "the crane moves off the ground that a later panel needs" {
  job = job_of(["###..###"], [panel((0, 0), (2, 0)), panel((5, 0), (3, 0))])
  expect outline(job) == [(0, 1, 3), (1, 2, 4)]
}

test "the first lift that no place can do is named" {
  job = job_of(strip, [panel((2, 0), (4, 0)), panel((2, 0), (9, 0)), panel((2, 0), (19, 0))])
  expect plan(job) fails NoPlace { lift: 1 }
}

test "no panels need no positions" { expect outline(job_of(strip, [])) == [] }

test "a place that no later panel needs is chosen over a nearer one" {
  first = [panel((3, 0), (3, 0)), panel((18, 0), (18, 0))]
  expect outline(job_of(strip, first))[0] == (0, 1, 2)
  expect outline(job_of(strip, first + [panel((1, 0), (2, 0))]))[0] == (0, 1, 4)
}

test "a place with capacity to spare is chosen over a nearer one" {
  var job = job_of(strip, [panel((3, 0), (3, 0))])
  job.crane.chart.rows[0].capacity = 600
  expect outline(job) == [(0, 1, 1)]
}
