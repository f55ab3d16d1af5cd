import ./job { Heading }
import ./samples { job_of }

test "the crane is tried both ways round" {
  var job = job_of(["#.#", "...", "#.#"], [])
  job.crane.length = 3000
  middle = Cell { column: 1, row: 1 }
  expect find_stands(job).map(stand => stand.place)
    == Heading.all.map(heading => Place { cell: middle, heading })

  job.site.rows[0][1] = :trench
  expect find_stands(job).map(stand => stand.place) == [Place { cell: middle, heading: :east_west }]
}
