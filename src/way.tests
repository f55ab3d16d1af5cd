import ./model
import ./model_driving
import ./job { Heading, Job }
import ./random_jobs { Kind, driven_job, maze_job }
import ./samples { driven, job_of }

// Returns the columns and rows of the start and the turns, for a crane that turns in one cell.
fn corners(rows: [Str], column: Size, row: Size, heading: Heading) -> List<(Int, Int)> {
  tracks = Tracks.of(driven(job_of(rows, []))) else panic("the job has driving")
  way = find(tracks, Place { cell: Cell { column, row }, heading }, 0) else return []
  ([way.places[0].cell] + way.turns()).map(cell => (Int(cell.column), Int(cell.row)))
}

test "fewer turns beat a shorter way" {
  expect corners(["R.....", "#####R"], 5, 0, :east_west) == [(0, 0)]
}

test "a shorter way beats reading order" { expect corners(["R...R"], 3, 0, :east_west) == [(4, 0)] }

test "a tie goes to the first start, and then to the first turn" {
  expect corners(["R...R"], 2, 0, :east_west) == [(0, 0)]
  expect corners(["..R", "...", "R.."], 1, 1, :north_south) == [(2, 0), (1, 0)]
  expect corners(["#..R", "#..#", "...#"], 0, 2, :east_west) == [(3, 0), (1, 0), (1, 2)]
  expect corners(["R..#", "#..#", "#..."], 3, 2, :east_west) == [(0, 0), (1, 0), (1, 2)]
}

test "a place behind a boundary has no way" { expect corners(["R#."], 2, 0, :east_west) == [] }

// Returns the most turns in any way.
fn compare_ways_with_model(job: Job, placed: Size) -> Int {
  tracks = Tracks.of(job) else panic("the job has driving")
  routes = model_driving.best_routes(job, placed)
  for place in model.every_place(job.site) {
    expect find(tracks, place, placed)?.places == routes.get(place)?.places
  }

  routes.map((_, route) => route.order.size - 1).max() else 0
}

test "the way to every place is the model's" (seed: u32, kind: Kind) {
  for job in [driven_job(seed, kind), maze_job(seed)] {
    _ = compare_ways_with_model(job, Int(seed) % (job.panels.size + 1))
  }
}

test "the mazes include ways with many turns" {
  turns = List.filled_by(50, seed => compare_ways_with_model(maze_job(u32(seed)), 0))
  expect turns.count(most => most >= 5) >= 10
}
