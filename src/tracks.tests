import ./model
import ./model_driving
import ./random_jobs { Kind, driven_job }
import ./samples { driven, job_of, panel }

fn place(column: Size, row: Size, heading: Heading = :east_west) -> Place {
  Place { cell: Cell { column, row }, heading }
}

fn tracks_of(job: Job) -> Tracks { Tracks.of(job) else panic("the job has driving") }

fn closes_at(job: Job, driving: Driving, from: Place, to: Place) -> Size? {
  tracks_of(driven(job, driving)).moves(from).first_where(move => move.to == to)?.closes_at
}

const small = Driving { length: 500, width: 500, turning_room: 1000 }

test "a way starts on a road, until a panel lands there" {
  tracks = tracks_of(driven(job_of(["RR."], [panel((0, 0), (1, 0))]), small))
  expect [0, 1, 2].map(column => tracks.start_closes_at(place(column, 0))) == [2, 1, 0]
}

test "the crane never goes sideways" {
  moves = tracks_of(driven(job_of(["...", "...", "..."], []), small)).moves(place(1, 1))
  expect moves.map(move => move.to) == [place(1, 1, :north_south), place(2, 1), place(0, 1)]
}

test "a thin wall between two middles closes the step, and one that only touches doesn't" {
  var job = job_of(["R."], [panel((0, 0), (0, 0))])
  job.panels[0].placed = Rect { centre: geometry.Point { x: 1000, y: 0 }, width: 1, depth: 500 }
  expect closes_at(job, small, place(0, 0), place(1, 0)) == 2
  job.panels[0].placed.depth = 501
  expect closes_at(job, small, place(0, 0), place(1, 0)) == 1
  expect closes_at(job, small, place(1, 0), place(0, 0)) == 1
}

test "a turn needs its whole square, which may be exactly at the clearance" {
  var job = job_of(["R..", "R..", "R.T"], [])
  job.site.trench_clearance = 1000
  (from, to) = (place(0, 2), place(0, 2, :north_south))
  expect closes_at(job, small, from, to) == 1
  job.site.trench_clearance = 1001
  expect closes_at(job, small, from, to) == 0
  expect closes_at(job, Driving { ..small, turning_room: 998 }, from, to) == 1
}

test "every start and move is clear just when the model says" (seed: u32, kind: Kind) {
  job = driven_job(seed, kind)
  tracks = tracks_of(job)
  placed = Int(seed) % (job.panels.size + 1)
  for from in model.every_place(job.site) {
    expect (placed < tracks.start_closes_at(from)) == model_driving.can_start(job, from, placed)

    clear = tracks.moves(from).filter(move => placed < move.closes_at).map(move => move.to)
    expect Set.of(clear) == Set.of(model_driving.next_places(job, from, placed))
  }
}
