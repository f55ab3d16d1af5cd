import ./job { Driving }
import ./samples { driven, job_of, panel }

// Returns the columns from which the crane can do the lift, lying east-west.
fn columns_for(job: Job, lift: Size) -> List<Int> {
  standing.find_stands(job)
    .filter(stand => stand.place.heading == :east_west and can_lift_once_there(job, stand, lift))
    .map(stand => Int(stand.place.cell.column))
}

test "both ends have to be between the near and far limits" {
  expect columns_for(job_of([".........."], [panel((4, 0), (6, 0))]), 0) == [3, 5, 7]
}

test "a heavier panel has a shorter reach, and the rigging counts" {
  var job = job_of([".........."], [panel((4, 0), (6, 0))])
  job.crane.rigging = 1
  expect columns_for(job, 0) == [5]
}

test "the crane may stand where a later panel goes, but not an earlier one" {
  job = job_of(
    [".........."],
    [panel((4, 0), (6, 0)), panel((4, 0), (5, 0)), panel((4, 0), (6, 0))],
  )
  expect columns_for(job, 0) == [3, 5, 7]
  expect columns_for(job, 2) == [3, 7]
}

test "the crane doesn't set a panel down on itself, or stand on its delivery point" {
  var job = job_of([".........."], [each(panel((3, 0), (6, 0)), panel((6, 0), (3, 0)))])
  expect columns_for(job, 0) == [4, 5]
  job.crane.length = 2002
  expect columns_for(job, 0) == []
}

test "a panel waits both ways round, for its own lift alone" {
  var job = job_of([".........."], [panel((4, 0), (6, 0)), panel((4, 0), (6, 0))])
  job.panels[0].placed.depth = 1001
  expect columns_for(job, 0) == [7]
  expect columns_for(job, 1) == [3, 5, 7]
}

test "the carrier may touch the ground where a panel waits, at its end or its side" {
  job = job_of([".........."], [panel((4, 0), (6, 0))])
  driving = Driving { length: 1000, width: 1000, turning_room: 2000 }
  expect columns_for(driven(job, driving), 0) == [3, 5, 7]
  expect columns_for(driven(job, Driving { ..driving, length: 1001 }), 0) == [7]

  beside = job_of([".........."], [panel((4, 1), (6, 0))])
  expect columns_for(driven(beside, driving), 0) == [3, 4, 5]
  expect columns_for(driven(beside, Driving { ..driving, width: 1001 }), 0) == [3, 5]
}

test "a load may be exactly at the margin, with the rigging, and nothing is rounded in its favour" {
  (capacity, heaviest) = each((2000, 1700), (2010, 1708))
  var job = job_of([".........."], [panel((4, 0), (6, 0), weight: heaviest - 100)])
  job.crane.chart.rows[0].capacity = capacity
  job.crane.max_used = 85
  job.crane.rigging = 100
  expect columns_for(job, 0) == [5]
  job.crane.rigging = 101
  expect columns_for(job, 0) == []
}
