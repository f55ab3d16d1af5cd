import ./samples { job_of, panel }

test "a map shows the ground, the lift and the ways that the crane can lie" {
  var job = job_of(["#.....T", ".......", ".......", ".......", "......."], [panel((0, 2), (4, 2))])
  job.crane.length = 3000
  expect draw(job, planner.plan(job)[0]) == """
      0         5
    0 # . - . . . T
    1 . . + . . . .
    2 D | @ | P . .
    3 . . + . . . .
    4 . . - . . . .

    """
}
