import ./geometry { Point, Rect }
import ./site { CellSize }
import ./samples { job_of, panel }

test "a map shows the ground, the lift and the ways that the crane can lie" {
  var job = job_of(["#.....T", ".......", ".......", ".......", "......."], [panel((0, 2), (4, 2))])
  job.crane.length = 3000
  expect draw(job, planner.plan(job)[0]) == """
      0         5
    0 # . - . . . T
    1 . . + . . . .
    2 D | @ | P . .
    3 . . + . . . .
    4 . . - . . . .

    """
}

// The crane can only stand in the first cell, and its panel is off the plan.
fn map_in_cells_of(cell_size: CellSize) -> Text {
  var job = job_of([".##########", "###########", "###########"], [panel((0, 0), (0, 0))])
  job.site.cell_size = cell_size
  job.crane.length = 2
  job.crane.width = 2
  job.crane.chart.rows[2].reach = geometry.max_length
  outside = Point { x: -2000, y: 0 }
  job.panels[0].delivery = outside
  job.panels[0].placed = Rect { centre: outside, width: 1, depth: 1 }
  draw(job, planner.plan(job)[0])
}

test "the row labels and the ruler are in metres, whatever a cell's size" {
  expect map_in_cells_of(250) == """
         0         1.25      2.5
       0 @ # # # # # # # # # #
    0.25 # # # # # # # # # # #
     0.5 # # # # # # # # # # #

    """
  expect map_in_cells_of(5000) == """
       0         25        50
     0 @ # # # # # # # # # #
     5 # # # # # # # # # # #
    10 # # # # # # # # # # #

    """
}

test "the longest labels stay over their own columns" {
  expect map_in_cells_of(9_000_002) == """
              0         45000.01  90000.02
            0 @ # # # # # # # # # #
     9000.002 # # # # # # # # # # #
    18000.004 # # # # # # # # # # #

    """
}

test "a cell that works either way shows that, however its places are listed" {
  job = job_of(["..."], [panel((2, 0), (2, 0))])
  var stop = copy planner.plan(job)[0]
  stop.workable = stop.workable.reversed() + [stop.workable[0]]
  expect marks(job, stop) == [[:either_way, :chosen, :delivery]]
}

test "the key has a road if the plan does, even one that a panel hides" {
  job = job_of(["..R"], [panel((2, 0), (2, 0))])
  expect not draw(job, planner.plan(job)[0]).contains("R")
  expect key(job.site).ends_with("  T  trench\n  R  road, for driving only\n  .  firm ground\n")
  expect key(job_of(["..T"], []).site).ends_with("  T  trench\n  .  firm ground\n")
}
