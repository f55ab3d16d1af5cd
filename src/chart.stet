// The crane's table of load against reach.
import ./geometry { Length, Point }

// A million tonnes, which keeps sums and percentages inside an Int.
pub const max_kilograms = 1_000_000_000

pub type Kilograms = Int where 0 <= it <= max_kilograms

pub data Row { reach: Length, capacity: Kilograms }

// The first row gives the crane's near limit, and the last row its far limit.
pub data Chart { rows: List<Row> }
  where rows.size > 0 and every i in 0..rows.size {
    every j in 0..i { rows[j].reach < rows[i].reach }
  }

// The reaches that the hook passes through in one lift. They're squared, so that they're exact.
pub data Span { near_squared: Int, far_squared: Int } where near_squared <= far_squared

pub fn Span.of_lift(crane: Point, from: Point, to: Point) -> Span {
  pick_up = crane.squared_distance(from)
  set_down = crane.squared_distance(to)
  Span { near_squared: min(pick_up, set_down), far_squared: max(pick_up, set_down) }
}

pub fn Row.reach_squared(self) -> Int { @reach * @reach }

pub fn Chart.reaches(self, span: Span) -> Bool {
  @rows[0].reach_squared() <= span.near_squared
    and span.far_squared <= @rows[@rows.size - 1].reach_squared()
}

// A row limits the load at its own reach, and up to but not at each neighbour's.
pub spec fn Chart.row_limits(self, i: Int, span: Span) -> Bool {
  0 <= i < @rows.size
    and (i == 0 or @rows[i - 1].reach_squared() < span.far_squared)
    and (i == @rows.size - 1 or span.near_squared < @rows[i + 1].reach_squared())
}

// Returns the most that the crane may carry all through the span, or none if it can't reach.
pub fn Chart.capacity(self, span: Span) -> Kilograms? {
  claim (result is not none) == @reaches(span)
  claim if result is some(capacity) {
    every i in 0..@rows.size {
      if @row_limits(i, span) { capacity <= @rows[i].capacity }
    }
  }

  claim if result is some(capacity) {
    any i in 0..@rows.size { @row_limits(i, span) and capacity == @rows[i].capacity }
  }

  if not @reaches(span) { return none }

  var at = @rows.partition_point(row => row.reach_squared() <= span.near_squared) - 1
  var least = @rows[at].capacity
  while @rows[at].reach_squared() < span.far_squared {
    at += 1
    least = min(least, @rows[at].capacity)
  }

  least
}

// Wherever the hook is during a lift, the table vouches for the capacity: there's a row at that
// very reach that allows it, or else the rows on both sides do.
pub proof fn never_overloaded(chart: Chart, span: Span, hook_squared: Int) {
  require span.near_squared <= hook_squared <= span.far_squared

  claim if chart.capacity(span) is some(capacity) {
    every i in 0..chart.rows.size {
      if chart.rows[i].reach_squared() == hook_squared { capacity <= chart.rows[i].capacity }
    }
  }

  claim if chart.capacity(span) is some(capacity) {
    every i in 1..chart.rows.size {
      if chart.rows[i - 1].reach_squared() < hook_squared < chart.rows[i].reach_squared() {
        capacity <= chart.rows[i - 1].capacity and capacity <= chart.rows[i].capacity
      }
    }
  }
}
