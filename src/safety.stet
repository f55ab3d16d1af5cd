// What must never happen on site. These are stated point by point, and apart from the rules that
// the planner applies, so that a slip in one of those rules can't hide here too.
import ./chart
import ./lifting
import ./rules
import ./geometry { Length, Point, Rect }
import ./job { Driving, Job, Panel, Place }
import ./planner { Stop }
import ./site { Cell, Ground, Site }

spec fn is_inside(point: Point, centre: Point, width: Int, depth: Int) -> Bool {
  -width < 2 * (point.x - centre.x) < width and -depth < 2 * (point.y - centre.y) < depth
}

spec fn is_under_crane(job: Job, place: Place, point: Point) -> Bool {
  job.site.has(place.cell) and match place.heading {
    :east_west => is_inside(point, job.site.centre(place.cell), job.crane.length, job.crane.width)
    :north_south => is_inside(point, job.site.centre(place.cell), job.crane.width, job.crane.length)
  }
}

spec fn lies_on(site: Site, point: Point, ground: Ground) -> Bool {
  site.cell_at(point) is some(cell) and site.rows[cell.row][cell.column] == ground
}

spec fn distance_squared(a: Point, b: Point) -> Int {
  (a.x - b.x) * (a.x - b.x) + (a.y - b.y) * (a.y - b.y)
}

pub proof fn only_firm_ground_is_under_the_crane(job: Job, place: Place, lift: Size, point: Point) {
  require rules.can_lift(job, place, lift) and is_under_crane(job, place, point)

  claim lies_on(job.site, point, :firm)
}

pub proof fn no_trench_is_near_the_crane(
  job: Job,
  place: Place,
  lift: Size,
  point: Point,
  dug: Point,
) {
  require rules.can_lift(job, place, lift) and is_under_crane(job, place, point)
  require lies_on(job.site, dug, :trench)

  claim distance_squared(point, dug) >= job.site.trench_clearance * job.site.trench_clearance

  if job.site.cell_at(dug) is some(cell) {
    clear_at_every_point(
      job.footprint(place),
      job.site.square(cell),
      job.site.trench_clearance,
      point,
      dug,
    )
  }
}

spec fn is_in_or_on(point: Point, rect: Rect) -> Bool {
  is_inside(point, rect.centre, rect.width + 1, rect.depth + 1)
}

proof fn clear_at_every_point(a: Rect, b: Rect, clearance: Length, in_a: Point, in_b: Point) {
  require a.keeps_clear_of(b, clearance) and is_in_or_on(in_a, a) and is_in_or_on(in_b, b)

  claim distance_squared(in_a, in_b) >= clearance * clearance

  // Along each axis, the points are at least as far apart as the rectangles are.
  square_grows(max(2 * (a.centre.x - b.centre.x).abs() - a.width - b.width, 0), in_a.x - in_b.x)

  // The same goes for north and south.
  square_grows(max(2 * (a.centre.y - b.centre.y).abs() - a.depth - b.depth, 0), in_a.y - in_b.y)
}

proof fn square_grows(double_gap: Int, offset: Int) {
  require 0 <= double_gap <= 2 * offset or 0 <= double_gap <= -2 * offset

  claim double_gap * double_gap <= 4 * offset * offset
}

// The panel may cover this point before it's picked up, as it may arrive either way round.
spec fn may_wait_on(panel: Panel, point: Point) -> Bool {
  is_inside(point, panel.delivery, panel.placed.width, panel.placed.depth)
    or is_inside(point, panel.delivery, panel.placed.depth, panel.placed.width)
}

pub proof fn no_panel_is_under_the_crane(job: Job, place: Place, lift: Size, point: Point) {
  require rules.can_lift(job, place, lift) and is_under_crane(job, place, point)

  claim not may_wait_on(job.panels[lift], point)
  claim every panel in job.panels[..lift + 1] {
    not is_inside(point, panel.placed.centre, panel.placed.width, panel.placed.depth)
  }
}

// The carrier may stick out beyond the footprint, at its ends or its sides.
pub proof fn no_panel_waits_under_the_carrier(job: Job, place: Place, lift: Size, point: Point) {
  require rules.can_lift(job, place, lift) and job.site.has(place.cell)
  require is_driven_over(job, place, place, job.site.centre(place.cell), point)

  claim not may_wait_on(job.panels[lift], point)
}

// `hook` is the squared reach at either end of the lift, or anywhere between them.
pub proof fn the_crane_is_never_overloaded(job: Job, place: Place, lift: Size, hook: Int) {
  require rules.can_lift(job, place, lift)
  require is_between(
    hook,
    distance_squared(job.site.centre(place.cell), job.panels[lift].delivery),
    distance_squared(job.site.centre(place.cell), job.panels[lift].placed.centre),
  )

  spec load = job.panels[lift].weight + job.crane.rigging
  claim rules.table_allows(job.crane.chart.rows, hook, load, 100)
  claim if job.crane.max_used is some(max_used) {
    rules.table_allows(job.crane.chart.rows, hook, load, max_used)
  }

  chart.never_overloaded(
    job.crane.chart,
    job.panels[lift].span_from(job.site.centre(place.cell)),
    hook,
  )
}

// `Effort.percent` is the figure that the report prints as "Used".
pub proof fn no_used_is_above_max_used(job: Job, stop: Stop, lift: Size) {
  require stop.is_safe(job) and stop.first <= lift < stop.end

  claim lifting.effort(job.crane, job.panels[lift], job.site.centre(stop.place.cell)).percent
    <= (job.crane.max_used else 100)
}

spec fn is_between(value: Int, a: Int, b: Int) -> Bool { a <= value <= b or b <= value <= a }

// The point is under the crane when its middle is at `middle`, on its way between the two places.
// In a turn, it may be at any angle.
spec fn is_driven_over(job: Job, from: Place, to: Place, middle: Point, point: Point) -> Bool {
  job.crane.driving is some(driving)
    and job.site.has(from.cell)
    and job.site.has(to.cell)
    and is_between(middle.x, job.site.centre(from.cell).x, job.site.centre(to.cell).x)
    and is_between(middle.y, job.site.centre(from.cell).y, job.site.centre(to.cell).y)
    and if rules.is_a_turn(from, to) {
      is_nearer_than_a_corner(point, middle, driving)
    } else {
      match to.heading {
        :east_west => is_inside(point, middle, driving.length, driving.width)
        :north_south => is_inside(point, middle, driving.width, driving.length)
      }
    }
}

// As the crane turns about its middle, its corners swing out this far, whichever way it's facing.
spec fn is_nearer_than_a_corner(point: Point, middle: Point, driving: Driving) -> Bool {
  4 * distance_squared(point, middle)
    < driving.length * driving.length + driving.width * driving.width
}

// This holds at every millimetre of a way, so the crane can't slip through a thin wall.
pub proof fn the_crane_drives_over_nothing(
  job: Job,
  from: Place,
  to: Place,
  placed: Size,
  middle: Point,
  point: Point,
) {
  require placed <= job.panels.size and rules.can_move(job, from, to, placed)
  require is_driven_over(job, from, to, middle, point)

  claim lies_on(job.site, point, :firm) or lies_on(job.site, point, :road)
  claim every panel in job.panels[..placed] {
    not is_inside(point, panel.placed.centre, panel.placed.width, panel.placed.depth)
  }

  cell = job.site.cell_at(point) else Cell { column: 0, row: 0 }
  speck_is_swept(job, from, to, middle, point)
  rules.swept_part_is_clear(job, from, to, placed, speck_at(point), cell)
}

spec fn speck_at(point: Point) -> Rect { Rect { centre: point, width: 1, depth: 1 } }

proof fn speck_is_swept(job: Job, from: Place, to: Place, middle: Point, point: Point) {
  require is_driven_over(job, from, to, middle, point)
  require rules.is_a_turn(from, to) or rules.is_a_step(from, to)

  claim rules.is_swept(job, from, to, speck_at(point))

  if job.crane.driving is some(driving) and rules.is_a_turn(from, to) {
    circle_fits_in_square(point.x - middle.x, point.y - middle.y, driving.turning_room)
  }
}

proof fn circle_fits_in_square(east: Int, south: Int, side: Length) {
  require 4 * (east * east + south * south) < side * side

  claim -side < 2 * east < side and -side < 2 * south < side
}

pub proof fn the_crane_drives_near_no_trench(
  job: Job,
  from: Place,
  to: Place,
  placed: Size,
  middle: Point,
  point: Point,
  dug: Point,
) {
  require rules.can_move(job, from, to, placed) and is_driven_over(job, from, to, middle, point)
  require lies_on(job.site, dug, :trench)

  claim distance_squared(point, dug) >= job.site.trench_clearance * job.site.trench_clearance

  if job.site.cell_at(dug) is some(cell) {
    speck_is_swept(job, from, to, middle, point)
    rules.swept_part_is_clear(job, from, to, placed, speck_at(point), cell)
    clear_at_every_point(
      speck_at(point),
      job.site.square(cell),
      job.site.trench_clearance,
      point,
      dug,
    )
  }
}

// Once a position's last panel is down, the crane can retrace its way from there to a road.
pub proof fn the_crane_can_leave(job: Job, stop: Stop) {
  require job.crane.driving is not none and stop.is_safe(job) and planner.has_its_way(job, stop)

  claim stop.way is some(way)
    and way.places.last() == stop.place
    and (every i in 1..way.places.size {
      rules.can_move(job, way.places[i], way.places[i - 1], stop.end)
    })
    and job.site.rows[way.places[0].cell.row][way.places[0].cell.column] == :road

  if stop.way is some(way) { prove rules.is_way_to(job, way.places, stop.place, stop.end) }
}
