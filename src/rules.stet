// The rules for a lift and for driving, spot by spot, as a builder would check them on the ground.
// They only read the job's fields. They must never call the program's functions, or a slip in one
// of those would change the rule that it's judged by.
part proofs/rules, proofs/driving

import ./chart { Row }
import ./geometry { Point, Rect }
import ./job { Driving, Job, Panel, Place }
import ./site { Site }

// In quarter millimetres. Every edge is on a half millimetre, so any overlap has a spot inside it.
spec data Spot { x: Int, y: Int }
spec data Area { west: Int, east: Int, north: Int, south: Int }

spec fn Area.has_inside(self, spot: Spot) -> Bool {
  @west < spot.x < @east and @north < spot.y < @south
}

// Its edges count too.
spec fn Area.has(self, spot: Spot) -> Bool {
  @west <= spot.x <= @east and @north <= spot.y <= @south
}

spec fn area_around(middle: Spot, width: Int, depth: Int) -> Area {
  Area {
    west: middle.x - 2 * width,
    east: middle.x + 2 * width,
    north: middle.y - 2 * depth,
    south: middle.y + 2 * depth,
  }
}

spec fn spot_at(point: Point) -> Spot { Spot { x: 4 * point.x, y: 4 * point.y } }

spec fn area_of(rect: Rect) -> Area { area_around(spot_at(rect.centre), rect.width, rect.depth) }

spec fn plan_area(site: Site) -> Area {
  side = 4 * site.cell_size
  Area { west: 0, east: site.columns * side, north: 0, south: site.rows.size * side }
}

spec fn middle_of(site: Site, column: Int, row: Int) -> Spot {
  Spot { x: (4 * column + 2) * site.cell_size, y: (4 * row + 2) * site.cell_size }
}

spec fn cell_area(site: Site, column: Int, row: Int) -> Area {
  area_around(middle_of(site, column, row), site.cell_size, site.cell_size)
}

spec fn crane_area(job: Job, place: Place) -> Area {
  middle = middle_of(job.site, place.cell.column, place.cell.row)
  match place.heading {
    :east_west => area_around(middle, job.crane.length, job.crane.width)
    :north_south => area_around(middle, job.crane.width, job.crane.length)
  }
}

spec fn squared_distance(a: Spot, b: Spot) -> Int {
  (a.x - b.x) * (a.x - b.x) + (a.y - b.y) * (a.y - b.y)
}

spec fn lies_within(inner: Area, outer: Area) -> Bool {
  every spot: Spot {
    if inner.has(spot) { outer.has(spot) }
  }
}

spec fn share_ground(a: Area, b: Area) -> Bool {
  any spot: Spot { a.has_inside(spot) and b.has_inside(spot) }
}

spec fn are_apart_by(a: Area, b: Area, millimetres: Int) -> Bool {
  every in_a: Spot {
    every in_b: Spot {
      if a.has(in_a) and b.has(in_b) {
        squared_distance(in_a, in_b) >= 16 * millimetres * millimetres
      }
    }
  }
}

spec fn cell_permits(site: Site, column: Int, row: Int, crane: Area) -> Bool {
  cell = cell_area(site, column, row)
  0 <= row < site.rows.size and 0 <= column < site.columns and match site.rows[row][column] {
    :firm => true
    :road | :out_of_bounds => not share_ground(crane, cell)
    :trench => not share_ground(crane, cell) and are_apart_by(crane, cell, site.trench_clearance)
  }
}

// Only the panel's middle counts, and it may be on the plan's edge.
pub spec fn lands_on_the_plan(job: Job, lift: Int) -> Bool {
  0 <= lift < job.panels.size and plan_area(job.site).has(spot_at(job.panels[lift].placed.centre))
}

// Once it's placed, the panel is on some road cell. Touching one doesn't count.
pub spec fn lands_on_a_road(job: Job, lift: Int) -> Bool {
  0 <= lift < job.panels.size and any row in 0..job.site.rows.size {
    any column in 0..job.site.columns {
      job.site.rows[row][column] == :road
        and share_ground(area_of(job.panels[lift].placed), cell_area(job.site, column, row))
    }
  }
}

// If the crane needs a way, the roads are as open after the last lift as they were before the
// first.
pub spec fn leaves_the_roads_open(job: Job) -> Bool {
  job.crane.driving is none or every lift in 0..job.panels.size { not lands_on_a_road(job, lift) }
}

// The crane is wholly on the plan, and only firm ground is under it. A trench may be right beside
// it.
pub spec fn fits_on_firm_ground(job: Job, place: Place) -> Bool {
  opaque
  lies_within(crane_area(job, place), plan_area(job.site)) and every row in 0..job.site.rows.size {
    every column in 0..job.site.columns {
      job.site.rows[row][column] == :firm
        or not share_ground(crane_area(job, place), cell_area(job.site, column, row))
    }
  }
}

// The crane is wholly on the plan, only firm ground is under it, and no trench is too near.
pub spec fn can_stand(job: Job, place: Place) -> Bool {
  opaque
  lies_within(crane_area(job, place), plan_area(job.site)) and every row in 0..job.site.rows.size {
    every column in 0..job.site.columns {
      cell_permits(job.site, column, row, crane_area(job, place))
    }
  }
}

// A panel waits about its delivery point, and may lie either way round.
spec fn is_off_waiting_ground(area: Area, panel: Panel) -> Bool {
  middle = spot_at(panel.delivery)
  not share_ground(area, area_around(middle, panel.placed.width, panel.placed.depth))
    and not share_ground(area, area_around(middle, panel.placed.depth, panel.placed.width))
}

// It can stand here. Its footprint and any carrier are off the ground where this panel waits, and
// its footprint is off this panel and every earlier one once they're placed.
pub spec fn is_free(job: Job, place: Place, lift: Int) -> Bool {
  opaque
  0 <= lift < job.panels.size
    and can_stand(job, place)
    and is_off_waiting_ground(crane_area(job, place), job.panels[lift])
    and (if job.crane.driving is some(driving) {
      is_off_waiting_ground(driving_area(job.site, driving, place), job.panels[lift])
    })
    and every placed in 0..lift + 1 {
      not share_ground(crane_area(job, place), area_of(job.panels[placed].placed))
    }
}

// What the crane covers at a place, with its outriggers in.
spec fn driving_area(site: Site, driving: Driving, place: Place) -> Area {
  middle = middle_of(site, place.cell.column, place.cell.row)
  match place.heading {
    :east_west => area_around(middle, driving.length, driving.width)
    :north_south => area_around(middle, driving.width, driving.length)
  }
}

spec fn turning_area(site: Site, driving: Driving, place: Place) -> Area {
  middle = middle_of(site, place.cell.column, place.cell.row)
  area_around(middle, driving.turning_room, driving.turning_room)
}

// The two areas, and all that's between them.
spec fn spanning(a: Area, b: Area) -> Area {
  Area {
    west: min(a.west, b.west),
    east: max(a.east, b.east),
    north: min(a.north, b.north),
    south: max(a.south, b.south),
  }
}

// The area is on the plan, only firm ground and road are under it, and no trench is too near.
spec fn is_drivable(site: Site, area: Area) -> Bool {
  opaque
  lies_within(area, plan_area(site)) and every row in 0..site.rows.size {
    every column in 0..site.columns {
      site.rows[row][column] == :road or cell_permits(site, column, row, area)
    }
  }
}

// Here and below, `placed` is the number of panels that are in place.
spec fn is_clear(job: Job, area: Area, placed: Int) -> Bool {
  is_drivable(job.site, area) and every lift in 0..min(placed, job.panels.size) {
    not share_ground(area, area_of(job.panels[lift].placed))
  }
}

pub spec fn can_start(job: Job, place: Place, placed: Int) -> Bool {
  opaque
  job.crane.driving is some(driving)
    and place.cell.row < job.site.rows.size
    and place.cell.column < job.site.columns
    and job.site.rows[place.cell.row][place.cell.column] == :road
    and is_clear(job, driving_area(job.site, driving, place), placed)
}

pub spec fn is_a_turn(from: Place, to: Place) -> Bool {
  from.cell == to.cell and from.heading != to.heading
}

// One cell forwards or backwards along the heading.
pub spec fn is_a_step(from: Place, to: Place) -> Bool {
  (east, south) = (to.cell.column - from.cell.column, to.cell.row - from.cell.row)
  from.heading == to.heading and match from.heading {
    :east_west => east.abs() == 1 and south == 0
    :north_south => east == 0 and south.abs() == 1
  }
}

pub spec fn can_move(job: Job, from: Place, to: Place, placed: Int) -> Bool {
  opaque
  job.crane.driving is some(driving)
    and if is_a_turn(from, to) {
      is_clear(job, turning_area(job.site, driving, from), placed)
    } else {
      swept = spanning(driving_area(job.site, driving, from), driving_area(job.site, driving, to))
      is_a_step(from, to) and is_clear(job, swept, placed)
    }
}

// The crane can start at the first of these places, and drive through the rest to `end`.
pub spec fn is_way_to(job: Job, places: [Place], end: Place, placed: Int) -> Bool {
  places.size > 0
    and can_start(job, places[0], placed)
    and (every i in 1..places.size { can_move(job, places[i - 1], places[i], placed) })
    and places[places.size - 1] == end
}

// Unlike one of the program's lists, it may be of any length.
pub spec data Route { places: List<Place> }

pub spec fn has_way_to(job: Job, end: Place, placed: Int) -> Bool {
  opaque
  any route: Route { is_way_to(job, route.places, end, placed) }
}

// No way ends here once this lift's panel and all earlier ones are placed.
pub spec fn is_cut_off(job: Job, place: Place, lift: Int) -> Bool {
  opaque
  job.crane.driving is not none and not has_way_to(job, place, lift + 1)
}

// The crane needs a way, and none can start even with no panel placed.
pub spec fn lacks_a_road(job: Job) -> Bool {
  job.crane.driving is not none and every place: Place { not can_start(job, place, 0) }
}

// In square millimetres. The division is exact, since a cell's middle is a whole millimetre.
spec fn squared_reach(job: Job, place: Place, end: Point) -> Int {
  squared_distance(middle_of(job.site, place.cell.column, place.cell.row), spot_at(end)) / 16
}

spec fn is_within_limits(rows: [Row], hook: Int) -> Bool {
  rows.size > 0
    and rows[0].reach * rows[0].reach
      <= hook
      <= rows[rows.size - 1].reach * rows[rows.size - 1].reach
}

// The load is at most `percent` of the row's capacity. Nothing is rounded.
spec fn row_allows(row: Row, load: Int, percent: Int) -> Bool {
  100 * load <= percent * row.capacity
}

// `hook` is a squared reach. It's within the table, and a row at it, or else the rows on both
// sides, allow the load within `percent` of their capacity.
pub spec fn table_allows(rows: [Row], hook: Int, load: Int, percent: Int) -> Bool {
  is_within_limits(rows, hook)
    and (every row in rows {
      if row.reach * row.reach == hook { row_allows(row, load, percent) }
    })
    and every i in 1..rows.size {
      if rows[i - 1].reach * rows[i - 1].reach < hook < rows[i].reach * rows[i].reach {
        row_allows(rows[i - 1], load, percent) and row_allows(rows[i], load, percent)
      }
    }
}

spec fn table_allows_between(rows: [Row], from: Int, to: Int, load: Int, percent: Int) -> Bool {
  every hook in min(from, to)..max(from, to) + 1 { table_allows(rows, hook, load, percent) }
}

// It can stand here, and both ends of the lift are between the near and far limits.
pub spec fn is_in_reach(job: Job, place: Place, lift: Int) -> Bool {
  opaque
  0 <= lift < job.panels.size
    and can_stand(job, place)
    and is_within_limits(job.crane.chart.rows, squared_reach(job, place, job.panels[lift].delivery))
    and is_within_limits(
      job.crane.chart.rows,
      squared_reach(job, place, job.panels[lift].placed.centre),
    )
}

// Once the crane was here, it could do the lift if its load, with the rigging, were `load`.
pub spec fn could_carry(job: Job, place: Place, lift: Int, load: Int) -> Bool {
  opaque
  0 <= lift < job.panels.size
    and is_free(job, place, lift)
    and table_allows_between(
      job.crane.chart.rows,
      squared_reach(job, place, job.panels[lift].delivery),
      squared_reach(job, place, job.panels[lift].placed.centre),
      load,
      job.crane.max_used else 100,
    )
}

// This place could do the lift if its load, with the rigging, were `load`.
pub spec fn could_lift(job: Job, place: Place, lift: Int, load: Int) -> Bool {
  could_carry(job, place, lift, load) and not is_cut_off(job, place, lift)
}

// The whole rule for one lift.
pub spec fn can_lift(job: Job, place: Place, lift: Int) -> Bool {
  opaque
  0 <= lift < job.panels.size
    and could_lift(job, place, lift, job.panels[lift].weight + job.crane.rigging)
}
