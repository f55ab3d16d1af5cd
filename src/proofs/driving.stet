// Proves that the rectangles which the program tests allow just what the rules for driving do.
part of rules

import ../tracks

proof fn drivable_is_exact(site: Site, with_firm_roads: Site, rect: Rect) {
  require with_firm_roads.is_with_firm_roads(site) and rect.width > 0 and rect.depth > 0

  claim is_drivable(site, area_of(rect)) == with_firm_roads.bears(rect)

  corners_decide(area_of(rect), plan_area(site))
  prove every row in 0..site.rows.size {
    every column in 0..site.columns {
      with_firm_roads.cell_allows(Cell { column, row }, rect)
        == (site.rows[row][column] == :road or cell_permits(site, column, row, area_of(rect)))
    }
  } by {
    cell_allows_is_exact(with_firm_roads, Cell { column, row }, rect)
  }
}

pub spec fn misses_panels(job: Job, rect: Rect, placed: Int) -> Bool {
  every lift in 0..min(placed, job.panels.size) { not rect.overlaps(job.panels[lift].placed) }
}

proof fn clear_is_exact(job: Job, rect: Rect, placed: Int) {
  require rect.width > 0 and rect.depth > 0

  claim is_clear(job, area_of(rect), placed)
    == (is_drivable(job.site, area_of(rect)) and misses_panels(job, rect, placed))

  prove every panel in job.panels {
    rect.overlaps(panel.placed) == share_ground(area_of(rect), area_of(panel.placed))
  } by {
    overlaps_is_exact(rect, panel.placed)
  }
}

// The ground would let the crane be here, with its outriggers in.
pub spec fn has_room(site: Site, driving: Driving, place: Place) -> Bool {
  opaque
  is_drivable(site, driving_area(site, driving, place))
}

pub proof fn has_room_is_exact(site: Site, with_firm_roads: Site, driving: Driving, place: Place) {
  require with_firm_roads.is_with_firm_roads(site) and site.has(place.cell)

  claim has_room(site, driving, place) == with_firm_roads.bears(driving.carrier_at(site, place))

  drivable_is_exact(site, with_firm_roads, driving.carrier_at(site, place))
}

pub proof fn start_is_exact(job: Job, driving: Driving, place: Place, placed: Int) {
  require job.crane.driving == driving and job.site.has(place.cell)

  claim can_start(job, place, placed)
    == (job.site.rows[place.cell.row][place.cell.column] == :road
      and has_room(job.site, driving, place)
      and misses_panels(job, driving.carrier_at(job.site, place), placed))

  clear_is_exact(job, driving.carrier_at(job.site, place), placed)
}

pub proof fn turn_is_exact(
  job: Job,
  with_firm_roads: Site,
  driving: Driving,
  from: Place,
  to: Place,
  placed: Int,
) {
  require job.crane.driving == driving and with_firm_roads.is_with_firm_roads(job.site)
  require job.site.has(from.cell) and is_a_turn(from, to)

  claim can_move(job, from, to, placed)
    == (with_firm_roads.bears(tracks.turning_square(job.site, driving, from.cell))
      and misses_panels(job, tracks.turning_square(job.site, driving, from.cell), placed))

  square = tracks.turning_square(job.site, driving, from.cell)
  drivable_is_exact(job.site, with_firm_roads, square)
}

proof fn edges_decide(a: Area, b: Area) {
  require a.west + 1 < a.east
    and a.north + 1 < a.south
    and b.west + 1 < b.east
    and b.north + 1 < b.south

  claim share_ground(a, b)
    == (a.west + 1 < b.east
      and b.west + 1 < a.east
      and a.north + 1 < b.south
      and b.north + 1 < a.south)

  spot = Spot { x: max(a.west, b.west) + 1, y: max(a.north, b.north) + 1 }
  prove if a.west + 1 < b.east
      and b.west + 1 < a.east
      and a.north + 1 < b.south
      and b.north + 1 < a.south {
    a.has_inside(spot) and b.has_inside(spot)
  }
}

// `to` is the next place to the east or south.
pub spec fn is_ahead(from: Place, to: Place) -> Bool {
  is_a_step(from, to) and from.cell.column <= to.cell.column and from.cell.row <= to.cell.row
}

// A cell is as near to one end of a step as it is to any part of it.
proof fn nearer_end_decides(
  site: Site,
  driving: Driving,
  from: Place,
  to: Place,
  column: Int,
  row: Int,
) {
  require is_ahead(from, to)

  spec a = driving_area(site, driving, from)
  spec b = driving_area(site, driving, to)
  claim cell_permits(site, column, row, spanning(a, b))
    == (cell_permits(site, column, row, a) and cell_permits(site, column, row, b))

  cell = cell_area(site, column, row)
  swept = spanning(a, b)
  edges_decide(a, cell)
  edges_decide(b, cell)
  edges_decide(swept, cell)
  gaps_decide(a, cell, site.trench_clearance)
  gaps_decide(b, cell, site.trench_clearance)
  gaps_decide(swept, cell, site.trench_clearance)
  (near, far) = if (from.heading == :east_west and column <= from.cell.column)
      or (from.heading == :north_south and row <= from.cell.row) {
    (a, b)
  } else {
    (b, a)
  }

  // The sweep only meets the cell if its nearer end does.
  prove share_ground(swept, cell) == share_ground(near, cell)

  // The farther end is part of the sweep, so it's clear if the sweep is.
  prove if are_apart_by(swept, cell, site.trench_clearance) {
    are_apart_by(far, cell, site.trench_clearance)
  }
}

proof fn ends_decide(site: Site, driving: Driving, from: Place, to: Place) {
  require is_ahead(from, to)

  spec a = driving_area(site, driving, from)
  spec b = driving_area(site, driving, to)
  claim is_drivable(site, spanning(a, b)) == (is_drivable(site, a) and is_drivable(site, b))

  corners_decide(a, plan_area(site))
  corners_decide(b, plan_area(site))
  corners_decide(spanning(a, b), plan_area(site))
  prove every row in 0..site.rows.size {
    every column in 0..site.columns {
      cell_permits(site, column, row, spanning(a, b))
        == (cell_permits(site, column, row, a) and cell_permits(site, column, row, b))
    }
  } by {
    nearer_end_decides(site, driving, from, to, column, row)
  }
}

// The crane's length and a cell fit across the plan, so the step's rectangle can be made.
pub proof fn step_is_on_the_plan(site: Site, driving: Driving, from: Place, to: Place) {
  require is_ahead(from, to) and has_room(site, driving, from) and has_room(site, driving, to)

  claim driving.length + site.cell_size <= geometry.max_length

  corners_decide(driving_area(site, driving, from), plan_area(site))
  corners_decide(driving_area(site, driving, to), plan_area(site))
}

pub proof fn step_needs_room(job: Job, driving: Driving, from: Place, to: Place, placed: Int) {
  require job.crane.driving == driving and is_ahead(from, to)

  claim if can_move(job, from, to, placed) {
    has_room(job.site, driving, from) and has_room(job.site, driving, to)
  }

  ends_decide(job.site, driving, from, to)
}

pub proof fn step_is_exact(job: Job, driving: Driving, from: Place, to: Place, placed: Int) {
  require job.crane.driving == driving and is_ahead(from, to) and job.site.has(to.cell)
  require has_room(job.site, driving, from) and has_room(job.site, driving, to)
  require driving.length + job.site.cell_size <= geometry.max_length

  claim can_move(job, from, to, placed)
    == misses_panels(job, tracks.sweep(job.site, driving, from), placed)

  ends_decide(job.site, driving, from, to)
  clear_is_exact(job, tracks.sweep(job.site, driving, from), placed)
}

pub proof fn moves_are_reversible(job: Job, from: Place, to: Place, placed: Int) {
  claim can_move(job, from, to, placed) == can_move(job, to, from, placed)
}

pub proof fn moves_stay_on_the_plan(job: Job, from: Place, to: Place, placed: Int) {
  claim if can_move(job, from, to, placed) {
    job.site.has(to.cell) and (is_a_turn(from, to) or is_a_step(from, to))
  }
}

pub proof fn way_starts(job: Job, place: Place, placed: Int) {
  claim if can_start(job, place, placed) { has_way_to(job, place, placed) }

  route = Route { places: [place] }
  prove if can_start(job, place, placed) { is_way_to(job, route.places, place, placed) }
}

proof fn way_is_one(job: Job, route: Route, end: Place, placed: Int) {
  claim if is_way_to(job, route.places, end, placed) { has_way_to(job, end, placed) }
}

pub proof fn way_goes_on(job: Job, from: Place, to: Place, placed: Int) {
  require has_way_to(job, from, placed) and can_move(job, from, to, placed)

  claim has_way_to(job, to, placed)

  prove every route: Route {
    if is_way_to(job, route.places, from, placed) { has_way_to(job, to, placed) }
  } by {
    way_is_one(job, Route { places: route.places + [to] }, to, placed)
  }
}

pub proof fn way_was_clear_before(job: Job, places: [Place], end: Place, placed: Int) {
  require is_way_to(job, places, end, placed)

  claim every fewer in 0..placed + 1 { is_way_to(job, places, end, fewer) }
}

pub proof fn way_is_on_the_plan(job: Job, places: [Place], end: Place, placed: Int) {
  require is_way_to(job, places, end, placed)

  claim every i in 0..places.size { job.site.has(places[i].cell) } by {
    if i > 0 {
      moves_stay_on_the_plan(job, places[i - 1], places[i], placed)
    }
  }
}

pub proof fn ways_ignore_weights(a: Job, b: Job, end: Place, placed: Int) {
  require a.site == b.site and a.crane == b.crane and a.panels.size == b.panels.size
  require every i in 0..a.panels.size { a.panels[i].placed == b.panels[i].placed }

  claim if has_way_to(a, end, placed) { has_way_to(b, end, placed) }

  prove every from: Place {
    every to: Place {
      can_move(a, from, to, placed) == can_move(b, from, to, placed)
    }
  }
}

// Some part of what the crane covers between these two places.
pub spec fn is_swept(job: Job, from: Place, to: Place, piece: Rect) -> Bool {
  job.crane.driving is some(driving)
    and holds(swept_area(job.site, driving, from, to), area_of(piece))
}

spec fn swept_area(site: Site, driving: Driving, from: Place, to: Place) -> Area {
  if is_a_turn(from, to) {
    turning_area(site, driving, from)
  } else {
    spanning(driving_area(site, driving, from), driving_area(site, driving, to))
  }
}

spec fn holds(outer: Area, inner: Area) -> Bool {
  outer.west <= inner.west
    and inner.east <= outer.east
    and outer.north <= inner.north
    and inner.south <= outer.south
}

proof fn part_is_clear(job: Job, whole: Area, piece: Area, placed: Int) {
  require is_clear(job, whole, placed) and holds(whole, piece)

  claim is_clear(job, piece, placed)
}

pub proof fn swept_part_is_clear(
  job: Job,
  from: Place,
  to: Place,
  placed: Int,
  piece: Rect,
  cell: Cell,
) {
  require can_move(job, from, to, placed) and is_swept(job, from, to, piece)
  require piece.width > 0 and piece.depth > 0

  claim misses_panels(job, piece, placed)
  claim 0 < piece.centre.x < job.site.width() and 0 < piece.centre.y < job.site.depth()
  claim if job.site.has(cell) and job.site.rows[cell.row][cell.column] != :road {
    job.site.cell_allows(cell, piece)
  }

  if job.crane.driving is some(driving) {
    part_is_clear(job, swept_area(job.site, driving, from, to), area_of(piece), placed)
  }

  corners_decide(area_of(piece), plan_area(job.site))
  if job.site.has(cell) { cell_allows_is_exact(job.site, cell, piece) }
}
