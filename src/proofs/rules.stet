// Proves that the program's own tests allow just what the rules do: no more, and no less.
part of rules

import ../lifting
import ../standing
import ../chart { Chart, Span }
import ../geometry { Length }
import ../job { Percent }
import ../site { Cell }

proof fn overlaps_is_exact(a: Rect, b: Rect) {
  require a.width > 0 and a.depth > 0 and b.width > 0 and b.depth > 0

  claim a.overlaps(b) == share_ground(area_of(a), area_of(b))

  // If they overlap, they share the spot that's just inside the overlap's north-west corner.
  spot = Spot {
    x: max(area_of(a).west, area_of(b).west) + 1,
    y: max(area_of(a).north, area_of(b).north) + 1,
  }

  prove if a.overlaps(b) { area_of(a).has_inside(spot) and area_of(b).has_inside(spot) }
}

spec fn gap_x(a: Area, b: Area) -> Int { max(max(a.west - b.east, b.west - a.east), 0) }
spec fn gap_y(a: Area, b: Area) -> Int { max(max(a.north - b.south, b.north - a.south), 0) }

// The spot in `a` that's nearest to `b`.
spec fn nearest_spot(a: Area, b: Area) -> Spot {
  Spot { x: min(max(a.west, b.west), a.east), y: min(max(a.north, b.north), a.south) }
}

proof fn square_grows(gap: Int, offset: Int) {
  require 0 <= gap <= offset or 0 <= gap <= -offset

  claim gap * gap <= offset * offset
}

proof fn gaps_decide(a: Area, b: Area, clearance: Int) {
  require a.west <= a.east and a.north <= a.south and b.west <= b.east and b.north <= b.south

  claim are_apart_by(a, b, clearance)
    == (gap_x(a, b) * gap_x(a, b) + gap_y(a, b) * gap_y(a, b) >= 16 * clearance * clearance)

  shortest = gap_x(a, b) * gap_x(a, b) + gap_y(a, b) * gap_y(a, b)

  // One pair of spots is just that far apart.
  prove (nearest_spot(a, b).x - nearest_spot(b, a).x).abs() == gap_x(a, b)
  prove (nearest_spot(a, b).y - nearest_spot(b, a).y).abs() == gap_y(a, b)
  prove squared_distance(nearest_spot(a, b), nearest_spot(b, a)) == shortest  // By Pythagoras.

  // No pair is nearer.
  prove every in_a: Spot {
    every in_b: Spot {
      if a.has(in_a) and b.has(in_b) { squared_distance(in_a, in_b) >= shortest }
    }
  } by {
    if a.has(in_a) and b.has(in_b) {
      square_grows(gap_x(a, b), in_a.x - in_b.x)
      square_grows(gap_y(a, b), in_a.y - in_b.y)
    }
  }
}

proof fn keeps_clear_is_exact(a: Rect, b: Rect, clearance: Length) {
  require a.width > 0 and a.depth > 0 and b.width > 0 and b.depth > 0

  claim a.keeps_clear_of(b, clearance)
    == (not share_ground(area_of(a), area_of(b))
      and are_apart_by(area_of(a), area_of(b), clearance))

  overlaps_is_exact(a, b)
  gaps_decide(area_of(a), area_of(b), clearance)
}

proof fn corners_decide(inner: Area, outer: Area) {
  require inner.west <= inner.east and inner.north <= inner.south

  claim lies_within(inner, outer)
    == (outer.west <= inner.west
      and inner.east <= outer.east
      and outer.north <= inner.north
      and inner.south <= outer.south)

  prove inner.has(Spot { x: inner.west, y: inner.north })
  prove inner.has(Spot { x: inner.east, y: inner.south })
}

proof fn cell_allows_is_exact(site: Site, cell: Cell, footprint: Rect) {
  require site.has(cell) and footprint.width > 0 and footprint.depth > 0

  claim site.cell_allows(cell, footprint)
    == cell_permits(site, cell.column, cell.row, area_of(footprint))

  overlaps_is_exact(footprint, site.square(cell))
  keeps_clear_is_exact(footprint, site.square(cell), site.trench_clearance)
}

pub proof fn can_stand_is_exact(job: Job, place: Place) {
  about can_stand
  claim can_stand(job, place) == standing.can_stand(job, place)

  corners_decide(crane_area(job, place), plan_area(job.site))
  if job.site.has(place.cell) {
    prove every row in 0..job.site.rows.size {
      every column in 0..job.site.columns {
        job.site.cell_allows(Cell { column, row }, job.footprint(place))
          == cell_permits(job.site, column, row, crane_area(job, place))
      }
    } by {
      cell_allows_is_exact(job.site, Cell { column, row }, job.footprint(place))
    }
  }
}

pub proof fn lands_on_a_road_is_exact(job: Job, lift: Int) {
  require 0 <= lift < job.panels.size

  claim lands_on_a_road(job, lift) == job.site.has_road_under(job.panels[lift].placed)

  placed = job.panels[lift].placed
  prove every row in 0..job.site.rows.size {
    every column in 0..job.site.columns {
      placed.overlaps(job.site.square(Cell { column, row }))
        == share_ground(area_of(placed), cell_area(job.site, column, row))
    }
  } by {
    overlaps_is_exact(placed, job.site.square(Cell { column, row }))
  }
}

pub proof fn fitting_is_standing_with_no_clearance(job: Job, relaxed: Job, place: Place) {
  require relaxed.crane == job.crane and relaxed.site == Site { ..job.site, trench_clearance: 0 }

  claim fits_on_firm_ground(job, place) == can_stand(relaxed, place)
}

proof fn waits_under_is_exact(panel: Panel, rect: Rect) {
  require rect.width > 0 and rect.depth > 0

  claim lifting.waits_under(panel, rect) == not is_off_waiting_ground(area_of(rect), panel)

  (width, depth) = (panel.placed.width, panel.placed.depth)
  overlaps_is_exact(rect, Rect { centre: panel.delivery, width, depth })

  // The same goes for the other way round.
  overlaps_is_exact(rect, Rect { centre: panel.delivery, width: depth, depth: width })
}

pub proof fn is_free_is_exact(job: Job, place: Place, lift: Int) {
  about is_free
  claim is_free(job, place, lift) == lifting.place_is_free(job, place, lift)

  if job.site.has(place.cell) {
    prove every panel in job.panels {
      job.footprint(place).overlaps(panel.placed)
        == share_ground(crane_area(job, place), area_of(panel.placed))
    } by {
      overlaps_is_exact(job.footprint(place), panel.placed)
    }

    if 0 <= lift < job.panels.size {
      waits_under_is_exact(job.panels[lift], job.footprint(place))
      if job.crane.driving is some(driving) {
        waits_under_is_exact(job.panels[lift], driving.carrier_at(job.site, place))
      }
    }
  }
}

proof fn squared_distance_is_exact(job: Job, place: Place, end: Point) {
  require job.site.has(place.cell)

  claim job.site.centre(place.cell).squared_distance(end) == squared_reach(job, place, end)
}

// A row that limits the lift does so where the hook comes nearest to that row's reach.
proof fn limiting_row_is_met(load_table: Chart, span: Span, i: Int, load: Int, percent: Percent) {
  require load_table.reaches(span) and load_table.row_limits(i, span)
  require table_allows_between(load_table.rows, span.near_squared, span.far_squared, load, percent)

  claim row_allows(load_table.rows[i], load, percent)

  hook = min(max(load_table.rows[i].reach_squared(), span.near_squared), span.far_squared)
  prove table_allows(load_table.rows, hook, load, percent)
}

proof fn capacity_is_exact(load_table: Chart, span: Span, load: Int, percent: Percent) {
  claim (load_table.capacity(span) is some(capacity) and 100 * load <= percent * capacity)
    == table_allows_between(load_table.rows, span.near_squared, span.far_squared, load, percent)

  if table_allows_between(load_table.rows, span.near_squared, span.far_squared, load, percent) {
    prove every i in 0..load_table.rows.size {
      if load_table.row_limits(i, span) { row_allows(load_table.rows[i], load, percent) }
    } by {
      limiting_row_is_met(load_table, span, i, load, percent)
    }
  }

  if load_table.capacity(span) is some(capacity) and 100 * load <= percent * capacity {
    prove every hook in span.near_squared..span.far_squared + 1 {
      table_allows(load_table.rows, hook, load, percent)
    } by {
      chart.never_overloaded(load_table, span, hook)
    }
  }
}

pub proof fn is_in_reach_is_exact(job: Job, place: Place, lift: Int) {
  about is_in_reach
  claim is_in_reach(job, place, lift)
    == (0 <= lift < job.panels.size
      and standing.can_stand(job, place)
      and job.crane.chart.reaches(job.panels[lift].span_from(job.footprint(place).centre)))

  if 0 <= lift < job.panels.size and job.site.has(place.cell) {
    squared_distance_is_exact(job, place, job.panels[lift].delivery)

    // The same goes for the other end.
    squared_distance_is_exact(job, place, job.panels[lift].placed.centre)
  }
}

pub proof fn could_carry_is_exact(job: Job, place: Place, lift: Int, load: Int) {
  about could_carry
  claim could_carry(job, place, lift, load)
    == (lifting.place_is_free(job, place, lift)
      and job.crane.chart.capacity(job.panels[lift].span_from(job.footprint(place).centre))
        is some(capacity)
      and load <= lifting.allowed_load(job.crane, capacity))

  if lifting.place_is_free(job, place, lift) {
    squared_distance_is_exact(job, place, job.panels[lift].delivery)

    // The same goes for the other end.
    squared_distance_is_exact(job, place, job.panels[lift].placed.centre)
    capacity_is_exact(
      job.crane.chart,
      job.panels[lift].span_from(job.footprint(place).centre),
      load,
      job.crane.max_used else 100,
    )
  }
}

pub proof fn can_lift_is_exact(job: Job, place: Place, lift: Int) {
  about can_lift
  claim can_lift(job, place, lift)
    == (lifting.place_can_lift_once_there(job, place, lift) and not is_cut_off(job, place, lift))
}

pub proof fn could_carry_its_own_load(job: Job, place: Place, lift: Size) {
  require lift < job.panels.size

  claim could_carry(job, place, lift, job.crane.load(job.panels[lift]))
    == lifting.place_can_lift_once_there(job, place, lift)
}
