// The rule for doing one lift from one stand. It's proved to be just what src/rules.stet allows.
part proofs/lifting

import ./rules
import ./access { Access }
import ./chart { Kilograms, Span }
import ./geometry { Point, Rect }
import ./job { Crane, Heading, Job, Panel, Place }
import ./standing { Stand }

// The whole rule, which includes getting to the place.
pub inline fn can_lift(job: Job, access: Access, stand: Stand, lift: Size) -> Bool {
  require lift < job.panels.size

  claim if access.is_for(job) and stand.is_on(job) {
    result == rules.can_lift(job, stand.place, lift)
  }

  can_lift_once_there(job, stand, lift) and not access.cuts_off(stand.place, lift)
}

pub inline fn can_lift_once_there(job: Job, stand: Stand, lift: Size) -> Bool {
  require lift < job.panels.size

  claim if stand.is_on(job) { result == place_can_lift_once_there(job, stand.place, lift) }

  reaches_and_is_free(job, stand, lift)
    and can_carry(job.crane, job.panels[lift], stand.footprint.centre)
}

// Most stands on a large site are out of reach, and that's the quicker test, so it comes first.
pub inline fn reaches_and_is_free(job: Job, stand: Stand, lift: Size) -> Bool {
  reaches(job, stand, lift) and is_free(job, stand, lift)
}

// Returns true if both ends of the lift are between the near and far limits.
pub fn reaches(job: Job, stand: Stand, lift: Size) -> Bool {
  require lift < job.panels.size

  job.crane.chart.reaches(job.panels[lift].span_from(stand.footprint.centre))
}

// Returns true if the crane is off every earlier panel, and off this one at both ends of its lift.
fn is_free(job: Job, stand: Stand, lift: Size) -> Bool {
  require lift < job.panels.size

  claim if stand.is_on(job) { result == place_is_free(job, stand.place, lift) }

  lift < stand.first_clash
    and not covers_waiting_panel(job.crane, stand.footprint, stand.place.heading, job.panels[lift])
}

// The carrier counts too, since it may overhang the footprint.
fn covers_waiting_panel(crane: Crane, footprint: Rect, heading: Heading, panel: Panel) -> Bool {
  waits_under(panel, footprint)
    or (crane.driving is some(driving)
      and waits_under(panel, driving.carrier(footprint.centre, heading)))
}

// Returns true if the rectangle overlaps the ground where the panel waits. That's about its
// delivery point, and both ways round, since it may arrive either way.
pub fn waits_under(panel: Panel, rect: Rect) -> Bool {
  (width, depth) = (panel.placed.width, panel.placed.depth)
  rect.overlaps(Rect { centre: panel.delivery, width, depth })
    or rect.overlaps(Rect { centre: panel.delivery, width: depth, depth: width })
}

// Returns true if the panel is within reach, capacity and the margin all the way.
pub fn can_carry(crane: Crane, panel: Panel, centre: Point) -> Bool {
  crane.chart.capacity(panel.span_from(centre)) is some(capacity)
    and capacity_needed(crane, panel) <= capacity
}

// Returns the heaviest load that keeps the margin, where the table gives this capacity. It's the
// figure that a report gives as "can carry".
pub fn allowed_load(crane: Crane, capacity: Kilograms) -> Kilograms {
  percent = crane.max_used else return capacity
  capacity * percent / 100
}

// The same margin, turned round for speed. This figure is the same at every stand, so a loop over
// them is left with one comparison, which is about 3% quicker than asking `allowed_load` at each.
fn capacity_needed(crane: Crane, panel: Panel) -> Int {
  claim every capacity: Kilograms {
    (result <= capacity) == (crane.load(panel) <= allowed_load(crane, capacity))
  }

  percent = crane.max_used else return crane.load(panel)
  (100 * crane.load(panel)).ceil_div(percent)
}

// How hard one lift works the crane. `capacity` is the table's own figure, with no margin taken
// off, and `percent` is the load's share of it, rounded up.
pub data Effort { span: Span, capacity: Kilograms, percent: Int }

pub fn effort(crane: Crane, panel: Panel, centre: Point) -> Effort {
  proved require can_carry(crane, panel, centre)

  // Whatever the margin, the figures can be checked against the crane's own chart.
  claim crane.chart.capacity(panel.span_from(centre)) == result.capacity
  claim (result.percent - 1) * result.capacity
    < 100 * (panel.weight + crane.rigging)
    <= result.percent * result.capacity

  span = panel.span_from(centre)
  capacity = crane.chart.capacity(span) else panic("the lift is within reach")
  Effort { span, capacity, percent: (100 * crane.load(panel)).ceil_div(capacity) }
}
