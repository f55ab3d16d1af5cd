// Works out why a lift is impossible, so that the builder knows what to change.
import ./geometry { Point }
import ./job { Job, Panel, Place, Stand }

pub type Obstacle =
  | no_ground                      // The footprint fits nowhere.
  | out_of_reach                   // No stand has both ends between the near and far limits.
  | panels_in_the_way              // Each stand in reach is on a panel or the delivery point.
  | too_heavy(best_capacity: Int)  // This is the most that any free stand can carry.

spec fn reaches(job: Job, place: Place, end: Point) -> Bool {
  rows = job.crane.chart.rows
  job.site.has(place.cell)
    and rows[0].reach_squared()
      <= job.site.centre(place.cell).squared_distance(end)
      <= rows[rows.size - 1].reach_squared()
}

// The ground allows this place, and both ends of the lift are within reach of it.
spec fn is_in_reach(job: Job, place: Place, panel: Panel) -> Bool {
  job.can_stand(place)
    and reaches(job, place, panel.delivery)
    and reaches(job, place, panel.placed.centre)
}

// This place could do the lift if its load, with the rigging, were `load`.
spec fn could_lift(job: Job, place: Place, lift: Int, load: Int) -> Bool {
  job.is_free(place, lift)
    and job.crane.chart.capacity(job.panels[lift].span_from(job.site.centre(place.cell)))
      is some(capacity)
    and load <= capacity
}

// Each reason is true, and no earlier one applies.
spec fn explains(job: Job, lift: Size, obstacle: Obstacle) -> Bool {
  lift < job.panels.size and match obstacle {
    :no_ground => every place: Place { not job.can_stand(place) }
    :out_of_reach => (any place: Place { job.can_stand(place) })
      and every place: Place { not is_in_reach(job, place, job.panels[lift]) }
    :panels_in_the_way => (any place: Place { is_in_reach(job, place, job.panels[lift]) })
      and every place: Place {
        if is_in_reach(job, place, job.panels[lift]) { not job.is_free(place, lift) }
      }
    :too_heavy(best) => best < job.crane.load(job.panels[lift])
      and (any place: Place { could_lift(job, place, lift, best) })
      and every place: Place { not could_lift(job, place, lift, best + 1) }
  }
}

// Returns none if some stand can do the lift.
pub fn find(job: Job, stands: [Stand], lift: Size) -> Obstacle? {
  require lift < job.panels.size
  proved require job.lists_every_stand(stands)

  claim (result is none) == stands.any(stand => stand.can_lift(job, lift))
  claim if result is some(obstacle) { explains(job, lift, obstacle) }

  if stands.any(stand => stand.can_lift(job, lift)) { return none }
  if stands.is_empty() { return :no_ground }

  panel = job.panels[lift]
  chart = job.crane.chart
  if not stands.any(stand => chart.reaches(panel.span_from(stand.footprint.centre))) {
    return :out_of_reach
  }

  capacities = stands.filter_map(stand => {
    if not stand.is_free(job, lift) { return none }
    chart.capacity(panel.span_from(stand.footprint.centre))
  })

  best = capacities.max() else return :panels_in_the_way
  :too_heavy(best)
}

// A builder redesigns a panel on the figure that's given. The lift then becomes possible if its
// load is within that figure, and only then.
pub proof fn the_best_capacity_can_be_relied_on(
  job: Job,
  stands: [Stand],
  lift: Size,
  redesigned: Job,
) {
  require lift < job.panels.size and job.lists_every_stand(stands)
  require differs_only_in_weights(job, redesigned)

  claim if find(job, stands, lift) is some(:too_heavy(best)) {
    (any place: Place { redesigned.can_lift(place, lift) })
      == (redesigned.panels[lift].weight + job.crane.rigging <= best)
  }
}

spec fn differs_only_in_weights(a: Job, b: Job) -> Bool {
  a.site == b.site
    and a.crane == b.crane
    and a.panels.size == b.panels.size
    and every i in 0..a.panels.size {
      a.panels[i].delivery == b.panels[i].delivery and a.panels[i].placed == b.panels[i].placed
    }
}
