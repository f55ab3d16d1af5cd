// Works out why a lift is impossible, so that the builder knows what to change.
import ./job { Job, Stand }

pub type Obstacle =
  | no_ground  // The footprint fits nowhere.
  | out_of_reach  // No stand has both ends between the near and far limits.
  | too_heavy(best_capacity: Int)  // This is the most that any stand in reach can carry.
  | panels_in_the_way  // Each stand that could carry it is on a panel or the delivery point.

// Returns none if some stand can do the lift.
pub fn find(job: Job, stands: [Stand], lift: Size) -> Obstacle? {
  require lift < job.panels.size

  claim (result is none) == stands.any(stand => stand.can_lift(job, lift))

  if stands.any(stand => stand.can_lift(job, lift)) { return none }
  if stands.is_empty() { return :no_ground }

  panel = job.panels[lift]
  capacities =
    stands.filter_map(stand => job.crane.chart.capacity(panel.span_from(stand.footprint.centre)))
  best = capacities.max() else return :out_of_reach
  if best < job.crane.load(panel) { :too_heavy(best) } else { :panels_in_the_way }
}
