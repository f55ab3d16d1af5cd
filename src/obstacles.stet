// Works out why there's no plan, so that the builder knows what to change.
part proofs/obstacles

import ./lifting
import ./rules
import ./access { Access }
import ./job { Job, Place }
import ./site { Site }
import ./standing { Stand }

// One of these makes every lift impossible.
pub type JobObstacle =
  | no_ground          // The footprint fits nowhere on the firm ground.
  | too_near_trenches  // It fits, but only within a trench's clearance.
  | no_road            // No way can start, even with no panel placed.

pub type LiftObstacle =
  | out_of_reach       // No stand has both ends between the near and far limits.
  | panels_in_the_way  // Each stand in reach is on a placed panel, or on this one at either end.
  | cut_off            // No way leads to any free stand that's in reach.
  | too_heavy(Shortfall)

// `best_capacity` is the most that any free stand can carry within the margin, of those that aren't
// cut off.
pub data Shortfall { best_capacity: Int, cut_off_place_could: Bool }

// Returns none if the crane has somewhere to stand, and a road if it needs one.
pub fn of_job(job: Job, stands: [Stand], access: Access) -> JobObstacle? {
  proved require standing.lists_every_stand(job, stands) and access.is_for(job)

  claim (result is none) == has_ground_and_road(job)
  claim if result is some(obstacle) { explains_job(job, obstacle) }
  claim if result is not none {
    every lift in 0..job.panels.size {
      every place: Place { not rules.can_lift(job, place, lift) }
    }
  }

  if stands.is_empty() {
    return if fits_somewhere(job) { :too_near_trenches } else { :no_ground }
  }

  if access.lacks_a_road() { :no_road } else { none }
}

// Returns true if the ground would allow some place with a trench clearance of 0.
fn fits_somewhere(job: Job) -> Bool {
  claim result == any place: Place { rules.fits_on_firm_ground(job, place) }

  relaxed = Job { site: Site { ..job.site, trench_clearance: 0 }, crane: job.crane, panels: [] }
  prove every place: Place {
    rules.fits_on_firm_ground(job, place) == rules.can_stand(relaxed, place)
  } by {
    // With no clearance, a trench is like any other forbidden ground.
    rules.fitting_is_standing_with_no_clearance(job, relaxed, place)
  }

  not standing.find_stands(relaxed).is_empty()
}

// Returns none if some stand can do the lift. It's for a job where `of_job` finds nothing.
pub fn of_lift(job: Job, stands: [Stand], access: Access, lift: Size) -> LiftObstacle? {
  require lift < job.panels.size
  proved require standing.lists_every_stand(job, stands) and access.is_for(job)
  proved require has_ground_and_road(job)

  claim (result is none) == any place: Place { rules.can_lift(job, place, lift) }
  claim if result is some(obstacle) { explains_lift(job, lift, obstacle) }

  if stands.any(stand => lifting.can_lift(job, access, stand, lift)) { return none }
  if not stands.any(stand => lifting.reaches(job, stand, lift)) { return :out_of_reach }

  best = best_capacity(job, stands, access, lift) else {
    return if is_any_free_but_cut_off(job, stands, access, lift) {
      :cut_off
    } else {
      :panels_in_the_way
    }
  }

  cut_off_place_could = could_any_cut_off_stand(job, stands, access, lift)
  :too_heavy(Shortfall { best_capacity: best, cut_off_place_could })
}

// Returns the most that any stand can carry in this lift, within the margin. It's none if no stand
// is in reach, free and not cut off.
fn best_capacity(job: Job, stands: [Stand], access: Access, lift: Size) -> Int? {
  proved require lift < job.panels.size
  proved require standing.lists_every_stand(job, stands) and access.is_for(job)

  claim if result is some(best) { is_best_capacity(job, lift, best) }
  claim if result is none {
    every place: Place {
      if is_free_and_in_reach(job, place, lift) { rules.is_cut_off(job, place, lift) }
    }
  }

  panel = job.panels[lift]
  capacities = stands.filter_map(stand => {
    if not lifting.reaches_and_is_free(job, stand, lift) or access.cuts_off(stand.place, lift) {
      return none
    }

    job.crane.chart.capacity(panel.span_from(stand.footprint.centre))
  })

  best = lifting.allowed_load(job.crane, try capacities.max())
  prove any stand in stands { rules.could_lift(job, stand.place, lift, best) }

  // The best place in the table is still the best with the margin.
  prove every capacity in capacities { lifting.allowed_load(job.crane, capacity) <= best }

  best
}

fn is_any_free_but_cut_off(job: Job, stands: [Stand], access: Access, lift: Size) -> Bool {
  proved require lift < job.panels.size
  proved require standing.lists_every_stand(job, stands) and access.is_for(job)

  claim result == any place: Place {
    is_free_and_in_reach(job, place, lift) and rules.is_cut_off(job, place, lift)
  }

  access.any_cut_off(stands, lift, stand => lifting.reaches_and_is_free(job, stand, lift))
}

fn could_any_cut_off_stand(job: Job, stands: [Stand], access: Access, lift: Size) -> Bool {
  proved require lift < job.panels.size
  proved require standing.lists_every_stand(job, stands) and access.is_for(job)

  claim result == any place: Place {
    rules.is_cut_off(job, place, lift)
      and rules.could_carry(job, place, lift, job.crane.load(job.panels[lift]))
  }

  prove every stand in stands {
    lifting.can_lift_once_there(job, stand, lift)
      == rules.could_carry(job, stand.place, lift, job.crane.load(job.panels[lift]))
  } by {
    // The rules ask about any load, and the program only about the panel's own.
    rules.could_carry_its_own_load(job, stand.place, lift)
  }

  access.any_cut_off(stands, lift, stand => lifting.can_lift_once_there(job, stand, lift))
}
