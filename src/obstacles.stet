// Works out why a lift is impossible, so that the builder knows what to change.
import ./lifting
import ./rules
import ./access { Access }
import ./job { Job, Place }
import ./site { Site }
import ./standing { Stand }

pub type Obstacle =
  | no_ground          // The footprint fits nowhere on the firm ground.
  | too_near_trenches  // It fits, but only within a trench's clearance.
  | no_road            // No way can start, even with no panel placed.
  | out_of_reach       // No stand has both ends between the near and far limits.
  | panels_in_the_way  // Each stand in reach is on a placed panel, or on this one at either end.
  | cut_off            // No way leads to any free stand that's in reach.
  | too_heavy(Shortfall)

// `best_capacity` is the most that any free stand can carry within the margin, of those that aren't
// cut off.
pub data Shortfall { best_capacity: Int, cut_off_place_could: Bool }

// Each reason is true, and no earlier one applies.
spec fn explains(job: Job, lift: Size, obstacle: Obstacle) -> Bool {
  lift < job.panels.size and match obstacle {
    :no_ground => every place: Place {
      not rules.can_stand(job, place) and not rules.fits_on_firm_ground(job, place)
    }
    :too_near_trenches => (any place: Place { rules.fits_on_firm_ground(job, place) })
      and every place: Place { not rules.can_stand(job, place) }
    :no_road => (any place: Place { rules.can_stand(job, place) }) and rules.lacks_a_road(job)
    :out_of_reach => (any place: Place { rules.can_stand(job, place) })
      and not rules.lacks_a_road(job)
      and every place: Place { not rules.is_in_reach(job, place, lift) }
    :panels_in_the_way => (any place: Place { rules.is_in_reach(job, place, lift) })
      and not rules.lacks_a_road(job)
      and every place: Place {
        if rules.is_in_reach(job, place, lift) { not rules.is_free(job, place, lift) }
      }
    :cut_off => (any place: Place { is_free_and_in_reach(job, place, lift) })
      and not rules.lacks_a_road(job)
      and every place: Place {
        if is_free_and_in_reach(job, place, lift) { rules.is_cut_off(job, place, lift) }
      }
    :too_heavy(shortfall) => shortfall.is_true(job, lift) and not rules.lacks_a_road(job)
  }
}

spec fn is_free_and_in_reach(job: Job, place: Place, lift: Size) -> Bool {
  rules.is_free(job, place, lift) and rules.is_in_reach(job, place, lift)
}

spec fn Shortfall.is_true(self, job: Job, lift: Size) -> Bool {
  require lift < job.panels.size

  load = job.panels[lift].weight + job.crane.rigging
  @best_capacity < load
    and (any place: Place { rules.could_lift(job, place, lift, @best_capacity) })
    and (every place: Place { not rules.could_lift(job, place, lift, @best_capacity + 1) })
    and @cut_off_place_could == any place: Place {
      rules.is_cut_off(job, place, lift) and rules.could_carry(job, place, lift, load)
    }
}

// Returns none if some stand can do the lift.
pub fn find(job: Job, stands: [Stand], access: Access, lift: Size) -> Obstacle? {
  require lift < job.panels.size
  proved require standing.lists_every_stand(job, stands) and access.is_for(job)

  claim (result is none) == any place: Place { rules.can_lift(job, place, lift) }
  claim if result is some(obstacle) { explains(job, lift, obstacle) }

  if stands.any(stand => lifting.can_lift(job, access, stand, lift)) { return none }
  if stands.is_empty() {
    return if fits_somewhere(job) { :too_near_trenches } else { :no_ground }
  }

  if access.lacks_a_road() { return :no_road }

  if not stands.any(stand => lifting.reaches(job, stand, lift)) { return :out_of_reach }

  panel = job.panels[lift]
  capacities = stands.filter_map(stand => {
    if not lifting.reaches(job, stand, lift) { return none }
    if not lifting.is_free(job, stand, lift) or access.cuts_off(stand.place, lift) { return none }
    job.crane.chart.capacity(panel.span_from(stand.footprint.centre))
  })

  // Without `driving` nothing is cut off, which saves another pass over the stands.
  drives = job.crane.driving is not none
  best_in_table = capacities.max() else {
    is_any_free = drives
      and stands.any(
        stand => lifting.reaches(job, stand, lift) and lifting.is_free(job, stand, lift)
      )

    prove if is_any_free {
      any stand in stands { is_free_and_in_reach(job, stand.place, lift) }
    }

    return if is_any_free { :cut_off } else { :panels_in_the_way }
  }

  best = lifting.allowed_load(job.crane, best_in_table)
  prove any stand in stands { rules.could_lift(job, stand.place, lift, best) }

  // The best place in the table is still the best with the margin.
  prove every capacity in capacities { lifting.allowed_load(job.crane, capacity) <= best }

  // No stand suits the lift, so any that could do it is cut off.
  cut_off_place_could =
    drives and stands.any(stand => lifting.can_lift_once_there(job, stand, lift))
  prove every stand in stands {
    lifting.can_lift_once_there(job, stand, lift)
      == (rules.is_cut_off(job, stand.place, lift)
        and rules.could_carry(job, stand.place, lift, job.crane.load(panel)))
  } by {
    rules.could_carry_its_own_load(job, stand.place, lift)
  }

  :too_heavy(Shortfall { best_capacity: best, cut_off_place_could })
}

// Returns true if the ground would allow some place with a trench clearance of 0.
fn fits_somewhere(job: Job) -> Bool {
  claim result == any place: Place { rules.fits_on_firm_ground(job, place) }

  relaxed = Job { site: Site { ..job.site, trench_clearance: 0 }, crane: job.crane, panels: [] }
  prove every place: Place {
    rules.fits_on_firm_ground(job, place) == rules.can_stand(relaxed, place)
  } by {
    // With no clearance, a trench is like any other forbidden ground.
    rules.fitting_is_standing_with_no_clearance(job, relaxed, place)
  }

  not standing.find_stands(relaxed).is_empty()
}

// A builder redesigns a panel on the figure that's given. The lift then becomes possible if its
// load is within that figure, and only then.
pub proof fn the_best_capacity_can_be_relied_on(
  job: Job,
  stands: [Stand],
  access: Access,
  lift: Size,
  redesigned: Job,
) {
  require lift < job.panels.size and standing.lists_every_stand(job, stands) and access.is_for(job)
  require differs_only_in_weights(job, redesigned)

  claim if find(job, stands, access, lift) is some(:too_heavy(shortfall)) {
    (any place: Place { rules.can_lift(redesigned, place, lift) })
      == (redesigned.panels[lift].weight + job.crane.rigging <= shortfall.best_capacity)
  }

  load = redesigned.panels[lift].weight + job.crane.rigging
  prove every place: Place {
    rules.can_lift(redesigned, place, lift) == rules.could_lift(job, place, lift, load)
  } by {
    rules.ways_ignore_weights(job, redesigned, place, lift + 1)
    rules.ways_ignore_weights(redesigned, job, place, lift + 1)
    prove rules.is_cut_off(job, place, lift) == rules.is_cut_off(redesigned, place, lift)
  }
}

spec fn differs_only_in_weights(a: Job, b: Job) -> Bool {
  a.site == b.site
    and a.crane == b.crane
    and a.panels.size == b.panels.size
    and every i in 0..a.panels.size {
      a.panels[i].delivery == b.panels[i].delivery and a.panels[i].placed == b.panels[i].placed
    }
}
