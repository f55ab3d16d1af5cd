// What each reason for having no plan means, by the rules. It's true, and no earlier one applies.
part of obstacles

pub spec fn has_ground_and_road(job: Job) -> Bool {
  (any place: Place { rules.can_stand(job, place) }) and not rules.lacks_a_road(job)
}

spec fn explains_job(job: Job, obstacle: JobObstacle) -> Bool {
  match obstacle {
    :no_ground => every place: Place {
      not rules.can_stand(job, place) and not rules.fits_on_firm_ground(job, place)
    }
    :too_near_trenches => (any place: Place { rules.fits_on_firm_ground(job, place) })
      and every place: Place { not rules.can_stand(job, place) }
    :no_road => (any place: Place { rules.can_stand(job, place) }) and rules.lacks_a_road(job)
  }
}

spec fn explains_lift(job: Job, lift: Size, obstacle: LiftObstacle) -> Bool {
  lift < job.panels.size and has_ground_and_road(job) and match obstacle {
    :out_of_reach => every place: Place { not rules.is_in_reach(job, place, lift) }
    :panels_in_the_way => (any place: Place { rules.is_in_reach(job, place, lift) })
      and every place: Place {
        if rules.is_in_reach(job, place, lift) { not rules.is_free(job, place, lift) }
      }
    :cut_off => (any place: Place { is_free_and_in_reach(job, place, lift) })
      and every place: Place {
        if is_free_and_in_reach(job, place, lift) { rules.is_cut_off(job, place, lift) }
      }
    :too_heavy(shortfall) => shortfall.is_true(job, lift)
  }
}

spec fn is_free_and_in_reach(job: Job, place: Place, lift: Size) -> Bool {
  rules.is_free(job, place, lift) and rules.is_in_reach(job, place, lift)
}

spec fn is_best_capacity(job: Job, lift: Size, capacity: Int) -> Bool {
  (any place: Place { rules.could_lift(job, place, lift, capacity) })
    and every place: Place { not rules.could_lift(job, place, lift, capacity + 1) }
}

spec fn Shortfall.is_true(self, job: Job, lift: Size) -> Bool {
  require lift < job.panels.size

  load = job.panels[lift].weight + job.crane.rigging
  @best_capacity < load
    and is_best_capacity(job, lift, @best_capacity)
    and @cut_off_place_could == any place: Place {
      rules.is_cut_off(job, place, lift) and rules.could_carry(job, place, lift, load)
    }
}

// A builder redesigns a panel on the figure that's given. The lift then becomes possible if its
// load is within that figure, and only then.
pub proof fn the_best_capacity_can_be_relied_on(
  job: Job,
  stands: [Stand],
  access: Access,
  lift: Size,
  redesigned: Job,
) {
  require lift < job.panels.size and standing.lists_every_stand(job, stands) and access.is_for(job)
  require has_ground_and_road(job) and differs_only_in_weights(job, redesigned)

  claim if of_lift(job, stands, access, lift) is some(:too_heavy(shortfall)) {
    (any place: Place { rules.can_lift(redesigned, place, lift) })
      == (redesigned.panels[lift].weight + job.crane.rigging <= shortfall.best_capacity)
  }

  load = redesigned.panels[lift].weight + job.crane.rigging
  prove every place: Place {
    rules.can_lift(redesigned, place, lift) == rules.could_lift(job, place, lift, load)
  } by {
    rules.ways_ignore_weights(job, redesigned, place, lift + 1)
    rules.ways_ignore_weights(redesigned, job, place, lift + 1)
    prove rules.is_cut_off(job, place, lift) == rules.is_cut_off(redesigned, place, lift)
  }
}

spec fn differs_only_in_weights(a: Job, b: Job) -> Bool {
  a.site == b.site
    and a.crane == b.crane
    and a.panels.size == b.panels.size
    and every i in 0..a.panels.size {
      a.panels[i].delivery == b.panels[i].delivery and a.panels[i].placed == b.panels[i].placed
    }
}
