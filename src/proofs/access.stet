// Proves that the flood finds a way to a place just if the rules allow one.
part of access

spec fn at(job: Job, best: [Size], place: Place) -> Int {
  if job.site.has(place.cell) and best.size == numbering.place_count(job.site) {
    best[numbering.of_place(job.site, place)]
  } else {
    0
  }
}

spec fn is_exact(job: Job, best: [Size]) -> Bool {
  best.size == numbering.place_count(job.site) and every place: Place {
    every placed in 0..job.panels.size + 1 {
      if job.site.has(place.cell) {
        (placed < at(job, best, place)) == rules.has_way_to(job, place, placed)
      }
    }
  }
}

spec fn has_ways(job: Job, place: Place, closes_at: Int) -> Bool {
  closes_at <= job.panels.size + 1
    and every placed in 0..closes_at { rules.has_way_to(job, place, placed) }
}

spec fn Lead.is_a_way(self, job: Job) -> Bool {
  job.site.has(@place.cell) and has_ways(job, @place, @closes_at)
}

spec fn is_sound(job: Job, best: [Size], leads: [Lead]) -> Bool {
  best.size == numbering.place_count(job.site)
    and (every closes_at in best { closes_at <= job.panels.size + 1 })
    and (every place: Place { has_ways(job, place, at(job, best, place)) })
    and every lead in leads { lead.is_a_way(job) }
}

spec fn has_grown(job: Job, before: [Size], after: [Size]) -> Bool {
  every place: Place { at(job, before, place) <= at(job, after, place) }
}

spec fn has_its_start(job: Job, best: [Size], place: Place) -> Bool {
  every placed in 0..job.panels.size + 1 {
    if rules.can_start(job, place, placed) { placed < at(job, best, place) }
  }
}

// No move from this place leads to a better way.
spec fn is_settled(job: Job, best: [Size], from: Place) -> Bool {
  every to: Place {
    every placed in 0..at(job, best, from) {
      if rules.can_move(job, from, to, placed) { placed < at(job, best, to) }
    }
  }
}

spec fn is_in_hand(job: Job, best: [Size], leads: [Lead], place: Place) -> Bool {
  is_settled(job, best, place) or any lead in leads {
    lead.place == place and lead.closes_at == at(job, best, place)
  }
}

// How much the ways could still improve.
spec fn slack(job: Job, best: [Size]) -> Int {
  claim result >= 0

  best.sum(closes_at => max(job.panels.size + 1 - closes_at, 0))
}

proof fn start_is_a_way(job: Job, place: Place, closes_at: Int) {
  require tracks.start_closes(job, place, closes_at)

  claim has_ways(job, place, closes_at)

  prove every placed in 0..closes_at { rules.has_way_to(job, place, placed) } by {
    rules.way_starts(job, place, placed)
  }
}

proof fn move_is_a_way(job: Job, lead: Lead, move: Move) {
  require lead.is_a_way(job) and tracks.move_closes(job, lead.place, move.to, move.closes_at)

  claim has_ways(job, move.to, min(lead.closes_at, move.closes_at))

  prove every placed in 0..min(lead.closes_at, move.closes_at) {
    rules.has_way_to(job, move.to, placed)
  } by {
    rules.way_goes_on(job, lead.place, move.to, placed)
  }
}

proof fn tried_is_settled(job: Job, best: [Size], lead: Lead, moves: [Move]) {
  require lead.closes_at <= job.panels.size + 1 and tracks.are_the_moves(job, lead.place, moves)
  require every move in moves {
    at(job, best, move.to) >= min(lead.closes_at, move.closes_at)
  }

  claim if at(job, best, lead.place) == lead.closes_at { is_settled(job, best, lead.place) }

  prove every to: Place {
    every placed in 0..lead.closes_at {
      if rules.can_move(job, lead.place, to, placed) { placed < at(job, best, to) }
    }
  } by {
    rules.moves_stay_on_the_plan(job, lead.place, to, placed)
  }
}

spec fn is_all_settled(job: Job, best: [Size]) -> Bool {
  every place: Place {
    if job.site.has(place.cell) {
      is_settled(job, best, place) and has_its_start(job, best, place)
    }
  }
}

// Each place on a way is reached, since the one before it is.
proof fn way_is_found(job: Job, best: [Size], places: [Place], end: Place, placed: Int, i: Int) {
  require is_all_settled(job, best) and 0 <= placed <= job.panels.size
  require rules.is_way_to(job, places, end, placed) and 0 <= i < places.size

  claim placed < at(job, best, places[i])

  if i > 0 { way_is_found(job, best, places, end, placed, i - 1) }
}

proof fn settled_is_exact(job: Job, best: [Size]) {
  require is_sound(job, best, []) and is_all_settled(job, best)

  claim is_exact(job, best)

  prove every place: Place {
    every placed in 0..job.panels.size + 1 {
      every route: rules.Route {
        if rules.is_way_to(job, route.places, place, placed) { placed < at(job, best, place) }
      }
    }
  } by {
    way_is_found(job, best, route.places, place, placed, route.places.size - 1)
  }
}

proof fn no_start_means_no_way(job: Job, best: [Size]) {
  require is_exact(job, best)

  claim (every closes_at in best { closes_at == 0 })
    == every place: Place { not rules.can_start(job, place, 0) }

  prove every place: Place {
    if rules.can_start(job, place, 0) { at(job, best, place) > 0 }
  } by {
    rules.way_starts(job, place, 0)
  }

  if every place: Place { not rules.can_start(job, place, 0) } {
    prove every number in 0..best.size { best[number] == 0 } by {
      place = numbering.nth_place(job.site, number)
      prove not rules.has_way_to(job, place, 0)
      prove at(job, best, place) == best[number]
    }
  }
}
