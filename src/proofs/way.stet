// Proves that the search gives a way that the rules allow, whenever there is one.
part of way

spec fn Goal.allows(self, from: Place, to: Place) -> Bool {
  rules.can_move(@tracks.job, from, to, @placed)
}

// The visit is at the end, or one move from one of the first `count` visits.
spec fn Goal.links_to(self, visit: Visit, visits: [Visit], count: Int) -> Bool {
  match visit.next {
    none => visit.place == @end
    some(next) => next < count <= visits.size and @allows(visit.place, visits[next].place)
  }
}

spec fn Goal.links(self, visits: [Visit]) -> Bool {
  every i in 0..visits.size { @links_to(visits[i], visits, i) }
}

spec fn Goal.links_leads(self, leads: [Lead], visits: [Visit]) -> Bool {
  every lead in leads {
    @tracks.job.site.has(lead.visit.place.cell)
      and lead.turns + lead.cells <= visits.size
      and @links_to(lead.visit, visits, visits.size)
  }
}

spec fn Goal.has_seen(self, seen: [Bool], place: Place) -> Bool {
  @tracks.job.site.has(place.cell)
    and seen.size == numbering.place_count(@tracks.job.site)
    and seen[numbering.of_place(@tracks.job.site, place)]
}

spec fn Goal.has_in_hand(self, seen: [Bool], leads: [Lead], place: Place) -> Bool {
  @has_seen(seen, place) or any lead in leads { lead.visit.place == place }
}

spec fn Goal.has_explored(self, seen: [Bool], leads: [Lead], place: Place) -> Bool {
  not rules.can_start(@tracks.job, place, @placed) and every to: Place {
    if @allows(place, to) { @has_in_hand(seen, leads, to) }
  }
}

spec fn Goal.is_exhausted(self, seen: [Bool]) -> Bool {
  @has_seen(seen, @end) and every place: Place {
    if @has_seen(seen, place) { @has_explored(seen, [], place) }
  }
}

// Each place on a way has been seen, since the one after it has.
proof fn way_is_seen(goal: Goal, seen: [Bool], places: [Place], i: Int) {
  require goal.is_exhausted(seen) and 0 <= i < places.size
  require rules.is_way_to(goal.tracks.job, places, goal.end, goal.placed)
  decreases places.size - i

  claim goal.has_seen(seen, places[i])

  if i + 1 < places.size {
    way_is_seen(goal, seen, places, i + 1)
    rules.moves_are_reversible(goal.tracks.job, places[i], places[i + 1], goal.placed)
  }
}

proof fn explored_has_no_way(goal: Goal, seen: [Bool]) {
  require goal.is_exhausted(seen)

  claim not rules.has_way_to(goal.tracks.job, goal.end, goal.placed)

  prove every route: rules.Route {
    not rules.is_way_to(goal.tracks.job, route.places, goal.end, goal.placed)
  } by {
    way_is_seen(goal, seen, route.places, 0)
  }
}
