// Divides the lifting order among as few crane positions as possible.
//
// Whether a place suits a lift doesn't depend on where the crane stood before, since it always
// comes from the road. So it never pays to move early, and each stop simply goes on until no place
// can do one more lift.
import ./lifting
import ./rules
import ./access { Access }
import ./job { Job, Place }
import ./standing { Stand }
import ./way { Way }

// One crane position, for the lifts in first..end. `workable` has every place that can do them all.
// `way` is still clear after the last of them, and is none for a crane without `driving`.
pub data Stop { first: Size, end: Size, place: Place, workable: List<Place>, way: Way? }

// No place at all can do this lift.
pub data NoPlace { lift: Size }

pub spec fn can_do(job: Job, place: Place, first: Int, end: Int) -> Bool {
  every lift in first..end { rules.can_lift(job, place, lift) }
}

pub spec fn Stop.is_safe(self, job: Job) -> Bool {
  @first < @end and can_do(job, @place, @first, @end)
}

// The stops follow on from each other, and safely do the lifts in 0..end.
pub spec fn do_lifts(job: Job, stops: [Stop], end: Int) -> Bool {
  (if stops.size == 0 {
    end == 0
  } else {
    stops[0].first == 0 and stops[stops.size - 1].end == end
  })
    and (every i in 1..stops.size { stops[i].first == stops[i - 1].end })
    and every stop in stops { stop.is_safe(job) }
}

// All that the stop names is in the job.
pub spec fn Stop.is_within(self, job: Job) -> Bool {
  @first <= @end <= job.panels.size
    and job.site.has(@place.cell)
    and every place in @workable { job.site.has(place.cell) }
}

pub spec fn maps_exactly(job: Job, stop: Stop) -> Bool {
  every place: Place {
    stop.workable.has(place) == can_do(job, place, stop.first, stop.end)
  }
}

// With `driving`, the stop has a way, which is clear from before its first lift to after its last.
pub spec fn has_its_way(job: Job, stop: Stop) -> Bool {
  match stop.way {
    none => job.crane.driving is none
    some(way) => way.is_within(job.site) and every placed in stop.first..stop.end + 1 {
      rules.is_way_to(job, way.places, stop.place, placed)
    }
  }
}

spec fn is_longest(job: Job, stop: Stop) -> Bool {
  every place: Place { not can_do(job, place, stop.first, stop.end + 1) }
}

pub fn plan(job: Job) -> List<Stop> {
  claim never panics
  claim terminates

  claim if succeeds { do_lifts(job, result, job.panels.size) }
  claim if succeeds {
    every stop in result { maps_exactly(job, stop) and is_longest(job, stop) }
  }

  // The crane is never shut in.
  claim if succeeds {
    every stop in result { has_its_way(job, stop) }
  }

  // No safe plan has fewer stops.
  claim if succeeds {
    every rival: List<Stop> {
      if do_lifts(job, rival, job.panels.size) { result.size <= rival.size }
    }
  }

  // It only gives up on a lift that's impossible from everywhere.
  claim if fails NoPlace { lift } {
    lift < job.panels.size and every place: Place { not rules.can_lift(job, place, lift) }
  }

  stands = standing.find_stands(job)
  access = Access.new(job)
  var stops = List<Stop>(), first: Size = 0
  while first < job.panels.size {
    // The stops so far do every lift before `first`.
    invariant first <= job.panels.size and do_lifts(job, stops, first)

    stop = longest_stop(job, stands, access, first) else fail NoPlace { lift: first }
    first = stop.end
    stops.push(stop)
  }

  prove every rival: List<Stop> {
    if do_lifts(job, rival, job.panels.size) { stops.size <= rival.size }
  } by {
    no_rival_is_shorter(job, stops, rival)
  }

  stops
}

proof fn no_rival_is_shorter(job: Job, stops: [Stop], rival: [Stop]) {
  require do_lifts(job, stops, job.panels.size) and every stop in stops { is_longest(job, stop) }
  require do_lifts(job, rival, job.panels.size)

  claim stops.size <= rival.size

  if rival.size < stops.size {
    // One of our stops is still to come when the rival has finished, and it does a real lift.
    if rival.size > 0 { stays_ahead(job, stops, rival, rival.size - 1) }
    prove rules.can_lift(job, stops[rival.size].place, stops[rival.size].first)
  }
}

// After the same number of stops, no rival plan has done more lifts than we have.
proof fn stays_ahead(job: Job, stops: [Stop], rival: [Stop], i: Int) {
  require do_lifts(job, stops, job.panels.size) and every stop in stops { is_longest(job, stop) }
  require do_lifts(job, rival, job.panels.size)
  require 0 <= i < min(stops.size, rival.size)

  claim rival[i].end <= stops[i].end

  if i > 0 { stays_ahead(job, stops, rival, i - 1) }

  // The rival's stop starts no later than ours, so if it ended later, ours wouldn't be the longest.
  prove not can_do(job, rival[i].place, stops[i].first, stops[i].end + 1)
}

fn longest_stop(job: Job, stands: [Stand], access: Access, first: Size) -> Stop? {
  proved require first < job.panels.size
    and standing.lists_every_stand(job, stands)
    and access.is_for(job)

  claim if result is none {
    every place: Place { not rules.can_lift(job, place, first) }
  }

  claim if result is some(stop) {
    stop.first == first
      and first < stop.end <= job.panels.size
      and can_do(job, stop.place, first, stop.end)
      and maps_exactly(job, stop)
      and is_longest(job, stop)
      and has_its_way(job, stop)
  }

  var workable = stands.filter(stand => lifting.can_lift(job, access, stand, first))
  var end = first + 1
  if workable.is_empty() { return none }

  while end < job.panels.size and workable.any(stand => lifting.can_lift(job, access, stand, end)) {
    invariant first < end <= job.panels.size and workable.size > 0
    invariant every stand in workable { stand.is_on(job) and can_do(job, stand.place, first, end) }
    invariant every stand in stands {
      if can_do(job, stand.place, first, end) { workable.has(stand) }
    }

    keep_suited(job, access, edit workable, first, end)
    end += 1
  }

  // No place at all can do the next lift too.
  prove every place: Place {
    if can_do(job, place, first, end) { not rules.can_lift(job, place, end) }
  } by {
    prove rules.can_lift(job, place, first)
    prove any stand in stands { stand.place == place }
  }

  best =
    workable.find_min_by(stand => drawbacks(job, stand, first, end)) else panic("a stand is left")
  place = workable[best].place
  prove can_do(job, place, first, end)
  prove rules.can_lift(job, place, end - 1)
  way = access.way_to(job, place, end - 1)
  proof if way is some(found) { rules.way_was_clear_before(job, found.places, place, end) }
  Stop { first, end, place, workable: workable.map(stand => stand.place), way }
}

// Of stands that can do the lifts in first..lift, keeps those that can do this one too.
fn keep_suited(job: Job, access: Access, edit stands: List<Stand>, first: Size, lift: Size) {
  proved require first <= lift < job.panels.size and access.is_for(job)
  proved require every stand in stands {
    stand.is_on(job) and can_do(job, stand.place, first, lift)
  }

  claim every stand in stands {
    stand.is_on(job) and can_do(job, stand.place, first, lift + 1)
  }

  claim every stand in old stands {
    if rules.can_lift(job, stand.place, lift) { stands.has(stand) }
  }

  stands.retain(stand => lifting.can_lift(job, access, stand, lift))
}

// Ranks the workable places. The best is off the ground where later panels go, then has the most
// capacity to spare in its hardest lift, and then has the shortest longest reach.
fn drawbacks(job: Job, stand: Stand, first: Size, end: Size) -> (Bool, Int, Int) {
  proved require stand.is_on(job) and can_do(job, stand.place, first, end)

  var peak_percent = 0, longest_squared = 0
  for lift in first..end {
    effort = lifting.effort(job.crane, job.panels[lift], stand.footprint.centre)
    peak_percent = max(peak_percent, effort.percent)
    longest_squared = max(longest_squared, effort.span.far_squared)
  }

  (stand.first_clash < job.panels.size, peak_percent, longest_squared)
}
