// Which places are cut off from the road, for each lift.
//
// A way closes with the first of its parts to close, and a place with the last of its ways. So one
// flood from the road answers for all the lifts.
part proofs/access

import ./numbering
import ./rules
import ./job { Job, Place }
import ./standing { Stand }
import ./tracks { Move, Tracks }
import ./way { Way }

// `closes_at` is by place. Without `driving` there are no tracks, and no place is ever cut off.
pub type Access { tracks: Tracks?, closes_at: List<Size> }
  claim if @tracks is some(tracks) { @closes_at.size == numbering.place_count(tracks.job.site) }

pub spec fn Access.is_for(self, job: Job) -> Bool {
  opaque
  match @tracks {
    none => job.crane.driving is none
    some(tracks) =>
      job.crane.driving is not none and tracks.job == job and is_exact(job, @closes_at)
  }
}

pub fn Access.new(job: Job) -> Access {
  claim result.is_for(job)

  tracks = Tracks.of(job) else return Access { tracks: none, closes_at: [] }
  Access { closes_at: flood(tracks), tracks }
}

// Returns true if no way ends here, once this lift's panel and all earlier ones are placed.
pub fn Access.cuts_off(self, place: Place, lift: Size) -> Bool {
  claim every job: Job {
    if @is_for(job) and job.site.has(place.cell) and lift < job.panels.size {
      result == rules.is_cut_off(job, place, lift)
    }
  }

  tracks = @tracks else return false
  site = tracks.job.site
  not site.has(place.cell) or @closes_at[numbering.of_place(site, place)] <= lift + 1
}

// Returns true if some stand that passes the test is cut off for this lift. Without `driving` none
// is, which saves a pass over the stands.
pub inline fn Access.any_cut_off(
  self,
  stands: [Stand],
  lift: Size,
  test: fn(Stand) -> Bool,
) -> Bool {
  @tracks is not none and stands.any(stand => test(stand) and @cuts_off(stand.place, lift))
}

// Returns true if the crane needs a way, and none can start even with no panel placed.
pub fn Access.lacks_a_road(self) -> Bool {
  claim every job: Job {
    if @is_for(job) { result == rules.lacks_a_road(job) }
  } by {
    if @is_for(job) and @tracks is not none { no_start_means_no_way(job, @closes_at) }
  }

  @tracks is not none and @closes_at.all(closes_at => closes_at == 0)
}

// Returns a way that's still clear after the lift, or none if the crane needs no way.
pub fn Access.way_to(self, job: Job, place: Place, lift: Size) -> Way? {
  proved require @is_for(job) and job.site.has(place.cell) and lift < job.panels.size
  proved require not rules.is_cut_off(job, place, lift)

  claim (result is none) == (job.crane.driving is none)
  claim if result is some(found) {
    found.is_within(job.site) and rules.is_way_to(job, found.places, place, lift + 1)
  }

  tracks = try @tracks
  way.find(tracks, place, lift + 1) else panic("the place isn't cut off")
}

// A way to this place, whose moves onward haven't been tried yet.
type Lead { place: Place, closes_at: Size }

// Any order gives the same answer. In this one, a place's best way is followed first.
fn lasts_longer(a: Lead, b: Lead) -> Bool { a.closes_at > b.closes_at }

// Returns when the last way to each place closes.
fn flood(tracks: Tracks) -> List<Size> {
  claim is_exact(tracks.job, result)
  claim terminates

  job = tracks.job
  var best: List<Size> = List.filled(numbering.place_count(job.site), 0), leads = Heap<Lead>()
  for number in 0..best.size {
    invariant every place: Place {
      if job.site.has(place.cell) {
        is_in_hand(job, best, leads.items(), place)
          and if numbering.of_place(job.site, place) < number { has_its_start(job, best, place) }
      }
    }

    place = numbering.nth_place(job.site, number)
    lead = Lead { place, closes_at: tracks.start_closes_at(place) }
    proof start_is_a_way(job, place, lead.closes_at)
    offer(job, edit best, edit leads, lead)
  }

  while not leads.is_empty() {
    // No way is made up, and each place's moves have been tried or are waiting to be.
    invariant is_sound(job, best, leads.items())
    invariant every place: Place {
      if job.site.has(place.cell) {
        is_in_hand(job, best, leads.items(), place) and has_its_start(job, best, place)
      }
    }

    decreases (slack(job, best), leads.size)

    follow_a_lead(tracks, edit best, edit leads)
  }

  proof settled_is_exact(job, best)
  best
}

fn follow_a_lead(tracks: Tracks, edit best: List<Size>, edit leads: Heap<Lead>) {
  proved require leads.size > 0 and is_sound(tracks.job, best, leads.items())
  proved require every place: Place {
    if tracks.job.site.has(place.cell) { is_in_hand(tracks.job, best, leads.items(), place) }
  }

  claim is_sound(tracks.job, best, leads.items()) and has_grown(tracks.job, old best, best)
  claim every place: Place {
    if tracks.job.site.has(place.cell) { is_in_hand(tracks.job, best, leads.items(), place) }
  }

  claim slack(tracks.job, best) < slack(tracks.job, old best)
    or (best == old best and leads.size < old leads.size)

  job = tracks.job
  lead = leads.pop(lasts_longer) else panic("a lead is left")
  moves = tracks.moves(lead.place)
  for done, move in moves {
    invariant every place: Place {
      if job.site.has(place.cell) {
        is_in_hand(job, best, leads.items(), place)
          or (place == lead.place and at(job, best, place) == lead.closes_at)
      }
    }

    invariant every tried in moves[..done] {
      at(job, best, tried.to) >= min(lead.closes_at, tried.closes_at)
    }

    onward = Lead { place: move.to, closes_at: min(lead.closes_at, move.closes_at) }
    proof move_is_a_way(job, lead, move)
    offer(job, edit best, edit leads, onward)
  }

  proof tried_is_settled(job, best, lead, moves)
}

// Keeps the lead if it outlasts every way to its place so far.
fn offer(job: Job, edit best: List<Size>, edit leads: Heap<Lead>, lead: Lead) {
  proved require is_sound(job, best, leads.items()) and lead.is_a_way(job)

  claim is_sound(job, best, leads.items()) and has_grown(job, old best, best)
  claim at(job, best, lead.place) >= lead.closes_at
  claim every place: Place {
    if job.site.has(place.cell)
        and (is_in_hand(job, old best, (old leads).items(), place)
          or at(job, best, place) != at(job, old best, place)) {
      is_in_hand(job, best, leads.items(), place)
    }
  }

  claim slack(job, best) < slack(job, old best)
    or (best == old best and leads.size == old leads.size)

  number = numbering.of_place(job.site, lead.place)
  if lead.closes_at > best[number] {
    best[number] = lead.closes_at
    leads.push(lead, lasts_longer)
  }
}
