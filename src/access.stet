// Which places are cut off from the road, for each lift.
//
// A way closes with the first of its parts to close, and a place with the last of its ways. So one
// flood from the road answers for all the lifts.
import ./numbering
import ./job { Job, Place, Stand }
import ./site { Site }
import ./tracks { Tracks }

// `closes_at` is by place. Without `driving` there are no tracks, and no place is ever cut off.
pub type Access { pub readonly tracks: Tracks?, closes_at: List<Size> }

pub fn Access.new(job: Job) -> Access {
  tracks = Tracks.of(job) else return Access { tracks: none, closes_at: [] }
  Access { closes_at: flood(tracks), tracks }
}

// Returns true if no way ends here, once this lift's panel and all earlier ones are placed.
pub fn Access.cuts_off(self, place: Place, lift: Size) -> Bool {
  @tracks is some(tracks) and @closes_at[numbering.of_place(tracks.job.site, place)] <= lift + 1
}

// The whole rule for one lift.
pub fn Access.suits(self, job: Job, stand: Stand, lift: Size) -> Bool {
  stand.can_lift(job, lift) and not @cuts_off(stand.place, lift)
}

// Returns true if the crane needs a way, and none can start even with no panel placed.
pub fn Access.lacks_a_road(self) -> Bool {
  @tracks is not none and @closes_at.all(closes_at => closes_at == 0)
}

// A way to this place, whose moves onward haven't been tried yet.
type Lead { place: Place, closes_at: Size }

// Any order gives the same answer. In this one, a place's best way is followed first.
fn lasts_longer(a: Lead, b: Lead) -> Bool { a.closes_at > b.closes_at }

// Returns when the last way to each place closes.
fn flood(tracks: Tracks) -> List<Size> {
  site = tracks.job.site
  var best: List<Size> = List.filled(numbering.place_count(site), 0), leads = Heap<Lead>()
  for number in 0..best.size {
    place = numbering.nth_place(site, number)
    offer(site, edit best, edit leads, Lead { place, closes_at: tracks.start_closes_at(place) })
  }

  while leads.pop(lasts_longer) is some(lead) {
    for move in tracks.moves(lead.place) {
      onward = Lead { place: move.to, closes_at: min(lead.closes_at, move.closes_at) }
      offer(site, edit best, edit leads, onward)
    }
  }

  best
}

// Keeps the lead if it outlasts every way to its place so far.
fn offer(site: Site, edit best: List<Size>, edit leads: Heap<Lead>, lead: Lead) {
  number = numbering.of_place(site, lead.place)
  if lead.closes_at > best[number] {
    best[number] = lead.closes_at
    leads.push(lead, lasts_longer)
  }
}
