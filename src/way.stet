// Finds the best way from the road to one place.
//
// The search runs backwards from the place, best first. Every move can be driven in reverse, so the
// first start that it meets has the best way.
part proofs/way

import ./numbering
import ./rules
import ./job { Place }
import ./site { Cell, Site }
import ./tracks { Tracks }

// The places that the crane passes through, from the road on. Each is one move from the last.
pub data Way { places: List<Place> }

// It's on the plan, and no longer than if it passed through every place.
pub spec fn Way.is_within(self, site: Site) -> Bool {
  0 < @places.size <= numbering.place_count(site) + 1
    and every place in @places { site.has(place.cell) }
}

pub fn Way.turns(self) -> List<Cell> {
  claim result.size <= @places.size
  claim every cell in result {
    any place in @places { place.cell == cell }
  }

  var cells = List<Cell>()
  for i in 1..@places.size {
    if @places[i].cell == @places[i - 1].cell { cells.push(@places[i].cell) }
  }

  cells
}

pub fn Way.cells_driven(self) -> Int { @places.size - 1 - @turns().size }

// A place on a way. `next` is the index of the visit that follows it, or none at the way's end.
type Visit { place: Place, next: Size? }

// A visit that the search may make, and the way from there to the end.
type Lead { visit: Visit, turns: Size, cells: Size, first_turn: Cell }

// The fewest turns win, then the shortest way, and then reading order. Two ways that begin at one
// place and turn first at one cell go on alike from there, so later turns needn't be compared.
fn is_better(a: Lead, b: Lead) -> Bool { a.rank() < b.rank() }

fn Lead.rank(self) -> (Size, Size, Size, Size, Size, Size) {
  cell = @visit.place.cell
  (@turns, @cells, cell.row, cell.column, @first_turn.row, @first_turn.column)
}

// The same way, begun one move earlier.
fn Lead.preceded_by(self, visit: Visit) -> Lead {
  if visit.place.cell == @visit.place.cell {
    Lead { ..self, visit, turns: @turns + 1, first_turn: visit.place.cell }
  } else {
    Lead { ..self, visit, cells: @cells + 1 }
  }
}

// The way has to lead to `end` once `placed` panels are in place.
type Goal { tracks: read Tracks, end: Place, placed: Size }
  where tracks.job.site.has(end.cell) and placed <= tracks.job.panels.size

// Returns none if no way ends at the place once this many panels are placed.
pub fn find(tracks: Tracks, end: Place, placed: Size) -> Way? {
  require tracks.job.site.has(end.cell) and placed <= tracks.job.panels.size

  claim if result is some(way) {
    way.is_within(tracks.job.site) and rules.is_way_to(tracks.job, way.places, end, placed)
  }

  claim if result is none { not rules.has_way_to(tracks.job, end, placed) }
  claim terminates

  goal = Goal { tracks, end, placed }
  site = tracks.job.site
  var seen = List.filled(numbering.place_count(site), false)
  var visits = List<Visit>(), leads = Heap<Lead>()
  arrival = Visit { place: end, next: none }
  leads.push(Lead { visit: arrival, turns: 0, cells: 0, first_turn: end.cell }, is_better)
  while not leads.is_empty() {
    // Each visit and lead goes on to the end, and no move from a place that's seen is overlooked.
    invariant seen.size == numbering.place_count(site)
      and visits.size == seen.count(is_done => is_done)
    invariant goal.links(visits) and goal.links_leads(leads.items(), visits)
    invariant goal.has_in_hand(seen, leads.items(), end)
    invariant every place: Place {
      if goal.has_seen(seen, place) { goal.has_explored(seen, leads.items(), place) }
    }

    decreases (seen.count(is_done => not is_done), leads.size)

    spec (was_seen, waiting) = (seen, leads.items())
    lead = leads.pop(is_better) else panic("a lead is left")
    if placed < tracks.start_closes_at(lead.visit.place) { return goal.follow(visits, lead.visit) }

    number = numbering.of_place(site, lead.visit.place)
    if not seen[number] {
      seen[number] = true
      visits.push(lead.visit)
      prove goal.links_leads(leads.items(), visits)
      goal.add_leads(edit leads, lead, seen, visits)
    }

    prove every other: Place {
      if goal.has_in_hand(was_seen, waiting, other) { goal.has_in_hand(seen, leads.items(), other) }
    }
  }

  proof explored_has_no_way(goal, seen)
  none
}

// Adds a lead for each clear move from the place that was just visited.
fn Goal.add_leads(self, edit leads: Heap<Lead>, lead: Lead, seen: [Bool], visits: [Visit]) {
  proved require @has_seen(seen, lead.visit.place) and lead.turns + lead.cells < visits.size
  proved require visits[visits.size - 1] == lead.visit and @links_leads(leads.items(), visits)

  claim @links_leads(leads.items(), visits)
  claim every other in (old leads).items() { leads.items().has(other) }
  claim every to: Place {
    if @allows(lead.visit.place, to) { @has_in_hand(seen, leads.items(), to) }
  } by {
    rules.moves_stay_on_the_plan(@tracks.job, lead.visit.place, to, @placed)
  }

  moves = @tracks.moves(lead.visit.place)
  for done, move in moves {
    invariant @links_leads(leads.items(), visits)
    invariant every other in (old leads).items() { leads.items().has(other) }
    invariant every tried in moves[..done] {
      if @placed < tried.closes_at { @has_in_hand(seen, leads.items(), tried.to) }
    }

    if @placed < move.closes_at and not seen[numbering.of_place(@tracks.job.site, move.to)] {
      proof rules.moves_are_reversible(@tracks.job, lead.visit.place, move.to, @placed)
      leads.push(lead.preceded_by(Visit { place: move.to, next: visits.size - 1 }), is_better)
    }
  }
}

fn Goal.follow(self, visits: [Visit], start: Visit) -> Way {
  proved require @links(visits) and @links_to(start, visits, visits.size)
  proved require rules.can_start(@tracks.job, start.place, @placed)

  claim rules.is_way_to(@tracks.job, result.places, @end, @placed)
  claim result.places.size <= visits.size + 1
    and every place in result.places { @tracks.job.site.has(place.cell) }
  claim terminates

  var places: List<Place> = [start.place], visit = start
  while visit.next is some(next) {
    invariant rules.is_way_to(@tracks.job, places, visit.place, @placed)
    invariant @links_to(visit, visits, visits.size)
    invariant places.size + (visit.next else -1) <= visits.size
    decreases (visit.next else -1) + 1

    visit = visits[next]
    places.push(visit.place)
  }

  proof rules.way_is_on_the_plan(@tracks.job, places, @end, @placed)
  Way { places }
}
