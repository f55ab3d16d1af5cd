// Finds the best way from the road to one place.
//
// The search runs backwards from the place, best first. Every move can be driven in reverse, so the
// first start that it meets has the best way.
import ./numbering
import ./job { Place }
import ./site { Cell }
import ./tracks { Tracks }

// The places that the crane passes through, from the road on. Each is one move from the last.
pub data Way { places: List<Place> }

pub fn Way.turns(self) -> List<Cell> {
  var cells = List<Cell>()
  for i in 1..@places.size {
    if @places[i].cell == @places[i - 1].cell { cells.push(@places[i].cell) }
  }

  cells
}

pub fn Way.cells_driven(self) -> Int { @places.size - 1 - @turns().size }

// A place on a way. `next` is the index of the visit that follows it, or none at the way's end.
type Visit { place: Place, next: Size? }

// A visit that the search may make, and the way from there to the end.
type Lead { visit: Visit, turns: Size, cells: Size, first_turn: Cell }

// The fewest turns win, then the shortest way, and then reading order. Two ways that begin at one
// place and turn first at one cell go on alike from there, so later turns needn't be compared.
fn is_better(a: Lead, b: Lead) -> Bool { a.rank() < b.rank() }

fn Lead.rank(self) -> (Size, Size, Size, Size, Size, Size) {
  cell = @visit.place.cell
  (@turns, @cells, cell.row, cell.column, @first_turn.row, @first_turn.column)
}

// The same way, begun one move earlier.
fn Lead.preceded_by(self, visit: Visit) -> Lead {
  if visit.place.cell == @visit.place.cell {
    Lead { ..self, visit, turns: @turns + 1, first_turn: visit.place.cell }
  } else {
    Lead { ..self, visit, cells: @cells + 1 }
  }
}

// Returns none if no way ends at the place once this many panels are placed.
pub fn find(tracks: Tracks, end: Place, placed: Size) -> Way? {
  site = tracks.job.site
  var seen = List.filled(numbering.place_count(site), false)
  var visits = List<Visit>(), leads = Heap<Lead>()
  arrival = Lead {
    visit: Visit { place: end, next: none },
    turns: 0,
    cells: 0,
    first_turn: end.cell,
  }

  leads.push(arrival, is_better)
  while leads.pop(is_better) is some(lead) {
    place = lead.visit.place
    if seen[numbering.of_place(site, place)] { continue }
    if placed < tracks.start_closes_at(place) { return follow(visits, lead.visit) }

    seen[numbering.of_place(site, place)] = true
    visits.push(lead.visit)
    for move in tracks.moves(place) {
      if placed < move.closes_at and not seen[numbering.of_place(site, move.to)] {
        leads.push(lead.preceded_by(Visit { place: move.to, next: visits.size - 1 }), is_better)
      }
    }
  }

  none
}

fn follow(visits: [Visit], start: Visit) -> Way {
  var places: List<Place> = [start.place], visit = start
  while visit.next is some(next) {
    visit = visits[next]
    places.push(visit.place)
  }

  Way { places }
}
