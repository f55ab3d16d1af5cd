// Where the crane can drive, and until when.
//
// Panels are never taken away, so one number says when a start or a move is clear. It *closes at*
// some count of placed panels, and is clear while there are fewer. One that the ground doesn't
// allow closes at 0, and one that no panel lands on closes at one more than there are panels.
import ./numbering
import ./geometry { Point, Rect }
import ./job { Driving, Heading, Job, Place }
import ./site { Cell, Site, Survey }

// A turn, or a step of one cell along the crane's heading.
pub data Move { to: Place, closes_at: Size }

pub type Tracks {
  pub readonly job: Job,
  starts: List<Size>,  // By place.
  steps: List<Size>,   // By the place at the step's west or north end.
  turns: List<Size>,   // By cell.
}

pub fn Tracks.new(job: Job, driving: Driving) -> Tracks {
  site = job.site
  survey = Survey.new(site.with_firm_roads())
  fits = List.filled_by(numbering.place_count(site), number => {
    place = numbering.place(site, number)
    survey.bears(place.cell, body(site, driving, place))
  })

  starts = List.filled_by(fits.size, number => {
    place = numbering.place(site, number)
    if not fits[number] or site.rows[place.cell.row][place.cell.column] != :road { return 0 }
    closed_by_panels(job, body(site, driving, place))
  })

  // The ground allows a step if it allows both ends, but a thin panel can lie between them.
  steps = List.filled_by(fits.size, number => {
    place = numbering.place(site, number)
    next = ahead(site, place) else return 0
    if not (fits[number] and fits[numbering.of_place(site, next)]) { return 0 }
    closed_by_panels(job, sweep(site, driving, place))
  })

  turns = List.filled_by(numbering.cell_count(site), number => {
    cell = numbering.cell(site, number)
    square = turning_square(site, driving, cell)
    if survey.bears(cell, square) { closed_by_panels(job, square) } else { 0 }
  })

  Tracks { job, starts, steps, turns }
}

pub fn Tracks.start_closes_at(self, place: Place) -> Size {
  @starts[numbering.of_place(@job.site, place)]
}

pub fn Tracks.moves(self, from: Place) -> List<Move> {
  site = @job.site
  turned = Place { ..from, heading: other_heading(from.heading) }
  var moves: List<Move> = [
    Move { to: turned, closes_at: @turns[numbering.of_cell(site, from.cell)] },
  ]
  if ahead(site, from) is some(to) {
    moves.push(Move { to, closes_at: @steps[numbering.of_place(site, from)] })
  }

  if behind(from) is some(to) {
    moves.push(Move { to, closes_at: @steps[numbering.of_place(site, to)] })
  }

  moves
}

table other_heading(heading: Heading) -> Heading {
  :east_west   => :north_south
  :north_south => :east_west
}

// Returns the next place to the east or south along the heading, if it's on the plan.
fn ahead(site: Site, place: Place) -> Place? {
  cell = match place.heading {
    :east_west => Cell { ..place.cell, column: place.cell.column + 1 }
    :north_south => Cell { ..place.cell, row: place.cell.row + 1 }
  }

  if site.has(cell) { Place { ..place, cell } } else { none }
}

fn behind(place: Place) -> Place? {
  cell = match place.heading {
    :east_west => Cell { ..place.cell, column: try Size.of(place.cell.column - 1) }
    :north_south => Cell { ..place.cell, row: try Size.of(place.cell.row - 1) }
  }

  Place { ..place, cell }
}

fn body(site: Site, driving: Driving, place: Place) -> Rect {
  centre = site.centre(place.cell)
  match place.heading {
    :east_west => Rect { centre, width: driving.length, depth: driving.width }
    :north_south => Rect { centre, width: driving.width, depth: driving.length }
  }
}

// All that the crane covers in a step to the place ahead.
fn sweep(site: Site, driving: Driving, place: Place) -> Rect {
  var rect = body(site, driving, place)
  match place.heading {
    :east_west => {
      rect.centre.x += site.cell_size / 2
      rect.width += site.cell_size
    }
    :north_south => {
      rect.centre.y += site.cell_size / 2
      rect.depth += site.cell_size
    }
  }

  rect
}

fn turning_square(site: Site, driving: Driving, cell: Cell) -> Rect {
  Rect { centre: site.centre(cell), width: driving.turning_room, depth: driving.turning_room }
}

fn closed_by_panels(job: Job, rect: Rect) -> Size { job.first_clash(rect) + 1 }
