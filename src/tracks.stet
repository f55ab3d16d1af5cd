// Where the crane can drive, and until when.
//
// Panels are never taken away, so one number says when a start or a move is clear. It *closes at*
// some count of placed panels, and is clear while there are fewer. One that the ground doesn't
// allow closes at 0, and one that no panel lands on closes at one more than there are panels.
part proofs/tracks

import ./numbering
import ./rules
import ./geometry { Rect }
import ./job { Driving, Heading, Job, Place }
import ./site { Cell, Site }
import ./survey { Survey }

// A turn, or a step of one cell along the crane's heading.
pub data Move { to: Place, closes_at: Size }

pub spec fn start_closes(job: Job, place: Place, closes_at: Int) -> Bool {
  opaque
  closes_at <= job.panels.size + 1 and every placed in 0..job.panels.size + 1 {
    (placed < closes_at) == rules.can_start(job, place, placed)
  }
}

pub spec fn move_closes(job: Job, from: Place, to: Place, closes_at: Int) -> Bool {
  opaque
  every placed in 0..job.panels.size + 1 {
    (placed < closes_at) == rules.can_move(job, from, to, placed)
  }
}

pub type Tracks {
  pub readonly job: Job,
  starts: List<Size>,  // By place.
  steps: List<Size>,   // By the place at the step's west or north end.
  turns: List<Size>,   // By cell.
}
  claim @starts.size == numbering.place_count(@job.site) and are_starts(@job, @starts)
  claim @steps.size == numbering.place_count(@job.site) and are_steps(@job, @steps)
  claim @turns.size == numbering.cell_count(@job.site) and are_turns(@job, @turns)

// Returns none for a crane without `driving`.
pub fn Tracks.of(job: Job) -> Tracks? {
  claim never panics
  claim terminates
  claim (result is none) == (job.crane.driving is none)
  claim if result is some(tracks) { tracks.job == job }

  driving = try job.crane.driving
  survey = Survey.new(job.site.with_firm_roads())
  room = room_by_place(job.site, survey, driving)
  var starts = List<Size>(), steps = List<Size>(), turns = List<Size>()
  for number in 0..room.size {
    invariant starts.size == number and are_starts(job, starts)

    // The same goes for the steps.
    invariant steps.size == number and are_steps(job, steps)

    place = numbering.nth_place(job.site, number)
    starts.push(start(job, driving, room, place))
    steps.push(step(job, driving, room, place))
  }

  for number in 0..numbering.cell_count(job.site) {
    turns.push(turn(job, survey, driving, numbering.nth_cell(job.site, number)))
  }

  Tracks { job, starts, steps, turns }
}

fn room_by_place(site: Site, survey: Survey, driving: Driving) -> List<Bool> {
  proved require survey.site.is_with_firm_roads(site)

  claim lists_the_room(site, driving, result)

  var room = List<Bool>()
  for number in 0..numbering.place_count(site) {
    invariant room.size == number and every done in 0..number {
      room[done] == rules.has_room(site, driving, numbering.nth_place(site, done))
    }

    place = numbering.nth_place(site, number)
    proof rules.has_room_is_exact(site, survey.site, driving, place)
    room.push(survey.bears(place.cell, driving.carrier_at(site, place)))
  }

  room
}

fn start(job: Job, driving: Driving, room: [Bool], place: Place) -> Size {
  proved require job.crane.driving == driving and lists_the_room(job.site, driving, room)
  proved require job.site.has(place.cell)

  claim start_closes(job, place, result) by {
    prove every placed in 0..job.panels.size + 1 {
      (placed < result) == rules.can_start(job, place, placed)
    } by {
      rules.start_is_exact(job, driving, place, placed)
    }
  }

  is_road = job.site.rows[place.cell.row][place.cell.column] == :road
  if not (is_road and room[numbering.of_place(job.site, place)]) { return 0 }
  closed_by_panels(job, driving.carrier_at(job.site, place))
}

// The ground allows a step if it allows both ends, but a thin panel can lie between them.
fn step(job: Job, driving: Driving, room: [Bool], from: Place) -> Size {
  proved require job.crane.driving == driving and lists_the_room(job.site, driving, room)
  proved require job.site.has(from.cell)

  claim step_closes(job, from, result)

  to = ahead(job.site, from) else return 0
  if not (room[numbering.of_place(job.site, from)] and room[numbering.of_place(job.site, to)]) {
    prove every placed in 0..job.panels.size + 1 { not rules.can_move(job, from, to, placed) } by {
      rules.step_needs_room(job, driving, from, to, placed)
    }

    return 0
  }

  proof rules.step_is_on_the_plan(job.site, driving, from, to)
  closes_at = closed_by_panels(job, sweep(job.site, driving, from))
  prove every placed in 0..job.panels.size + 1 {
    (placed < closes_at) == rules.can_move(job, from, to, placed)
  } by {
    rules.step_is_exact(job, driving, from, to, placed)
  }

  closes_at
}

fn turn(job: Job, survey: Survey, driving: Driving, cell: Cell) -> Size {
  proved require job.crane.driving == driving and survey.site.is_with_firm_roads(job.site)
  proved require job.site.has(cell)

  claim turn_closes(job, cell, result) by {
    (from, to) = (Place { cell, heading: :east_west }, Place { cell, heading: :north_south })
    prove every placed in 0..job.panels.size + 1 {
      (placed < result) == rules.can_move(job, from, to, placed)
    } by {
      rules.turn_is_exact(job, survey.site, driving, from, to, placed)
    }
  }

  square = turning_square(job.site, driving, cell)
  if survey.bears(cell, square) { closed_by_panels(job, square) } else { 0 }
}

pub fn Tracks.start_closes_at(self, place: Place) -> Size {
  require @job.site.has(place.cell)

  claim start_closes(@job, place, result)

  @starts[numbering.of_place(@job.site, place)]
}

// These are all the moves that the rules allow from a place, and each has the right closing.
pub spec fn are_the_moves(job: Job, from: Place, moves: [Move]) -> Bool {
  (every move in moves {
    job.site.has(move.to.cell) and move_closes(job, from, move.to, move.closes_at)
  })
    and every to: Place {
      if job.site.has(to.cell) and (rules.is_a_turn(from, to) or rules.is_a_step(from, to)) {
        any move in moves { move.to == to }
      }
    }
}

pub fn Tracks.moves(self, from: Place) -> List<Move> {
  require @job.site.has(from.cell)

  claim are_the_moves(@job, from, result)

  site = @job.site
  turned = Place { ..from, heading: other_heading(from.heading) }
  var moves: List<Move> = [
    Move { to: turned, closes_at: @turns[numbering.of_cell(site, from.cell)] },
  ]
  if ahead(site, from) is some(to) {
    moves.push(Move { to, closes_at: @steps[numbering.of_place(site, from)] })
  }

  if behind(from) is some(to) {
    // A step back covers the same ground as the step that came here.
    proof closing_is_reversible(@job, to, from, @steps[numbering.of_place(site, to)])
    moves.push(Move { to, closes_at: @steps[numbering.of_place(site, to)] })
  }

  moves
}

table other_heading(heading: Heading) -> Heading {
  :east_west   => :north_south
  :north_south => :east_west
}

// Returns the next place to the east or south along the heading, if it's on the plan.
fn ahead(site: Site, place: Place) -> Place? {
  cell = match place.heading {
    :east_west => Cell { ..place.cell, column: place.cell.column + 1 }
    :north_south => Cell { ..place.cell, row: place.cell.row + 1 }
  }

  if site.has(cell) { Place { ..place, cell } } else { none }
}

fn behind(place: Place) -> Place? {
  cell = match place.heading {
    :east_west => Cell { ..place.cell, column: try Size.of(place.cell.column - 1) }
    :north_south => Cell { ..place.cell, row: try Size.of(place.cell.row - 1) }
  }

  Place { ..place, cell }
}

// All that the crane covers in a step to the place ahead.
pub fn sweep(site: Site, driving: Driving, place: Place) -> Rect {
  var rect = driving.carrier_at(site, place)
  match place.heading {
    :east_west => {
      rect.centre.x += site.cell_size / 2
      rect.width += site.cell_size
    }
    :north_south => {
      rect.centre.y += site.cell_size / 2
      rect.depth += site.cell_size
    }
  }

  rect
}

pub fn turning_square(site: Site, driving: Driving, cell: Cell) -> Rect {
  Rect { centre: site.centre(cell), width: driving.turning_room, depth: driving.turning_room }
}

fn closed_by_panels(job: Job, rect: Rect) -> Size {
  claim result <= job.panels.size + 1
  claim every placed in 0..job.panels.size + 1 {
    (placed < result) == rules.misses_panels(job, rect, placed)
  }

  job.first_clash(rect) + 1
}
