// The slow model's rules for driving, as README.md gives them. It calls none of the program's
// rules. `placed` is always the number of panels that are in place.
import ./model { Sides, middle, sides }
import ./job { Driving, Job, Place }
import ./site { Cell }

fn driving_of(job: Job) -> Driving { job.crane.driving else panic("the job has driving") }

fn is_clear(job: Job, covered: Sides, placed: Int) -> Bool {
  model.ground_is_good(job.site, covered, allowed: [:firm, :road])
    and not job.panels[..placed].any(panel => covered.meets(model.panel_sides(panel)))
}

// The crane drives straight between two places with the same heading.
fn can_drive(job: Job, from: Place, to: Place, placed: Int) -> Bool {
  (length, width) = (driving_of(job).length, driving_of(job).width)
  (across, down) = if from.heading == :east_west { (length, width) } else { (width, length) }
  ((x1, y1), (x2, y2)) = (middle(job, from), middle(job, to))
  covered = sides((x1 + x2) / 2, (y1 + y2) / 2, (x1 - x2).abs() + across, (y1 - y2).abs() + down)
  is_clear(job, covered, placed)
}

fn can_turn(job: Job, place: Place, placed: Int) -> Bool {
  (x, y) = middle(job, place)
  is_clear(job, sides(x, y, driving_of(job).turning_room, driving_of(job).turning_room), placed)
}

pub fn can_start(job: Job, place: Place, placed: Int) -> Bool {
  job.site.rows[place.cell.row][place.cell.column] == :road and can_drive(job, place, place, placed)
}

fn turned(place: Place) -> Place {
  Place { ..place, heading: if place.heading == :east_west { :north_south } else { :east_west } }
}

// Returns the place that's some cells along the heading. It may be off the plan's east or south.
fn along(place: Place, cells: Int) -> Place? {
  (east, south) = if place.heading == :east_west { (cells, 0) } else { (0, cells) }
  column = try Size.of(place.cell.column + east)
  Place { ..place, cell: Cell { column, row: try Size.of(place.cell.row + south) } }
}

// Returns where the crane can get to by a turn, or by driving one cell.
pub fn next_places(job: Job, from: Place, placed: Int) -> List<Place> {
  var places = [-1, 1].filter_map(cells => along(from, cells))
  places.retain(to => can_drive(job, from, to, placed))
  if can_turn(job, from, placed) { places.push(turned(from)) }
  places
}

// Returns every place where some way ends. Without `driving`, that's all of them.
pub fn reachable(job: Job, placed: Int) -> Set<Place> {
  if job.crane.driving is none { return Set.of(model.every_place(job.site)) }

  var waiting = model.every_place(job.site).filter(place => can_start(job, place, placed))
  var found = Set<Place>()
  while waiting.pop() is some(place) {
    if found.has(place) { continue }
    found.add(place)
    waiting.extend(next_places(job, place, placed))
  }

  found
}

// `order` has the row and column of the start, and then of each turn.
pub data Route { places: List<Place>, millimetres: Int, order: List<(Int, Int)> }

fn Route.end(self) -> Place { @places[@places.size - 1] }

fn row_and_column(place: Place) -> (Int, Int) { (place.cell.row, place.cell.column) }

// Returns the best route to each place, of those that go straight on from one of these.
fn driven_on(job: Job, routes: [Route], placed: Int) -> Map<Place, Route> {
  var best = Map<Place, Route>()
  for route in routes {
    for direction in [-1, 1] {
      var longer = copy route
      loop {
        is_best = best.get(longer.end()) is not some(rival)
          or (longer.millimetres, longer.order) < (rival.millimetres, rival.order)
        if is_best { best[longer.end()] = longer }

        next = along(longer.end(), direction) else break
        if not can_drive(job, route.end(), next, placed) { break }
        longer.places.push(next)
        longer.millimetres += job.site.cell_size
      }
    }
  }

  best
}

// Returns the best route to each place that has one. It tries no turns, then one, and so on.
pub fn best_routes(job: Job, placed: Int) -> Map<Place, Route> {
  starts = model.every_place(job.site).filter(place => can_start(job, place, placed))
  var routes = starts.map(place => {
    Route { places: [place], millimetres: 0, order: [row_and_column(place)] }
  })

  var best = Map<Place, Route>()
  while not routes.is_empty() {
    arrivals = driven_on(job, routes, placed)
    routes = []
    for place, route in arrivals {
      if best.has(place) { continue }
      best[place] = route
      if can_turn(job, place, placed) {
        order = route.order + [row_and_column(place)]
        routes.push(Route { ..route, places: route.places + [turned(place)], order })
      }
    }
  }

  best
}

// Returns none without `driving`.
pub fn route_to(job: Job, place: Place, placed: Int) -> Route? {
  if job.crane.driving is none { return none }
  best_routes(job, placed).get(place) else panic("a chosen place has a route")
}
