// A slow model of planning, which follows README.md and NOTES.md word by word. It calls none of the
// program's rules, and tries every way to divide the lifts.
//
// model_driving.tests has its rules for driving, and model_report.tests has all of its wording.
// agreement.tests compares the program with it.
import ./model_driving
import ./chart { Row }
import ./job { Job, Panel, Place }
import ./planner { Stop }
import ./site { Cell, Ground, Site }
import ./way { Way }

// A rectangle by its sides, in half millimetres.
pub type Sides { west: Int, east: Int, north: Int, south: Int }

pub fn sides(x: Int, y: Int, width: Int, depth: Int) -> Sides {
  Sides { west: 2 * x - width, east: 2 * x + width, north: 2 * y - depth, south: 2 * y + depth }
}

pub fn Sides.meets(self, other: Sides) -> Bool {
  @west < other.east and other.west < @east and @north < other.south and other.north < @south
}

pub fn ground_is_good(site: Site, crane: Sides, allowed: [Ground] = [:firm]) -> Bool {
  size = site.cell_size
  if crane.west < 0 or crane.east > 2 * size * site.columns { return false }
  if crane.north < 0 or crane.south > 2 * size * site.rows.size { return false }
  for y, row in site.rows {
    for x, ground in row {
      cell = sides(x * size + size / 2, y * size + size / 2, size, size)
      if not allowed.has(ground) and crane.meets(cell) { return false }

      across = max(0, max(cell.west - crane.east, crane.west - cell.east))
      down = max(0, max(cell.north - crane.south, crane.north - cell.south))
      is_near = across.pow(2) + down.pow(2) < (2 * site.trench_clearance).pow(2)
      if ground == :trench and is_near { return false }
    }
  }

  true
}

fn capacity_at(rows: [Row], squared: Int) -> Int? {
  inner = try rows.last_where(row => row.reach * row.reach <= squared)
  outer = try rows.first_where(row => row.reach * row.reach >= squared)
  min(inner.capacity, outer.capacity)
}

pub fn middle(job: Job, place: Place) -> (Int, Int) {
  size = job.site.cell_size
  (place.cell.column * size + size / 2, place.cell.row * size + size / 2)
}

fn lying_at(job: Job, place: Place, length: Int, width: Int) -> Sides {
  (x, y) = middle(job, place)
  match place.heading {
    :east_west => sides(x, y, length, width)
    :north_south => sides(x, y, width, length)
  }
}

fn crane_sides(job: Job, place: Place) -> Sides {
  lying_at(job, place, job.crane.length, job.crane.width)
}

pub fn panel_sides(panel: Panel) -> Sides {
  sides(panel.placed.centre.x, panel.placed.centre.y, panel.placed.width, panel.placed.depth)
}

// Returns the first panel whose middle is beyond an edge of the plan.
pub fn first_stray(job: Job) -> Int? {
  size = job.site.cell_size
  job.panels.find_where(panel => {
    (x, y) = (panel.placed.centre.x, panel.placed.centre.y)
    x < 0 or y < 0 or x > size * job.site.columns or y > size * job.site.rows.size
  })
}

// Returns the road cells that the panel overlaps once it's placed.
pub fn roads_under(site: Site, panel: Panel) -> List<Cell> {
  size = site.cell_size
  every_place(site).map(place => place.cell).filter(cell => {
    square = sides(cell.column * size + size / 2, cell.row * size + size / 2, size, size)
    site.rows[cell.row][cell.column] == :road and panel_sides(panel).meets(square)
  })
}

// Returns the first panel that's placed on a road, if the crane has to drive in.
pub fn first_roadblock(job: Job) -> Int? {
  if job.crane.driving is none { return none }
  job.panels.find_where(panel => not roads_under(job.site, panel).is_empty())
}

// Returns the panel at its delivery point, as its size is given and with the two figures swapped.
fn waiting_sides(panel: Panel) -> List<Sides> {
  size = [panel.placed.width, panel.placed.depth]
  [0, 1].map(first => sides(panel.delivery.x, panel.delivery.y, size[first], size[1 - first]))
}

fn is_off_panels(job: Job, place: Place, lift: Int) -> Bool {
  crane = crane_sides(job, place)
  carrier = job.crane.driving.map(driving => lying_at(job, place, driving.length, driving.width))
  for waiting in waiting_sides(job.panels[lift]) {
    if crane.meets(waiting) or carrier?.meets(waiting) == true { return false }
  }

  not job.panels[..lift + 1].any(earlier => crane.meets(panel_sides(earlier)))
}

// Returns the squared reaches to the lift's pick-up and set-down.
pub fn reaches(job: Job, place: Place, lift: Int) -> (Int, Int) {
  (x, y) = middle(job, place)
  panel = job.panels[lift]
  from = (panel.delivery.x - x).pow(2) + (panel.delivery.y - y).pow(2)
  to = (panel.placed.centre.x - x).pow(2) + (panel.placed.centre.y - y).pow(2)
  (from, to)
}

// Returns the least capacity at any reach in the lift, or none if an end is out of reach.
pub fn capacity_for(job: Job, place: Place, lift: Int) -> Int? {
  (from, to) = reaches(job, place, lift)
  (near, far) = (min(from, to), max(from, to))

  // The capacity only changes at a row, so this tries the two ends, and on and beside each row.
  rows = job.crane.chart.rows
  var least = min(try capacity_at(rows, near), try capacity_at(rows, far))
  for row in rows {
    for squared in max(row.reach.pow(2) - 1, near)..=min(row.reach.pow(2) + 1, far) {
      least = min(least, try capacity_at(rows, squared))
    }
  }

  least
}

// The load is at most `max_used` percent of the capacity.
fn is_within_margin(job: Job, load: Int, capacity: Int) -> Bool {
  100 * load <= (job.crane.max_used else 100) * capacity
}

// Searches for the heaviest load that's within the margin.
fn heaviest_load(job: Job, capacity: Int) -> Int {
  var allowed = 0, too_heavy = capacity + 1
  while too_heavy - allowed > 1 {
    between = (allowed + too_heavy) / 2
    if is_within_margin(job, between, capacity) { allowed = between } else { too_heavy = between }
  }

  allowed
}

fn is_safe(job: Job, place: Place, lift: Int) -> Bool {
  is_off_panels(job, place, lift)
    and capacity_for(job, place, lift) is some(capacity)
    and is_within_margin(job, job.panels[lift].weight + job.crane.rigging, capacity)
    and ground_is_good(job.site, crane_sides(job, place))
}

// Returns the fewest groups that the lifts from `first` on can be divided into.
pub fn fewest(safe_places: [List<Place>], first: Int) -> Int {
  if first == safe_places.size { return 0 }

  var best = Int.max_value()
  for end in first + 1..=safe_places.size {
    if not shared_places(safe_places[first..end]).is_empty() {
      best = min(best, 1 + fewest(safe_places, end))
    }
  }

  best
}

fn shared_places(safe_places: [List<Place>]) -> List<Place> {
  safe_places[0].filter(place => safe_places.all(places => places.has(place)))
}

// They're in reading order, with east-west before north-south.
pub fn every_place(site: Site) -> List<Place> {
  List.filled_by(2 * site.columns * site.rows.size, i => {
    Place {
      cell: Cell { column: i / 2 % site.columns, row: i / 2 / site.columns },
      heading: if i % 2 == 0 { :east_west } else { :north_south },
    }
  })
}

// Returns the first lift whose panel lands where the crane stands.
pub fn first_landing_on(job: Job, place: Place) -> Int? {
  job.panels.find_where(panel => crane_sides(job, place).meets(panel_sides(panel)))
}

// Returns the least whole percentage of the capacity that's enough for the load.
pub fn percent_used(job: Job, place: Place, lift: Int) -> Int {
  capacity = capacity_for(job, place, lift) else panic("the lift is within reach")
  var percent = 0
  while percent * capacity < 100 * (job.panels[lift].weight + job.crane.rigging) { percent += 1 }
  percent
}

fn keep_least(edit places: List<Place>, score: fn(Place) -> Int) {
  least = places.map(score).min()
  places.retain(place => least == score(place))
}

// Narrows the workable places by one preference after another.
fn choose(job: Job, workable: [Place], first: Int, end: Int) -> Place {
  lifts = List.filled_by(end - first, i => first + i)
  var left = workable.filter(place => first_landing_on(job, place) is none)
  if left.is_empty() { left = copy workable }
  keep_least(edit left, place => largest(lifts.map(lift => percent_used(job, place, lift))))
  keep_least(edit left, place => {
    largest(lifts.map(lift => max(reaches(job, place, lift).0, reaches(job, place, lift).1)))
  })

  left[0]
}

pub fn largest(numbers: [Int]) -> Int { numbers.max() else panic("a stop has a lift") }

// Returns the places that can do each lift.
pub fn safe_places_for(job: Job) -> List<List<Place>> {
  places = every_place(job.site)
  List.filled_by(job.panels.size, lift => {
    reachable = model_driving.reachable(job, lift + 1)
    places.filter(place => reachable.has(place) and is_safe(job, place, lift))
  })
}

// Each stop does as many lifts as it can. Every lift has to have a safe place.
pub fn stops_for(job: Job, safe_places: [List<Place>]) -> List<Stop> {
  var stops = List<Stop>(), first = 0
  while first < job.panels.size {
    var end = job.panels.size
    while shared_places(safe_places[first..end]).is_empty() { end -= 1 }
    workable = shared_places(safe_places[first..end])
    place = choose(job, workable, first, end)
    way = model_driving.route_to(job, place, end).map(route => Way { places: route.places })
    stops.push(Stop { first, end, place, workable, way })
    first = end
  }

  stops
}

// One of these stands in for the reasons of all the lifts.
pub type JobReason = fits_nowhere | only_near_trenches | no_road

pub type LiftReason =
  | out_of_reach
  | none_free
  | cut_off
  | too_heavy(best: Int, cut_off_place_could: Bool)

// Returns the places that the ground allows.
pub fn allowed_places(job: Job) -> List<Place> {
  every_place(job.site).filter(place => ground_is_good(job.site, crane_sides(job, place)))
}

pub fn reason_for_job(job: Job, allowed: [Place]) -> JobReason? {
  if allowed.is_empty() {
    relaxed = Job { ..job, site: Site { ..job.site, trench_clearance: 0 } }
    return if allowed_places(relaxed).is_empty() { :fits_nowhere } else { :only_near_trenches }
  }

  if model_driving.reachable(job, 0).is_empty() { :no_road } else { none }
}

// Returns none if the lift is possible.
pub fn reason_for_lift(job: Job, allowed: [Place], lift: Int) -> LiftReason? {
  in_reach = allowed.filter(place => capacity_for(job, place, lift) is not none)
  if in_reach.is_empty() { return :out_of_reach }

  free = in_reach.filter(place => is_off_panels(job, place, lift))
  if free.is_empty() { return :none_free }

  reachable = model_driving.reachable(job, lift + 1)
  open = free.filter(place => reachable.has(place))
  capacities = open.filter_map(place => capacity_for(job, place, lift))
  best = capacities.map(capacity => heaviest_load(job, capacity)).max() else return :cut_off
  if job.panels[lift].weight + job.crane.rigging <= best { return none }

  :too_heavy(best, free.any(place => not reachable.has(place) and is_safe(job, place, lift)))
}
