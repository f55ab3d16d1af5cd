// Compares the planner with a slow model that's written from the spec's words. The model calls none
// of the program's rules, and tries every way to divide the lifts.
import ./model_driving
import ./model_report
import ./report
import ./chart { Chart, Row }
import ./job { Crane, Heading, Job, Panel, Place }
import ./planner { NoPlace, Stop }
import ./random_jobs {
  Kind, driven_job, hard_job, random_job, trenched_job, with_driving, with_margin,
}
import ./site { Cell, Ground, Site }
import ./way { Way }

// A rectangle by its sides, in half millimetres.
pub type Sides { west: Int, east: Int, north: Int, south: Int }

pub fn sides(x: Int, y: Int, width: Int, depth: Int) -> Sides {
  Sides { west: 2 * x - width, east: 2 * x + width, north: 2 * y - depth, south: 2 * y + depth }
}

pub fn Sides.meets(self, other: Sides) -> Bool {
  @west < other.east and other.west < @east and @north < other.south and other.north < @south
}

pub fn ground_is_good(site: Site, crane: Sides, allowed: [Ground] = [:firm]) -> Bool {
  size = site.cell_size
  if crane.west < 0 or crane.east > 2 * size * site.columns { return false }
  if crane.north < 0 or crane.south > 2 * size * site.rows.size { return false }
  for y, row in site.rows {
    for x, ground in row {
      cell = sides(x * size + size / 2, y * size + size / 2, size, size)
      if not allowed.has(ground) and crane.meets(cell) { return false }

      across = max(0, max(cell.west - crane.east, crane.west - cell.east))
      down = max(0, max(cell.north - crane.south, crane.north - cell.south))
      is_near = across.pow(2) + down.pow(2) < (2 * site.trench_clearance).pow(2)
      if ground == :trench and is_near { return false }
    }
  }

  true
}

fn capacity_at(rows: [Row], squared: Int) -> Int? {
  inner = try rows.last_where(row => row.reach * row.reach <= squared)
  outer = try rows.first_where(row => row.reach * row.reach >= squared)
  min(inner.capacity, outer.capacity)
}

pub fn middle(job: Job, place: Place) -> (Int, Int) {
  size = job.site.cell_size
  (place.cell.column * size + size / 2, place.cell.row * size + size / 2)
}

fn lying_at(job: Job, place: Place, length: Int, width: Int) -> Sides {
  (x, y) = middle(job, place)
  match place.heading {
    :east_west => sides(x, y, length, width)
    :north_south => sides(x, y, width, length)
  }
}

fn crane_sides(job: Job, place: Place) -> Sides {
  lying_at(job, place, job.crane.length, job.crane.width)
}

pub fn panel_sides(panel: Panel) -> Sides {
  sides(panel.placed.centre.x, panel.placed.centre.y, panel.placed.width, panel.placed.depth)
}

// Returns the first panel whose middle is beyond an edge of the plan.
pub fn first_stray(job: Job) -> Int? {
  size = job.site.cell_size
  job.panels.find_where(panel => {
    (x, y) = (panel.placed.centre.x, panel.placed.centre.y)
    x < 0 or y < 0 or x > size * job.site.columns or y > size * job.site.rows.size
  })
}

// Returns the road cells that the panel overlaps once it's placed.
pub fn roads_under(site: Site, panel: Panel) -> List<Cell> {
  size = site.cell_size
  every_place(site).map(place => place.cell).filter(cell => {
    square = sides(cell.column * size + size / 2, cell.row * size + size / 2, size, size)
    site.rows[cell.row][cell.column] == :road and panel_sides(panel).meets(square)
  })
}

// Returns the first panel that's placed on a road, if the crane has to drive in.
pub fn first_roadblock(job: Job) -> Int? {
  if job.crane.driving is none { return none }
  job.panels.find_where(panel => not roads_under(job.site, panel).is_empty())
}

// Returns the panel at its delivery point, as its size is given and with the two figures swapped.
fn waiting_sides(panel: Panel) -> List<Sides> {
  size = [panel.placed.width, panel.placed.depth]
  [0, 1].map(first => sides(panel.delivery.x, panel.delivery.y, size[first], size[1 - first]))
}

fn is_off_panels(job: Job, place: Place, lift: Int) -> Bool {
  crane = crane_sides(job, place)
  carrier = job.crane.driving.map(driving => lying_at(job, place, driving.length, driving.width))
  for waiting in waiting_sides(job.panels[lift]) {
    if crane.meets(waiting) or carrier?.meets(waiting) == true { return false }
  }

  not job.panels[..lift + 1].any(earlier => crane.meets(panel_sides(earlier)))
}

// Returns the squared reaches to the lift's pick-up and set-down.
pub fn reaches(job: Job, place: Place, lift: Int) -> (Int, Int) {
  (x, y) = middle(job, place)
  panel = job.panels[lift]
  from = (panel.delivery.x - x).pow(2) + (panel.delivery.y - y).pow(2)
  to = (panel.placed.centre.x - x).pow(2) + (panel.placed.centre.y - y).pow(2)
  (from, to)
}

// Returns the least capacity at any reach in the lift, or none if an end is out of reach.
pub fn capacity_for(job: Job, place: Place, lift: Int) -> Int? {
  (from, to) = reaches(job, place, lift)
  (near, far) = (min(from, to), max(from, to))

  // The capacity only changes at a row, so this tries the two ends, and on and beside each row.
  rows = job.crane.chart.rows
  var least = min(try capacity_at(rows, near), try capacity_at(rows, far))
  for row in rows {
    for squared in max(row.reach.pow(2) - 1, near)..=min(row.reach.pow(2) + 1, far) {
      least = min(least, try capacity_at(rows, squared))
    }
  }

  least
}

// The load is at most `max_used` percent of the capacity.
fn is_within_margin(job: Job, load: Int, capacity: Int) -> Bool {
  100 * load <= (job.crane.max_used else 100) * capacity
}

// Searches for the heaviest load that's within the margin.
fn heaviest_load(job: Job, capacity: Int) -> Int {
  var allowed = 0, too_heavy = capacity + 1
  while too_heavy - allowed > 1 {
    between = (allowed + too_heavy) / 2
    if is_within_margin(job, between, capacity) { allowed = between } else { too_heavy = between }
  }

  allowed
}

fn is_safe(job: Job, place: Place, lift: Int) -> Bool {
  is_off_panels(job, place, lift)
    and capacity_for(job, place, lift) is some(capacity)
    and is_within_margin(job, job.panels[lift].weight + job.crane.rigging, capacity)
    and ground_is_good(job.site, crane_sides(job, place))
}

// Returns none if the lift is possible. `allowed` has the places that the ground allows.
fn reason_for(job: Job, allowed: [Place], lift: Int) -> Text? {
  in_reach = allowed.filter(place => capacity_for(job, place, lift) is not none)
  if in_reach.is_empty() {
    return "the crane can't stand anywhere that has both ends within its reach"
  }

  free = in_reach.filter(place => is_off_panels(job, place, lift))
  if free.is_empty() {
    return "every place that has both ends within reach is on a placed panel, or where this panel waits or is set down"
  }

  reachable = model_driving.reachable(job, lift + 1)
  open = free.filter(place => reachable.has(place))
  best = open
      .filter_map(place => capacity_for(job, place, lift))
      .map(capacity => heaviest_load(job, capacity))
      .max()
    else return "every free place that has both ends within reach is cut off from the road"

  load = job.panels[lift].weight + job.crane.rigging
  if load <= best { return none }

  told = "the load is {load.with_commas()} kg, and the best place can carry {best.with_commas()} kg"
  if free.any(place => not reachable.has(place) and is_safe(job, place, lift)) {
    return "{told}. A place that's cut off from the road could do it"
  }

  told
}

// Returns the fewest groups that the lifts from `first` on can be divided into.
fn fewest(safe_places: [List<Place>], first: Int) -> Int {
  if first == safe_places.size { return 0 }

  var best = Int.max_value()
  for end in first + 1..=safe_places.size {
    if not shared_places(safe_places[first..end]).is_empty() {
      best = min(best, 1 + fewest(safe_places, end))
    }
  }

  best
}

fn shared_places(safe_places: [List<Place>]) -> List<Place> {
  safe_places[0].filter(place => safe_places.all(places => places.has(place)))
}

// They're in reading order, with east-west before north-south.
pub fn every_place(site: Site) -> List<Place> {
  List.filled_by(2 * site.columns * site.rows.size, i => {
    Place {
      cell: Cell { column: i / 2 % site.columns, row: i / 2 / site.columns },
      heading: if i % 2 == 0 { :east_west } else { :north_south },
    }
  })
}

// Returns the first lift whose panel lands where the crane stands.
pub fn first_landing_on(job: Job, place: Place) -> Int? {
  job.panels.find_where(panel => crane_sides(job, place).meets(panel_sides(panel)))
}

// Returns the least whole percentage of the capacity that's enough for the load.
pub fn percent_used(job: Job, place: Place, lift: Int) -> Int {
  capacity = capacity_for(job, place, lift) else panic("the lift is within reach")
  var percent = 0
  while percent * capacity < 100 * (job.panels[lift].weight + job.crane.rigging) { percent += 1 }
  percent
}

fn keep_least(edit places: List<Place>, score: fn(Place) -> Int) {
  least = places.map(score).min()
  places.retain(place => least == score(place))
}

// Narrows the workable places by one preference after another.
fn choose(job: Job, workable: [Place], first: Int, end: Int) -> Place {
  lifts = List.filled_by(end - first, i => first + i)
  var left = workable.filter(place => first_landing_on(job, place) is none)
  if left.is_empty() { left = copy workable }
  keep_least(edit left, place => largest(lifts.map(lift => percent_used(job, place, lift))))
  keep_least(edit left, place => {
    largest(lifts.map(lift => max(reaches(job, place, lift).0, reaches(job, place, lift).1)))
  })

  left[0]
}

pub fn largest(numbers: [Int]) -> Int { numbers.max() else panic("a stop has a lift") }

// Returns the places that can do each lift.
pub fn safe_places_for(job: Job) -> List<List<Place>> {
  places = every_place(job.site)
  List.filled_by(job.panels.size, lift => {
    reachable = model_driving.reachable(job, lift + 1)
    places.filter(place => reachable.has(place) and is_safe(job, place, lift))
  })
}

// Each stop does as many lifts as it can. Every lift has to have a safe place.
pub fn stops_for(job: Job, safe_places: [List<Place>]) -> List<Stop> {
  var stops = List<Stop>(), first = 0
  while first < job.panels.size {
    var end = job.panels.size
    while shared_places(safe_places[first..end]).is_empty() { end -= 1 }
    workable = shared_places(safe_places[first..end])
    place = choose(job, workable, first, end)
    way = model_driving.route_to(job, place, end).map(route => Way { places: route.places })
    stops.push(Stop { first, end, place, workable, way })
    first = end
  }

  stops
}

// Returns the number of stops, or none if there's no plan.
fn compare_with_model(job: Job) -> Int? {
  safe_places = safe_places_for(job)
  if safe_places.find_where(found => found.is_empty()) is some(lift) {
    expect planner.plan(job) fails NoPlace { lift }
    return none
  }

  stops = planner.plan(job)
  expect stops.size == fewest(safe_places, 0)
  expect stops == stops_for(job, safe_places)
  stops.size
}

test "the planner agrees with the model" (seed: u32) {
  for kind in Kind.all { _ = compare_with_model(random_job(seed, kind)) }
}

test "the random jobs include impossible ones, and plans of one, two and three stops" {
  kind = each(Kind.all)
  outcomes = List.filled_by(200, seed => compare_with_model(random_job(u32(seed), kind)))
  for expected in [none, 1, 2, 3] { expect outcomes.count(outcome => outcome == expected) >= 10 }
}

// Returns what the builder is told, or none if there's a plan.
pub fn refusal_for(job: Job) -> Text? {
  allowed = every_place(job.site).filter(place => ground_is_good(job.site, crane_sides(job, place)))
  var reasons = ""
  for lift in 0..job.panels.size {
    reason = reason_for(job, allowed, lift) else continue
    reasons.add("No place suits lift {lift + 1} ({job.panels[lift].name}): {reason}.\n")
  }

  if reasons.is_empty() { return none }
  if allowed.is_empty() {
    reasons = reason_for_no_place(job)
  } else if model_driving.reachable(job, 0).is_empty() {
    reasons = "The plan has no road with room for the crane, clear of the trenches.\n"
  }

  "There's no plan.\n{model_report.margin_line(job)}{reasons}"
}

// The ground allows no place at all.
fn reason_for_no_place(job: Job) -> Text {
  relaxed = Site { ..job.site, trench_clearance: 0 }
  if not every_place(relaxed).any(place => ground_is_good(relaxed, crane_sides(job, place))) {
    return "The crane's footprint fits nowhere on the firm ground.\n"
  }

  clearance = model_report.metres(job.site.trench_clearance)
  "The crane's footprint fits on the firm ground, but nowhere that's {clearance} m clear of every trench.\n"
}

// Returns the refusal, which is empty if there's a plan.
fn compare_reasons_with_model(job: Job) -> Text {
  refusal = refusal_for(job) else {
    expect planner.plan(job) succeeds
    return ""
  }

  expect planner.plan(job) fails NoPlace(_)
  expect report.describe_no_plan(job) == refusal
  refusal
}

test "the reasons for having no plan agree with the model" (seed: u32) {
  for kind in Kind.all { _ = compare_reasons_with_model(hard_job(seed, kind)) }
}

test "the reasons agree with the model when the trenches need a wide berth" (seed: u32) {
  for kind in Kind.all { _ = compare_reasons_with_model(trenched_job(seed, kind)) }
}

test "the trenched jobs include both reasons for having no place, and jobs that have one" {
  kind = each(Kind.all)
  told = List.filled_by(200, seed => compare_reasons_with_model(trenched_job(u32(seed), kind)))
  for words in ["fits nowhere", "clear of every trench", "No place suits"] {
    expect told.count(reasons => reasons.contains(words)) >= 10
  }
}

test "the hard jobs include every reason" {
  kind = each(Kind.all)
  told = List.filled_by(200, seed => compare_reasons_with_model(hard_job(u32(seed), kind)))
  for words in ["fits nowhere", "can't stand anywhere", "on a placed panel", "can carry"] {
    expect told.count(reasons => reasons.contains(words)) >= 10
  }
}

test "the planner agrees with the model when the crane has to drive in" (seed: u32) {
  for kind in Kind.all { _ = compare_with_model(driven_job(seed, kind)) }
}

test "the driven jobs include impossible ones, and plans of one, two and three stops" {
  kind = each(Kind.all)
  outcomes = List.filled_by(400, seed => compare_with_model(driven_job(u32(seed), kind)))
  for expected in [none, 1, 2, 3] { expect outcomes.count(outcome => outcome == expected) >= 5 }
}

test "the reasons agree with the model when the crane has to drive in" (seed: u32, kind: Kind) {
  for job in [random_job(seed, kind), hard_job(seed, kind), trenched_job(seed, kind)] {
    _ = compare_reasons_with_model(with_driving(job, seed))
  }
}

test "the hard jobs with driving include every reason" {
  kind = each(Kind.all)
  told = List.filled_by(400, seed => {
    compare_reasons_with_model(with_driving(hard_job(u32(seed), kind), u32(seed)))
  })

  old_reasons = ["fits nowhere", "can't stand anywhere", "on a placed panel", " kg.\n"]
  for words in old_reasons { expect told.count(reasons => reasons.contains(words)) >= 5 }
  for words in ["no road with room", "every free place", "could do it"] {
    expect told.count(reasons => reasons.contains(words)) >= 5
  }
}

test "the planner agrees with the model when there's a margin" (seed: u32, kind: Kind) {
  for job in [random_job(seed, kind), driven_job(seed, kind)] {
    _ = compare_with_model(with_margin(job, seed))
  }
}

test "the margins include ones that cost nothing, cost a position and leave no plan" {
  kind = each(Kind.all)
  outcomes = List.filled_by(400, seed => {
    job = random_job(u32(seed), kind)
    (compare_with_model(job), compare_with_model(with_margin(job, u32(seed))))
  })

  expect outcomes.count(((before, after)) => before is not none and after == before) >= 5
  expect outcomes.count(((before, after)) => before is some(a) and after is some(b) and b > a) >= 2
  expect outcomes.count(((before, after)) => before is not none and after is none) >= 5
}

test "the reasons agree with the model when there's a margin" (seed: u32, kind: Kind) {
  for job in [hard_job(seed, kind), trenched_job(seed, kind), driven_job(seed, kind)] {
    _ = compare_reasons_with_model(with_margin(job, seed))
  }
}
