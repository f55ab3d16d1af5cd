// What the builder gives us, and the rule for doing one lift from one place.
import ./chart { Chart, Kilograms, Span }
import ./geometry { Length, Point, Rect }
import ./site { Cell, Site, Survey }

// The crane with its outriggers in. `turning_room` is the side of the square that a turn takes,
// which has to hold the crane's diagonal.
pub data Driving { length: Length, width: Length, turning_room: Length }
  where length > 0 and width > 0 and length * length + width * width <= turning_room * turning_room

pub type Percent = Int where 1 <= it <= 100

// The length and width are those of the footprint, with the outriggers out. `rigging` is the weight
// of the hook block and slings, which counts toward every load. Without `driving`, no way from the
// road is needed. Without `max_used`, a lift may use all of the table's capacity.
pub data Crane {
  length: Length,
  width: Length,
  rigging: Kilograms,
  chart: Chart,
  driving: Driving? = none,
  max_used: Percent? = none,
} where length > 0 and width > 0

// `placed` is the ground that the panel covers once it's set down. The hook is then over its
// centre.
pub data Panel { name: Text, weight: Kilograms, delivery: Point, placed: Rect }
  where weight > 0 and placed.width > 0 and placed.depth > 0

// The panels are in lifting order, and a lift is known by its panel's index.
pub data Job { site: Site, crane: Crane, panels: List<Panel> }

// The way that the crane's length runs.
pub table Heading | label: Str {
  east_west       | "east-west"
  north_south     | "north-south"
}

// The crane turns about the middle of this cell.
pub data Place { cell: Cell, heading: Heading }

// Returns a rectangle about the middle of the cell, whose length runs along the heading.
fn Place.rect(self, site: Site, length: Length, width: Length) -> Rect {
  require site.has(@cell)

  centre = site.centre(@cell)
  match @heading {
    :east_west => Rect { centre, width: length, depth: width }
    :north_south => Rect { centre, width, depth: length }
  }
}

// What the crane covers with its outriggers out.
pub fn Job.footprint(self, place: Place) -> Rect {
  require @site.has(place.cell)

  place.rect(@site, @crane.length, @crane.width)
}

// What the crane covers with its outriggers in.
pub fn Driving.carrier(self, site: Site, place: Place) -> Rect {
  require site.has(place.cell)

  place.rect(site, @length, @width)
}

pub fn Crane.load(self, panel: Panel) -> Int { panel.weight + @rigging }

// Returns true if the rectangle overlaps the ground where the panel waits. That's about its
// delivery point, and both ways round, since it may arrive either way.
pub fn Panel.waits_under(self, rect: Rect) -> Bool {
  rect.overlaps(Rect { centre: @delivery, width: @placed.width, depth: @placed.depth })
    or rect.overlaps(Rect { centre: @delivery, width: @placed.depth, depth: @placed.width })
}

// Returns true if the panel waits under the footprint, or under the carrier that may overhang it.
fn Job.covers_waiting_panel(self, panel: Panel, place: Place, footprint: Rect) -> Bool {
  require @site.has(place.cell)

  panel.waits_under(footprint)
    or (@crane.driving is some(driving) and panel.waits_under(driving.carrier(@site, place)))
}

pub fn Panel.span_from(self, crane: Point) -> Span {
  Span.of_lift(crane, @delivery, @placed.centre)
}

// Returns the heaviest load that keeps the margin, where the table gives this capacity.
pub fn Crane.allowed_load(self, capacity: Kilograms) -> Kilograms {
  percent = @max_used else return capacity
  capacity * percent / 100
}

// Returns the least capacity in the table that carries the panel within the margin.
fn Crane.capacity_needed(self, panel: Panel) -> Int {
  percent = @max_used else return @load(panel)
  (100 * @load(panel)).ceil_div(percent)
}

// Returns true if the panel is within reach, capacity and the margin all the way.
pub fn Crane.can_carry(self, panel: Panel, centre: Point) -> Bool {
  @chart.capacity(panel.span_from(centre)) is some(capacity) and @capacity_needed(panel) <= capacity
}

// How hard one lift works the crane. `capacity` is the table's own figure, with no margin taken
// off, and `percent` is the load's share of it, rounded up.
pub data Effort { span: Span, capacity: Kilograms, percent: Int }

pub fn Crane.effort(self, panel: Panel, centre: Point) -> Effort {
  proved require @can_carry(panel, centre)

  // Whatever the margin, the figures can be checked against the crane's own chart.
  claim @chart.capacity(panel.span_from(centre)) == result.capacity
  claim (result.percent - 1) * result.capacity
    < 100 * (panel.weight + @rigging)
    <= result.percent * result.capacity

  span = panel.span_from(centre)
  capacity = @chart.capacity(span) else panic("the lift is within reach")
  Effort { span, capacity, percent: (100 * @load(panel)).ceil_div(capacity) }
}

pub spec fn Job.can_stand(self, place: Place) -> Bool {
  @site.has(place.cell) and @site.bears(@footprint(place))
}

// The crane may stand here during this lift. The panel that's being set down counts as placed.
pub spec fn Job.is_free(self, place: Place, lift: Int) -> Bool {
  0 <= lift < @panels.size
    and @can_stand(place)
    and not @covers_waiting_panel(@panels[lift], place, @footprint(place))
    and every placed in 0..lift + 1 { not @footprint(place).overlaps(@panels[placed].placed) }
}

// The rule for one lift, apart from getting to the place.
pub spec fn Job.can_lift(self, place: Place, lift: Int) -> Bool {
  @is_free(place, lift) and @crane.can_carry(@panels[lift], @footprint(place).centre)
}

// A place whose ground bears the crane. `first_clash` is the first lift whose panel lands on the
// footprint, or the number of lifts if none does.
pub data Stand { place: Place, footprint: Rect, first_clash: Size }

pub spec fn Stand.is_on(self, job: Job) -> Bool {
  job.can_stand(@place)
    and @footprint == job.footprint(@place)
    and @first_clash <= job.panels.size
    and (@first_clash == job.panels.size or @footprint.overlaps(job.panels[@first_clash].placed))
    and every lift in 0..@first_clash { not @footprint.overlaps(job.panels[lift].placed) }
}

// Most stands on a large site are out of reach, and this is quicker to test than `is_free`.
pub fn Stand.reaches(self, job: Job, lift: Size) -> Bool {
  require lift < job.panels.size

  job.crane.chart.reaches(job.panels[lift].span_from(@footprint.centre))
}

pub fn Stand.is_free(self, job: Job, lift: Size) -> Bool {
  require lift < job.panels.size

  claim if @is_on(job) { result == job.is_free(@place, lift) }

  lift < @first_clash and not job.covers_waiting_panel(job.panels[lift], @place, @footprint)
}

pub inline fn Stand.can_lift(self, job: Job, lift: Size) -> Bool {
  require lift < job.panels.size

  claim if @is_on(job) { result == job.can_lift(@place, lift) }

  @reaches(job, lift)
    and @is_free(job, lift)
    and job.crane.can_carry(job.panels[lift], @footprint.centre)
}

spec fn Job.is_listed(self, place: Place, stands: [Stand]) -> Bool {
  if @can_stand(place) {
    any stand in stands { stand.place == place }
  }
}

pub spec fn Job.lists_every_stand(self, stands: [Stand]) -> Bool {
  (every stand in stands { stand.is_on(self) }) and every place: Place { @is_listed(place, stands) }
}

// Returns every place where the ground bears the crane, in reading order.
pub fn Job.stands(self) -> List<Stand> {
  claim @lists_every_stand(result)

  survey = Survey.new(@site)
  var stands = List<Stand>()
  for row in 0..@site.rows.size {
    for column in 0..@site.columns {
      invariant every place: Place {
        if place.cell.row < row or (place.cell.row == row and place.cell.column < column) {
          @is_listed(place, stands)
        }
      }

      cell = Cell { column, row }
      if @stand_at(survey, Place { cell, heading: :east_west }) is some(stand) {
        stands.push(stand)
      }

      if @stand_at(survey, Place { cell, heading: :north_south }) is some(stand) {
        stands.push(stand)
      }
    }
  }

  stands
}

fn Job.stand_at(self, survey: Survey, place: Place) -> Stand? {
  proved require survey.site == @site and @site.has(place.cell)

  claim (result is not none) == @can_stand(place)
  claim if result is some(stand) { stand.place == place and stand.is_on(self) }

  footprint = @footprint(place)
  if not survey.bears(place.cell, footprint) { return none }

  Stand { place, footprint, first_clash: @first_clash(footprint) }
}

// Returns the first lift whose panel lands on the rectangle, or the number of lifts if none does.
pub fn Job.first_clash(self, rect: Rect) -> Size {
  @panels.find_where(panel => rect.overlaps(panel.placed)) else @panels.size
}
