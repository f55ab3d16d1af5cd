// What the builder gives us, and the ground that the crane covers at a place.
import ./chart { Chart, Kilograms, Span }
import ./geometry { Length, Point, Rect }
import ./site { Cell, Site }

// The crane with its outriggers in. `turning_room` is the side of the square that a turn takes,
// which has to hold the crane's diagonal.
pub data Driving { length: Length, width: Length, turning_room: Length }
  where length > 0 and width > 0 and length * length + width * width <= turning_room * turning_room

pub type Percent = Int where 1 <= it <= 100

// The length and width are those of the footprint, with the outriggers out. `rigging` is the weight
// of the hook block and slings, which counts toward every load. Without `driving`, no way from the
// road is needed. Without `max_used`, a lift may use all of the table's capacity.
pub data Crane {
  length: Length,
  width: Length,
  rigging: Kilograms,
  chart: Chart,
  driving: Driving? = none,
  max_used: Percent? = none,
} where length > 0 and width > 0

// `placed` is the ground that the panel covers once it's set down. The hook is then over its
// centre.
pub data Panel { name: Text, weight: Kilograms, delivery: Point, placed: Rect }
  where weight > 0 and placed.width > 0 and placed.depth > 0

// The panels are in lifting order, and a lift is known by its panel's index.
pub data Job { site: Site, crane: Crane, panels: List<Panel> }

// The way that the crane's length runs.
pub table Heading | label: Str {
  east_west       | "east-west"
  north_south     | "north-south"
}

// The crane turns about the middle of this cell.
pub data Place { cell: Cell, heading: Heading }

// Returns a rectangle whose length runs along this heading.
fn Heading.lay(self, centre: Point, length: Length, width: Length) -> Rect {
  match self {
    :east_west => Rect { centre, width: length, depth: width }
    :north_south => Rect { centre, width, depth: length }
  }
}

// What the crane covers with its outriggers out.
pub fn Job.footprint(self, place: Place) -> Rect {
  require @site.has(place.cell)

  place.heading.lay(@site.centre(place.cell), @crane.length, @crane.width)
}

// What the crane covers with its outriggers in.
pub fn Driving.carrier(self, centre: Point, heading: Heading) -> Rect {
  heading.lay(centre, @length, @width)
}

pub fn Driving.carrier_at(self, site: Site, place: Place) -> Rect {
  @carrier(site.centre(place.cell), place.heading)
}

pub fn Crane.load(self, panel: Panel) -> Int { panel.weight + @rigging }

pub fn Panel.span_from(self, crane: Point) -> Span {
  Span.of_lift(crane, @delivery, @placed.centre)
}

// Returns the first lift whose panel lands on the rectangle, or the number of lifts if none does.
pub fn Job.first_clash(self, rect: Rect) -> Size {
  @panels.find_where(panel => rect.overlaps(panel.placed)) else @panels.size
}
