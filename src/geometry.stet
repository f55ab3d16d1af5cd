// Exact geometry on the site plan. Everything is in whole millimetres. x runs east, and y south.

// 100 km, which keeps every squared distance inside an Int.
pub const max_length = 100_000_000

pub type Coordinate = Int where -max_length <= it <= max_length
pub type Length = Int where 0 <= it <= max_length

// People read and write metres. The `units` of these are millimetres.
pub type Metres = Decimal(3)

pub fn metres_text(millimetres: Int) -> Text {
  Metres.units(millimetres).text().without_trailing_zeros()
}

// It's rounded up to the millimetre, so that a distance just past a limit never looks to be on it.
pub fn distance_text(squared: Int) -> Text {
  root = squared.isqrt()
  Metres.units(if root * root == squared { root } else { root + 1 }).text()
}

pub data Point { x: Coordinate, y: Coordinate }

// A rectangle that's square to the grid. Its width runs east-west, and its depth north-south.
pub data Rect { centre: Point, width: Length, depth: Length }

pub fn Point.squared_distance(self, other: Point) -> Int {
  claim result >= 0

  (@x - other.x) * (@x - other.x) + (@y - other.y) * (@y - other.y)
}

// The gaps are negative where the two overlap. They're doubled, so that half of an odd size needs
// no rounding.
fn Rect.double_gap_x(self, other: Rect) -> Int {
  2 * (@centre.x - other.centre.x).abs() - @width - other.width
}

fn Rect.double_gap_y(self, other: Rect) -> Int {
  2 * (@centre.y - other.centre.y).abs() - @depth - other.depth
}

// Rectangles that only touch don't overlap.
pub fn Rect.overlaps(self, other: Rect) -> Bool {
  // They overlap unless one is wholly east, west, north or south of the other.
  claim result
    == not (2 * @centre.x + @width <= 2 * other.centre.x - other.width
      or 2 * other.centre.x + other.width <= 2 * @centre.x - @width
      or 2 * @centre.y + @depth <= 2 * other.centre.y - other.depth
      or 2 * other.centre.y + other.depth <= 2 * @centre.y - @depth)

  @double_gap_x(other) < 0 and @double_gap_y(other) < 0
}

// Returns true if the two don't overlap, and the shortest line between them is at least
// `clearance`.
pub fn Rect.keeps_clear_of(self, other: Rect, clearance: Length) -> Bool {
  claim if result { not @overlaps(other) }

  gap_x = max(@double_gap_x(other), 0)
  gap_y = max(@double_gap_y(other), 0)
  not @overlaps(other) and gap_x * gap_x + gap_y * gap_y >= 4 * clearance * clearance
}

pub proof fn clear_if_far_north_or_south(rect: Rect, other: Rect, clearance: Length) {
  claim if 2 * (rect.centre.y - other.centre.y).abs() >= rect.depth + other.depth + 2 * clearance {
    rect.keeps_clear_of(other, clearance)
  }
}

pub proof fn clear_if_farther_east_or_west(rect: Rect, near: Rect, far: Rect, clearance: Length) {
  require near.width == far.width and near.depth == far.depth and near.centre.y == far.centre.y

  claim if (rect.centre.x - near.centre.x).abs() <= (rect.centre.x - far.centre.x).abs()
      and rect.keeps_clear_of(near, clearance) {
    rect.keeps_clear_of(far, clearance)
  }
}
