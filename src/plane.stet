// Points and boxes. Geometry is done in whole millimeters, so that it's exact, and no answer
// depends on where a village is or on which of two outlines came first.

// A length as the API gives it. Its `units` are millimeters.
pub type Meters = Decimal(3)

// A place, or the offset from one place to another, in millimeters.
pub data Point { x: Int, y: Int }

pub const origin = Point { x: 0, y: 0 }

pub fn Point.plus(self, other: Point) -> Point { Point { x: @x + other.x, y: @y + other.y } }
pub fn Point.minus(self, other: Point) -> Point { Point { x: @x - other.x, y: @y - other.y } }
pub fn Point.length_squared(self) -> Int { @x * @x + @y * @y }
pub fn Point.in_meters(self) -> (Meters, Meters) { (Meters.units(@x), Meters.units(@y)) }

pub fn Point.is_within(self, distance: Int, other: Point) -> Bool {
  @minus(other).length_squared() <= distance * distance
}

// Twice the area of the triangle. It's positive if `point` is to the left of the line from `start`
// to `end`, and negative if it's to the right.
pub fn turn(start: Point, end: Point, point: Point) -> Int {
  (end.x - start.x) * (point.y - start.y) - (end.y - start.y) * (point.x - start.x)
}

// An upright rectangle.
pub data Bounds { low: Point, high: Point }

pub fn Bounds.around(points: [Point]) -> Bounds {
  require not points.is_empty()

  var low = points[0], high = points[0]
  for point in points {
    low = Point { x: min(low.x, point.x), y: min(low.y, point.y) }
    high = Point { x: max(high.x, point.x), y: max(high.y, point.y) }
  }

  Bounds { low, high }
}

pub fn Bounds.moved(self, by: Point) -> Bounds {
  Bounds { low: @low.plus(by), high: @high.plus(by) }
}

// Boxes that only touch don't overlap.
pub fn Bounds.overlaps(self, other: Bounds) -> Bool {
  @low.x < other.high.x
    and other.low.x < @high.x
    and @low.y < other.high.y
    and other.low.y < @high.y
}
