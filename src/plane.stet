// Points and boxes. Geometry is done in whole millimeters, so that it's exact, and no answer
// depends on where a village is or on which of two outlines came first.

// A length as the API gives it. Its `units` are millimeters.
pub type Meters = Decimal(3)

// A place, or the offset from one place to another, in millimeters.
pub data Point { x: Int, y: Int }

pub const origin = Point { x: 0, y: 0 }

pub fn Point.plus(self, other: Point) -> Point { Point { x: @x + other.x, y: @y + other.y } }
pub fn Point.minus(self, other: Point) -> Point { Point { x: @x - other.x, y: @y - other.y } }
pub fn Point.dot(self, other: Point) -> Int { @x * other.x + @y * other.y }
pub fn Point.length_squared(self) -> Int { @x * @x + @y * @y }
pub fn Point.in_meters(self) -> (Meters, Meters) { (Meters.units(@x), Meters.units(@y)) }

pub fn Point.is_within(self, distance: Int, other: Point) -> Bool {
  @minus(other).length_squared() <= distance * distance
}

// Whether an offset goes no farther than this along either axis.
pub spec fn Point.is_at_most(self, limit: Int) -> Bool {
  -limit <= @x <= limit and -limit <= @y <= limit
}

// Whether the two are no farther apart than this along either axis.
pub spec fn Point.is_beside(self, other: Point, limit: Int) -> Bool {
  other.x - limit <= @x <= other.x + limit and other.y - limit <= @y <= other.y + limit
}

// Twice the area of the triangle. It's positive if `point` is to the left of the line from `start`
// to `end`, and negative if it's to the right.
pub fn turn(start: Point, end: Point, point: Point) -> Int {
  (end.x - start.x) * (point.y - start.y) - (end.y - start.y) * (point.x - start.x)
}

// The corners of the smallest convex polygon that holds the points, counterclockwise.
pub fn convex_hull(points: [Point]) -> List<Point> {
  eastward = points.sorted_by(point => (point.x, point.y))
  half_hull(eastward) + half_hull(eastward.reversed())
}

// This leaves out its last corner, which begins the other half.
fn half_hull(points: [Point]) -> List<Point> {
  var hull = List<Point>()
  for point in points {
    while hull.last_items(2) is [start, end] and turn(start, end, point) <= 0 { _ = hull.pop() }
    hull.push(point)
  }

  _ = hull.pop()
  hull
}

// An upright rectangle.
pub data Bounds { low: Point, high: Point }

pub spec fn Bounds.holds(self, point: Point) -> Bool {
  @low.x <= point.x <= @high.x and @low.y <= point.y <= @high.y
}

pub fn Bounds.around(points: [Point]) -> Bounds {
  require not points.is_empty()
  claim every point in points { result.holds(point) }

  var low = points[0], high = points[0]
  for point in points {
    low = Point { x: min(low.x, point.x), y: min(low.y, point.y) }
    high = Point { x: max(high.x, point.x), y: max(high.y, point.y) }
  }

  Bounds { low, high }
}

pub fn Bounds.moved(self, by: Point) -> Bounds {
  Bounds { low: @low.plus(by), high: @high.plus(by) }
}

pub spec fn Bounds.shares_ground(self, other: Bounds) -> Bool {
  max(@low.x, other.low.x) < min(@high.x, other.high.x)
    and max(@low.y, other.low.y) < min(@high.y, other.high.y)
}

// Boxes that only touch don't overlap.
pub fn Bounds.overlaps(self, other: Bounds) -> Bool {
  @low.x < other.high.x
    and other.low.x < @high.x
    and @low.y < other.high.y
    and other.low.y < @high.y
}

// Whether the two would share ground if this one were grown by the margin.
pub spec fn Bounds.could_meet(self, other: Bounds, margin: Int) -> Bool {
  max(@low.x - margin, other.low.x) < min(@high.x + margin, other.high.x)
    and max(@low.y - margin, other.low.y) < min(@high.y + margin, other.high.y)
}

pub fn Bounds.grown(self, margin: Int) -> Bounds {
  step = Point { x: margin, y: margin }
  Bounds { low: @low.minus(step), high: @high.plus(step) }
}

const cell_size = 64_000

pub spec fn Bounds.touches(self, cell: (Int, Int)) -> Bool {
  (column, row) = cell
  @low.x.floor_div(cell_size) <= column <= @high.x.floor_div(cell_size)
    and @low.y.floor_div(cell_size) <= row <= @high.y.floor_div(cell_size)
}

// The squares of a grid that the box touches. Boxes that overlap have a square in common.
pub fn Bounds.cells(self) -> List<(Int, Int)> {
  claim every cell: (Int, Int) {
    if @touches(cell) { result.has(cell) }
  }

  var cells = List<(Int, Int)>()
  for column in @low.x.floor_div(cell_size)..=@high.x.floor_div(cell_size) {
    for row in @low.y.floor_div(cell_size)..=@high.y.floor_div(cell_size) {
      invariant every cell: (Int, Int) {
        if @touches(cell) and (cell.0 < column or (cell.0 == column and cell.1 < row)) {
          cells.has(cell)
        }
      }

      cells.push((column, row))
    }
  }

  cells
}

pub fn common_cell(a: Bounds, b: Bounds) -> (Int, Int) {
  claim if a.shares_ground(b) { a.touches(result) and b.touches(result) }

  (max(a.low.x, b.low.x).floor_div(cell_size), max(a.low.y, b.low.y).floor_div(cell_size))
}

test "boxes that overlap have a cell in common" (xs: [i16; 4], ys: [i16; 4]) {
  points = List.filled_by(4, i => Point { x: 4 * Int(xs[i]), y: 4 * Int(ys[i]) })
  (a, b) = (Bounds.around(points[..2]), Bounds.around(points[2..]))
  if a.overlaps(b) { expect a.cells().any(cell => b.cells().has(cell)) }
}
