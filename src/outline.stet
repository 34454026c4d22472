// A building's outline, which is a convex polygon.
import server/store
import ./plane { Bounds, Meters, Point, turn }

// These sizes also keep the products of coordinates well inside an Int.
pub const max_corners = 64
pub const max_coordinate = 1_000_000_000  // 1,000 km from the map's origin
pub const max_span = 500_000              // 500 m

// Writing coordinates to the centimeter can dent a straight wall by over 14 mm.
const max_dent = 20

// The corners go counterclockwise. Areas are doubled, which makes them whole square millimeters.
pub type Outline {
  pub readonly corners: List<Point>,
  pub readonly bounds: Bounds,
  pub readonly double_area: Int,
}
  claim @double_area > 0

pub Outline is store.Row

pub table Flaw     | advice: Literal {
  too_few_corners  | "needs at least 3 different corners"
  too_many_corners | "can have at most 64 corners"
  too_far          | "has to be within 1,000 km of the map's origin"
  too_large        | "can be at most 500 m wide and 500 m long"
  no_area          | "has to enclose an area"
  not_convex       | "has to be convex, with its corners in order"
}

// No corner is to the right of any wall.
spec fn has_no_dent(corners: [Point]) -> Bool {
  every i, start in corners {
    end = corners[if i + 1 == corners.size { 0 } else { i + 1 }]
    every corner in corners {
      (end.x - start.x) * (corner.y - start.y) >= (end.y - start.y) * (corner.x - start.x)
    }
  }
}

// Rounds each corner to the nearest millimeter. That, or an editor's own rounding, can push a
// corner of a straight wall inward, which is no fault of the tracing, so such a corner is left out.
pub fn Outline.from_meters(corners: [(F64, F64)]) -> Outline {
  claim if succeeds { has_no_dent(result.corners) }

  rounded = without_repeats(to_points(corners, per_meter: 1e3))
  Outline.new(rounded) catch :not_convex {
    // Micrometers are safe to multiply, since the outline is within `max_span`.
    sent = without_repeats(to_points(corners, per_meter: 1e6))
    if sent.size > max_corners { fail Flaw.too_many_corners }

    hull = plane.convex_hull(rounded)
    is_shallow = follows_hull(rounded, hull) or follows_hull(rounded.reversed(), hull)
    if not (is_convex_as_sent(sent) or (is_shallow and not meets_itself(sent))) {
      fail Flaw.not_convex
    }

    Outline.new(hull)
  }
}

fn to_points(corners: [(F64, F64)], per_meter: F64) -> List<Point> {
  corners.map(((x, y)) => Point { x: to_whole(x * per_meter), y: to_whole(y * per_meter) })
}

fn to_whole(coordinate: F64) -> Int { coordinate.round().to_int() else fail Flaw.too_far }

// Drops double clicks, and a last corner that closes the ring.
fn without_repeats(take corners: List<Point>) -> List<Point> {
  corners.dedup()
  if corners.size > 1 and corners.first() == corners.last() { _ = corners.pop() }
  corners
}

// The corners may go either way round, and may end by repeating the first.
pub fn Outline.new(take ring: List<Point>) -> Outline {
  claim if succeeds { has_no_dent(result.corners) }
  claim if succeeds {
    every corner in result.corners { result.bounds.holds(corner) }
  }

  var corners = without_repeats(ring)
  if corners.size < 3 { fail Flaw.too_few_corners }
  if corners.size > max_corners { fail Flaw.too_many_corners }
  if not corners.all(corner => is_in_range(corner.x) and is_in_range(corner.y)) {
    fail Flaw.too_far
  }

  bounds = Bounds.around(corners)
  span = bounds.high.minus(bounds.low)
  if max(span.x, span.y) > max_span { fail Flaw.too_large }

  var signed_area = 0
  for i in 2..corners.size { signed_area += turn(corners[0], corners[i - 1], corners[i]) }
  if signed_area == 0 { fail Flaw.no_area }
  if signed_area < 0 { corners[1..].reverse() }
  if not is_convex(corners, (start, end, corner) => turn(start, end, corner) < 0) {
    fail Flaw.not_convex
  }

  Outline { corners, bounds, double_area: signed_area.abs() }
}

fn is_in_range(coordinate: Int) -> Bool { -max_coordinate <= coordinate <= max_coordinate }

// Turning left at each corner isn't enough, since a star does that. Nor is keeping every corner on
// the left, unless no corner comes twice, since a ring that's traced twice does that.
fn is_convex(corners: [Point], is_outside: pure fn(Point, Point, Point) -> Bool) -> Bool {
  // The work grows with the square of this.
  proved require corners.size <= max_corners
  claim if result {
    every i, start in corners {
      every corner in corners { not is_outside(start, corner_after(corners, i), corner) }
    }
  }

  for i, start in corners {
    end = corner_after(corners, i)
    if corners[..i].has(start) or corners.any(corner => is_outside(start, end, corner)) {
      return false
    }
  }

  true
}

fn is_convex_as_sent(ring: [Point]) -> Bool {
  proved require ring.size <= max_corners

  is_convex(ring, is_clearly_right) or is_convex(ring.reversed(), is_clearly_right)
}

// Whether the corner is farther to the right of the wall than rounding the three could put it.
fn is_clearly_right(start: Point, end: Point, corner: Point) -> Bool {
  slack = [end.minus(start), corner.minus(start)].sum(side => side.x.abs() + side.y.abs() + 1)
  turn(start, end, corner) < -slack
}

// Whether the ring goes once round its hull, counterclockwise, without leaving the wall that it's
// following, or going back along it, by more than `max_dent`. Being near any wall isn't enough,
// since a notch can reach right across a house.
fn follows_hull(ring: [Point], hull: [Point]) -> Bool {
  first = ring.find(hull[0]) else panic("a hull's corners are the ring's")
  var walls_done = 0, farthest = 0
  for corner in ring[first + 1..] + ring[..first + 1] {
    start = hull.get(walls_done) else return false
    end = corner_after(hull, walls_done)

    // Each of these distances is multiplied by the wall's length.
    limit = (max_dent * max_dent * end.minus(start).length_squared()).isqrt()
    (inward, along) = (turn(start, end, corner), end.minus(start).dot(corner.minus(start)))
    if inward > limit or farthest - along > limit { return false }

    farthest = if corner == end { 0 } else { max(farthest, along) }
    if corner == end { walls_done += 1 }
  }

  walls_done == hull.size
}

// Whether two walls cross, or touch anywhere but at the corner between them.
fn meets_itself(ring: [Point]) -> Bool {
  // The work grows with the square of this.
  proved require ring.size <= max_corners

  for i, a in ring {
    if ring[..i].has(a) { return true }
    b = corner_after(ring, i)
    for j, c in ring {
      d = corner_after(ring, j)
      if turn(a, b, c) == 0 and a.minus(c).dot(b.minus(c)) < 0 { return true }
      if separates(a, b, c, d) and separates(c, d, a, b) { return true }
    }
  }

  false
}

// Whether the line from `start` through `end` passes between the two points.
fn separates(start: Point, end: Point, a: Point, b: Point) -> Bool {
  turn(start, end, a).sign() * turn(start, end, b).sign() < 0
}

pub fn corner_after(corners: [Point], i: Size) -> Point {
  corners[if i + 1 == corners.size { 0 } else { i + 1 }]
}

pub spec fn Outline.is_moved(self, from: Outline, by: Point) -> Bool {
  @corners.size == from.corners.size
    and @double_area == from.double_area
    and is_sum(@bounds.low, from.bounds.low, by)
    and is_sum(@bounds.high, from.bounds.high, by)
    and every i, corner in @corners { is_sum(corner, from.corners[i], by) }
}

spec fn is_sum(sum: Point, a: Point, b: Point) -> Bool { sum.x == a.x + b.x and sum.y == a.y + b.y }

pub fn Outline.moved(self, by: Point) -> Outline {
  claim result.is_moved(self, by)

  corners = @corners.map(corner => corner.plus(by))
  Outline { corners, bounds: @bounds.moved(by), double_area: @double_area }
}

// The center of area. Unlike the corners' average, it doesn't lean toward a wall that was traced
// with more clicks.
pub fn Outline.center(self) -> Point {
  first = @corners[0]
  var x = 0, y = 0
  for i in 2..@corners.size {
    (a, b) = (@corners[i - 1].minus(first), @corners[i].minus(first))
    weight = turn(plane.origin, a, b)
    x += weight * (a.x + b.x)
    y += weight * (a.y + b.y)
  }

  total = 3 * @double_area
  first.plus(Point { x: (x + total / 2).floor_div(total), y: (y + total / 2).floor_div(total) })
}

// A point on a wall isn't inside.
pub fn Outline.surrounds(self, point: Point) -> Bool {
  every i, start in @corners { turn(start, corner_after(@corners, i), point) > 0 }
}

pub fn Outline.in_meters(self) -> List<(Meters, Meters)> {
  @corners.map(corner => corner.in_meters())
}
