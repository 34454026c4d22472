// Outlines for tests, and a plain way to measure them that shares no code with the service's.
import random
import ./damage { Damage }
import ./groups { Shape }
import ./outline { Outline }
import ./plane { Point }

// An upright rectangle, in meters.
pub fn block(x: F64, y: F64, width: F64, height: F64) -> Outline {
  corners = [(x, y), (x + width, y), (x + width, y + height), (x, y + height)]
  Outline.from_meters(corners) catch _ { panic("a block is convex") }
}

// Houses 30 m apart, each drawn this far east of its true place.
pub fn houses_off_by(errors: [F64], north: F64 = 0) -> List<Outline> {
  List.filled_by(errors.size, i => block(30 * F64(i) + errors[i], north, 8, 6))
}

pub const six_houses = houses_off_by([0, 0, 0, 0, 0, 0])

pub fn random_offset(edit rng: random.Rng, limit: Int) -> Point {
  Point { x: rng.below(2 * limit + 1) - limit, y: rng.below(2 * limit + 1) - limit }
}

pub fn drawn(id: Str, outline: Outline, damage: Damage? = none) -> Shape {
  Shape { id, outline, damage, is_mapped: false }
}

pub fn mapped(id: Str, outline: Outline, damage: Damage? = none) -> Shape {
  Shape { id, outline, damage, is_mapped: true }
}

pub type Ring = List<(F64, F64)>

pub fn ring_of(shape: Outline) -> Ring {
  shape.corners.map(corner => (F64(corner.x), F64(corner.y)))
}

// The shoelace formula, for a ring that goes counterclockwise.
pub fn plain_area(ring: Ring) -> F64 {
  var total = 0.0
  for i, (x, y) in ring {
    (next_x, next_y) = ring[(i + 1) % ring.size]
    total += x * next_y - next_x * y
  }

  total / 2
}

// Sutherland-Hodgman clipping, in floating point.
pub fn plain_shared_area(subject: Ring, window: Ring) -> F64 {
  var ring = copy subject
  for i, (ax, ay) in window {
    (bx, by) = window[(i + 1) % window.size]
    var clipped = Ring()
    for j, (px, py) in ring {
      (qx, qy) = ring[(j + 1) % ring.size]
      p_side = (bx - ax) * (py - ay) - (by - ay) * (px - ax)
      q_side = (bx - ax) * (qy - ay) - (by - ay) * (qx - ax)
      if p_side >= 0 { clipped.push((px, py)) }
      if p_side * q_side < 0 {
        t = p_side / (p_side - q_side)
        clipped.push((px + t * (qx - px), py + t * (qy - py)))
      }
    }

    ring = clipped
  }

  plain_area(ring)
}
