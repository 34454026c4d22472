import math { tau }
import random

const square: List<(F64, F64)> = [(0, 0), (4, 0), (4, 4), (0, 4)]

test "direction, a closing corner and a double click make no difference" {
  plain = Outline.from_meters(square)
  expect plain.double_area == 2 * 4_000 * 4_000
  expect Outline.from_meters([(0, 0), (0, 4), (4, 4), (4, 0)]) == plain
  expect Outline.from_meters([(0, 0), (4, 0), (4, 0), (4, 4), (0, 4), (0, 0)]) == plain
}

test "corners are rounded to the nearest millimeter" {
  rough = Outline.from_meters([(-0.0004, 0), (3.99951, 0), (4, 4.0004), (0, 4)])
  expect rough == Outline.from_meters(square)
}

test "extra corners along a wall don't move the center" {
  busy = Outline.from_meters([(0, 0), (1, 0), (2, 0), (3, 0), (4, 0), (4, 4), (0, 4)])
  expect busy.center() == Point { x: 2_000, y: 2_000 }
  expect Outline.from_meters([(-3, 0), (-9, 0), (-3, -3)]).center()
    == Point { x: -5_000, y: -1_000 }
}

test "what isn't a convex polygon is refused" {
  expect Outline.from_meters([]) fails :too_few_corners
  expect Outline.from_meters([(0, 0), (1, 1), (0, 0)]) fails :too_few_corners
  expect Outline.from_meters([(0, 0), (1, 1), (3, 3)]) fails :no_area

  dented: List<(F64, F64)> = [(0, 0), (4, 0), (4, 4), (2, 3.999), (0, 4)]
  bow_tie: List<(F64, F64)> = [(0, 0), (4, 4), (4, 0), (0, 5)]
  star: List<(F64, F64)> = [(0, 10), (-6, -8), (10, 3), (-10, 3), (6, -8)]
  spiked: List<(F64, F64)> = [(0, 0), (3, 0), (1, 0), (4, 0), (4, 4)]
  expect Outline.from_meters(each(dented, bow_tie, star, spiked, square + square)) fails :not_convex
}

test "the limits on size and place are exact" {
  edge = Outline.from_meters([(1e6, 1e6), (999_500, 1e6), (1e6, 999_500)])
  expect edge.center() == Point { x: 999_833_333, y: 999_833_333 }
  expect Outline.from_meters([(0, 0), (500.001, 0), (0, 1)]) fails :too_large
  expect Outline.from_meters([
    (each(1_000_000.001, -9e15, 1e300), 0),
    (0, 0),
    (0, 1),
  ]) fails :too_far

  parabola = List.filled_by(max_corners + 1, i => Point { x: i, y: i * i })
  expect Outline.new(parabola) fails :too_many_corners
  expect Outline.new(parabola[1..]).corners.size == max_corners
}

test "any corners are either refused or have their center among them" (corners: List<Point>) {
  made = Outline.new(corners) catch _ { return }
  center = made.center()
  expect made.double_area > 0
  expect made.bounds.low.x <= center.x <= made.bounds.high.x
  expect made.bounds.low.y <= center.y <= made.bounds.high.y
}

test "a corner partway along a slanted wall doesn't make an outline concave" {
  house = Outline.from_meters([(0, 0), (2, 2.0 / 3), (3, 1), (0, 5)])
  expect house == Outline.from_meters([(0, 0), (3, 1), (0, 5)])
}

// The extra corners all round to the first one, and rounding dents the slanted wall.
test "corners that are bunched within a millimeter count when an outline is judged as sent" {
  house: List<(F64, F64)> = [(0, 0), (2, 2.0 / 3), (3, 1), (0, 5)]
  bunch = List.filled_by(400, i => (0.0, F64(400 - i) / 1e6))
  expect Outline.from_meters(house + bunch[..60]) == Outline.from_meters(house)
  expect Outline.from_meters(house + bunch[..each(61, 400)]) fails :too_many_corners
}

// Corners on a tilted ellipse anywhere on the map, with more partway along the walls between them.
fn random_convex_ring(edit rng: random.Rng) -> List<(F64, F64)> {
  (east, north) = (1.9e6 * (rng.float() - 0.5), 1.9e6 * (rng.float() - 0.5))
  (long, short, tilt) = (1 + 240 * rng.float().powi(4), 1 + 9 * rng.float(), tau * rng.float())
  count = 3 + rng.below(14)
  bends = List.filled_by(count, i => {
    angle = tau * (F64(i) + 0.9 * rng.float()) / F64(count)
    (u, v) = (long * angle.cos(), short * angle.sin())
    (east + u * tilt.cos() - v * tilt.sin(), north + u * tilt.sin() + v * tilt.cos())
  })

  var ring = List<(F64, F64)>()
  for i, (x, y) in bends {
    (next_x, next_y) = bends[(i + 1) % count]
    ring.push((x, y))
    for along in List.filled_by(rng.below(4), _ => rng.float().powi(4)).sorted_by(it => it) {
      ring.push((x + along * (next_x - x), y + along * (next_y - y)))
    }
  }

  if rng.below(2) == 0 { ring.reverse() }
  ring
}

// How far the ring goes in a direction.
fn extent(ring: [(F64, F64)], angle: F64) -> F64 {
  ring.map(((x, y)) => x * angle.cos() + y * angle.sin()).sorted_by(it => -it)[0]
}

test "every convex outline is accepted, and keeps its shape to the millimeter" (seed: u64) {
  var rng = random.new(seed)
  sent = random_convex_ring(edit rng)
  kept = Outline.from_meters(sent).in_meters().map(((x, y)) => (F64(x), F64(y)))
  for step in 0..100 {
    angle = tau * F64(step) / 100
    expect (extent(kept, angle) - extent(sent, angle)).abs() < 0.00071
  }
}

test "a dent that the volunteer drew is refused, however the outline is tilted" {
  (tilt, size) = (tau * F64(each(0..50)) / 50, each(4.0, 350))
  dented = [(0.0, 0.0), (size / 3, 0.002), (size, 0.0), (size, size), (0.0, size)]
  expect Outline.from_meters(dented.map(((u, v)) => {
    (u * tilt.cos() - v * tilt.sin(), u * tilt.sin() + v * tilt.cos())
  })) fails :not_convex
}
