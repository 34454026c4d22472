import math { tau }
import random

const square: List<(F64, F64)> = [(0, 0), (4, 0), (4, 4), (0, 4)]

test "direction, a closing corner and a double click make no difference" {
  plain = Outline.from_meters(square)
  expect plain.double_area == 2 * 4_000 * 4_000
  expect Outline.from_meters([(0, 0), (0, 4), (4, 4), (4, 0)]) == plain
  expect Outline.from_meters([(0, 0), (4, 0), (4, 0), (4, 4), (0, 4), (0, 0)]) == plain
}

test "corners are rounded to the nearest millimeter" {
  rough = Outline.from_meters([(-0.0004, 0), (3.99951, 0), (4, 4.0004), (0, 4)])
  expect rough == Outline.from_meters(square)
}

test "extra corners along a wall don't move the center" {
  busy = Outline.from_meters([(0, 0), (1, 0), (2, 0), (3, 0), (4, 0), (4, 4), (0, 4)])
  expect busy.center() == Point { x: 2_000, y: 2_000 }
  expect Outline.from_meters([(-3, 0), (-9, 0), (-3, -3)]).center()
    == Point { x: -5_000, y: -1_000 }
}

test "what isn't a convex polygon is refused" {
  expect Outline.from_meters([]) fails :too_few_corners
  expect Outline.from_meters([(0, 0), (1, 1), (0, 0)]) fails :too_few_corners
  expect Outline.from_meters([(0, 0), (1, 1), (3, 3)]) fails :no_area

  dented: List<(F64, F64)> = [(0, 0), (4, 0), (4, 4), (2, 3.979), (0, 4)]
  bow_tie: List<(F64, F64)> = [(0, 0), (4, 4), (4, 0), (0, 5)]
  star: List<(F64, F64)> = [(0, 10), (-6, -8), (10, 3), (-10, 3), (6, -8)]
  spiked: List<(F64, F64)> = [(0, 0), (3, 0), (1, 0), (4, 0), (4, 4)]
  expect Outline.from_meters(each(dented, bow_tie, star, spiked, square + square)) fails :not_convex
}

test "the limits on size and place are exact" {
  edge = Outline.from_meters([(1e6, 1e6), (999_500, 1e6), (1e6, 999_500)])
  expect edge.center() == Point { x: 999_833_333, y: 999_833_333 }
  expect Outline.from_meters([(0, 0), (500.001, 0), (0, 1)]) fails :too_large
  expect Outline.from_meters([
    (each(1_000_000.001, -9e15, 1e300), 0),
    (0, 0),
    (0, 1),
  ]) fails :too_far

  parabola = List.filled_by(max_corners + 1, i => Point { x: i, y: i * i })
  expect Outline.new(parabola) fails :too_many_corners
  expect Outline.new(parabola[1..]).corners.size == max_corners
}

test "any corners are either refused or have their center among them" (corners: List<Point>) {
  made = Outline.new(corners) catch _ { return }
  center = made.center()
  expect made.double_area > 0
  expect made.bounds.low.x <= center.x <= made.bounds.high.x
  expect made.bounds.low.y <= center.y <= made.bounds.high.y
}

test "a corner partway along a slanted wall doesn't make an outline concave" {
  house = Outline.from_meters([(0, 0), (2, 2.0 / 3), (3, 1), (0, 5)])
  expect house == Outline.from_meters([(0, 0), (3, 1), (0, 5)])
}

// The extra corners all round to the first one, and rounding dents the slanted wall.
test "corners that are bunched within a millimeter count when an outline is judged as sent" {
  house: List<(F64, F64)> = [(0, 0), (2, 2.0 / 3), (3, 1), (0, 5)]
  bunch = List.filled_by(400, i => (0.0, F64(400 - i) / 1e6))
  expect Outline.from_meters(house + bunch[..60]) == Outline.from_meters(house)
  expect Outline.from_meters(house + bunch[..each(61, 400)]) fails :too_many_corners
}

// Corners on a tilted ellipse anywhere on the map, with more partway along the walls between them.
fn random_convex_ring(edit rng: random.Rng) -> List<(F64, F64)> {
  (east, north) = (1.9e6 * (rng.float() - 0.5), 1.9e6 * (rng.float() - 0.5))
  (long, short, tilt) = (1 + 240 * rng.float().powi(4), 1 + 9 * rng.float(), tau * rng.float())
  count = 3 + rng.below(14)
  bends = List.filled_by(count, i => {
    angle = tau * (F64(i) + 0.9 * rng.float()) / F64(count)
    (u, v) = (long * angle.cos(), short * angle.sin())
    (east + u * tilt.cos() - v * tilt.sin(), north + u * tilt.sin() + v * tilt.cos())
  })

  var ring = List<(F64, F64)>()
  for i, (x, y) in bends {
    (next_x, next_y) = bends[(i + 1) % count]
    ring.push((x, y))
    for along in List.filled_by(rng.below(4), _ => rng.float().powi(4)).sorted_by(it => it) {
      ring.push((x + along * (next_x - x), y + along * (next_y - y)))
    }
  }

  if rng.below(2) == 0 { ring.reverse() }
  ring
}

// How far the ring goes in a direction.
fn extent(ring: [(F64, F64)], angle: F64) -> F64 {
  ring.map(((x, y)) => x * angle.cos() + y * angle.sin()).sorted_by(it => -it)[0]
}

test "every convex outline is accepted, and keeps its shape to the millimeter" (seed: u64) {
  var rng = random.new(seed)
  sent = random_convex_ring(edit rng)
  kept = Outline.from_meters(sent).in_meters().map(((x, y)) => (F64(x), F64(y)))
  for step in 0..100 {
    angle = tau * F64(step) / 100
    expect (extent(kept, angle) - extent(sent, angle)).abs() < 0.00071
  }
}

fn tilted(ring: [(F64, F64)], tilt: F64) -> List<(F64, F64)> {
  ring.map(((u, v)) => (u * tilt.cos() - v * tilt.sin(), u * tilt.sin() + v * tilt.cos()))
}

// Rounding can make a dent 1.42 mm shallower.
test "a dent that's just past the limit is refused, however the outline is tilted" {
  (tilt, size) = (tau * F64(each(0..50)) / 50, each(4.0, 350))
  dented = [(0.0, 0.0), (size / 3, 0.0215), (size, 0.0), (size, size), (0.0, size)]
  expect Outline.from_meters(tilted(dented, tilt)) fails :not_convex
}

// As an editor that keeps this many decimal places writes it.
fn written(ring: [(F64, F64)], places: Int) -> List<(F64, F64)> {
  scale = F64(10.pow(places))
  ring.map(((x, y)) => ((x * scale).round() / scale, (y * scale).round() / scale))
}

fn distance_to_walls(ring: [(F64, F64)], x: F64, y: F64) -> F64 {
  var nearest = F64.infinity()
  for i, (ax, ay) in ring {
    (bx, by) = ring[(i + 1) % ring.size]
    (dx, dy) = (bx - ax, by - ay)
    along = (((x - ax) * dx + (y - ay) * dy) / max(dx * dx + dy * dy, 1e-18)).clamp(0, 1)
    nearest = min(nearest, (x - ax - along * dx).hypot(y - ay - along * dy))
  }

  nearest
}

fn expect_walls_near(ring: [(F64, F64)], other: [(F64, F64)]) {
  for i, (ax, ay) in ring {
    (bx, by) = ring[(i + 1) % ring.size]
    for step in 0..16 {
      along = F64(step) / 16
      expect distance_to_walls(other, ax + along * (bx - ax), ay + along * (by - ay)) < 0.02071
    }
  }
}

// It's convex, and each wall is within 2 cm of the other ring's, give or take rounding.
fn expect_as_drawn(stored: Outline, sent: [(F64, F64)]) {
  for i, a in stored.corners {
    b = stored.corners[(i + 1) % stored.corners.size]
    expect stored.corners.all(c => (b.x - a.x) * (c.y - a.y) >= (b.y - a.y) * (c.x - a.x))
  }

  kept = stored.in_meters().map(((x, y)) => (F64(x), F64(y)))
  expect_walls_near(kept, sent)
  expect_walls_near(sent, kept)
}

// The same ring, from any of its corners and in either direction.
fn retraced(edit rng: random.Rng, ring: [(F64, F64)]) -> List<(F64, F64)> {
  first = rng.below(ring.size)
  turned = List.filled_by(ring.size, i => ring[(first + i) % ring.size])
  if rng.below(2) == 0 { turned } else { turned.reversed() }
}

// Each wall has up to nine more corners along it, which are up to `dent` inside it.
fn random_house(edit rng: random.Rng, dent: F64) -> List<(F64, F64)> {
  (width, depth) = (2 + 340 * rng.float().powi(4), 2 + 20 * rng.float())
  bends = [(0.0, 0.0), (width, 0.0), (width * (0.5 + rng.float() / 2), depth), (0.0, depth)]
  var ring = List<(F64, F64)>()
  for i, (x, y) in bends {
    (dx, dy) = (bends[(i + 1) % 4].0 - x, bends[(i + 1) % 4].1 - y)
    ring.push((x, y))
    for tenth in 1..10 {
      if rng.below(3) > 0 { continue }
      (along, inward) = (F64(tenth) / 10, dent * rng.float() / dx.hypot(dy))
      ring.push((x + along * dx - inward * dy, y + along * dy + inward * dx))
    }
  }

  (east, north) = (1.9e6 * (rng.float() - 0.5), 1.9e6 * (rng.float() - 0.5))
  retraced(edit rng, tilted(ring, tau * rng.float()).map(((x, y)) => (east + x, north + y)))
}

test "a house with corners along its walls is accepted, however an editor writes them" (seed: u64) {
  var rng = random.new(seed)
  for (places, dent) in [(2, 0.0), (3, 0.0), (4, 0.0), (3, 0.018), (9, 0.018)] {
    sent = written(random_house(edit rng, dent), places)
    expect_as_drawn(Outline.from_meters(sent), sent)
  }
}

// Each corner is near some wall of a house or a sliver, so the hull alone says little.
test "whatever is accepted is stored convex, with its walls where they were drawn" (seed: u64) {
  var rng = random.new(seed)
  for _ in 0..100 {
    depth = [0.03, 0.1, 6][rng.below(3)]
    var ring = [(0.0, 0.0), (8.0, 0.0), (8.0, depth), (0.0, depth)].map(it => it)
    for _ in 0..1 + rng.below(3) {
      (along, inward) = (rng.float(), 0.025 * rng.float())
      near_walls = [
        (8 * along, inward),
        (8 * along, depth - inward),
        (inward, depth * along),
        (8 - inward, depth * along),
      ]

      ring.insert(rng.below(ring.size), near_walls[rng.below(4)])
    }

    sent = retraced(edit rng, tilted(ring, tau * rng.float()))
    stored = Outline.from_meters(sent) catch _ { continue }
    expect_as_drawn(stored, sent)
  }
}

test "the limit on a dent is exact on a slanted wall, and a wall may have several" {
  house = Outline.from_meters([(0, 0), (8, 6), (0, 9)])
  expect Outline.from_meters([(0, 0), (3.988, 3.016), (8, 6), (0, 9)]) == house
  expect Outline.from_meters([(0, 0), (3.988, 3.017), (8, 6), (0, 9)]) fails :not_convex

  // Each corner is within 2 cm of the line between its neighbors.
  bowed: List<(F64, F64)> = [(0, 0), (1, 0.019), (2, 0.025), (3, 0.019), (4, 0), (4, 4), (0, 4)]
  expect Outline.from_meters(bowed) fails :not_convex

  stepped: List<(F64, F64)> = [
    (0, 0),
    (1, 0),
    (0.99, 0.02),
    (3, 0.02),
    (3, 0),
    (4, 0),
    (4, 4),
    (0, 4),
  ]
  expect Outline.from_meters(stepped) == Outline.from_meters(square)
}

test "a dented outline's corners are counted as they were sent" {
  house: List<(F64, F64)> = [(0, 0), (2, 0.01), (4, 0), (4, 4), (0, 4)]
  bunch = List.filled_by(60, i => (0.0, F64(60 - i) / 1e6))
  expect Outline.from_meters(house + bunch[1..] + [(0, 0)]) == Outline.from_meters(square)
  expect Outline.from_meters(house + bunch) fails :too_many_corners
}

// Every corner of these is within 2 cm of the hull.
test "walls that cross, double back or reach across the house are refused at any tilt" {
  rest: List<(F64, F64)> = [(8, 0), (8, 6), (0, 6)]
  folded: List<(F64, F64)> = [(0, 0), (5, 0), (3, each(0.0, 0.01))]
  looped: List<(F64, F64)> = [(0, 0), (4.005, 0.005), (4, 0.015), (3.995, 0.005)]
  notched: List<(F64, F64)> = [(0, 0), (4, 5.99)]
  twisted: List<(F64, F64)> = [(0, 0), (3, 0.018), (8, 0), (8, 0.03), (3, 0.012), (0, 0.03)]
  thin_ell: List<(F64, F64)> = [(0, 0), (8, 0), (8, 0.01), (0.01, 0.01), (0.01, 6), (0, 6)]
  second_lap: List<(F64, F64)> = [(0.01, 0.01), (3.99, 0.01), (3.99, 3.99), (0.01, 3.99)]
  for ring in [
    folded + rest,
    looped + rest,
    notched + rest,
    twisted,
    thin_ell,
    square + second_lap,
  ] {
    for step in 0..50 {
      sent = tilted(ring, tau * F64(step) / 50)
      expect Outline.from_meters(sent) fails :not_convex
      expect Outline.from_meters(sent.reversed()) fails :not_convex
    }
  }

  retracing: List<(F64, F64)> = [(0, 0), (5, 0), (4.999, 0)]
  whisker: List<(F64, F64)> = [(0, 0), (4, 0), (4, 0.01), (4, 0)]
  for ring in [retracing, whisker] { expect Outline.from_meters(ring + rest) fails :not_convex }
}
