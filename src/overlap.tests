import random
import ./shapes { block, plain_shared_area, ring_of }

test "neighbors that share a wall or a corner don't overlap at all" {
  house = block(0, 0, 10, 10)
  expect not clash(house, each(block(10, 0, 5, 10), block(10, 10, 5, 5), block(2, -3, 3, 3)), 0)

  lower = Outline.from_meters([(0, 0), (7, 0), (7, 3.001)])
  upper = Outline.from_meters([(0, 0), (7, 3.001), (0, 5)])
  expect not clash(lower, upper, 0)
}

test "exactly the allowed share is allowed, and a millimeter more isn't" {
  house = block(0, 0, 10, 10)
  expect not clash(house, block(9, 0, 10, 10), 10)
  expect clash(house, block(8.999, 0, 10, 10), 10)
  expect clash(house, block(9.999, 9.999, 10, 10), 0)
}

test "the share is of the smaller outline, so a shed can't hide inside a hall" {
  expect clash(block(0, 0, 100, 100), block(40, 40, 2, 2), 50)
}

test "walls can cross with no corner inside the other outline" {
  expect Overlap(block(0, 4, 10, 2), block(4, 0, 2, 10)).shared == 2 * 2_000 * 2_000
}

// The convex hull of some points on a grid of `steps` by `steps`, with the corners that lie along
// its walls. On a small grid, walls and corners often coincide.
fn random_outline(edit rng: random.Rng, steps: Int, step: Int) -> Outline {
  require steps >= 2

  loop {
    var points = List.filled_by(3 + rng.below(10), _ => (rng.below(steps), rng.below(steps)))
    points.sort()
    points.dedup()
    corners = half_hull(points) + half_hull(points.reversed())
    return Outline.new(corners.map(((x, y)) => Point { x: x * step, y: y * step })) catch _ {
      continue
    }
  }
}

fn half_hull(points: [(Int, Int)]) -> List<(Int, Int)> {
  var hull = List<(Int, Int)>()
  for (x, y) in points {
    while hull.last_items(2) is [(ax, ay), (bx, by)]
        and (bx - ax) * (y - ay) < (by - ay) * (x - ax) {
      _ = hull.pop()
    }

    hull.push((x, y))
  }

  hull
}

test "the area agrees with plain clipping, in either order and anywhere on the map" (seed: u64) {
  var rng = random.new(seed)
  for (steps, step) in [(4, 1), (5, 1_000), (9, 7), (500_001, 1)] {
    for _ in 0..20 {
      (a, b) = (random_outline(edit rng, steps, step), random_outline(edit rng, steps, step))
      shared = Overlap(a, b).shared

      // The slack is for the model's floats.
      rounded_up_by = F64(shared) - 2 * plain_shared_area(ring_of(a), ring_of(b))
      slack = if steps < 10 { 1e-6 } else { 1e-3 }
      expect -slack < rounded_up_by < if steps < 10 { 1 - slack } else { 1 + slack }

      far = Point { x: 999_000_000, y: -999_000_000 }
      expect Overlap(b, a).shared == shared and Overlap(a.moved(far), b.moved(far)).shared == shared
      expect Overlap(a, a).shared == a.double_area
    }
  }
}
