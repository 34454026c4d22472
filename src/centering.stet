// Centers a shift on its votes. Every search has a `start`, which is an offset that some votes are
// near, and prefers their median to it.
import ./pairing { every_vote_counts, nearest_pairs }
import ./plane { Point }
import ./policy { Policy }
import ./voting { Vote }

// The median of the votes near `start`. Each outline and building has one, and the nearest go
// first, since the middle of an outline's two look-alikes fits neither.
pub fn middle_near(
  start: Point,
  votes: [Vote],
  policy: Policy,
  counts: fn(Vote) -> Bool = every_vote_counts,
) -> Point {
  claim result.is_beside(start, policy.shift_tolerance.units)

  pairs = nearest_pairs(votes, start, policy, counts)
  if pairs.is_empty() { start } else { median(pairs.map(pair => pair.offset)) }
}

pub fn median(points: [Point]) -> Point {
  require not points.is_empty()
  claim every limit: Int {
    if every point in points { point.is_at_most(limit) } { result.is_at_most(limit) }
  }

  claim every center: Point {
    every limit: Int {
      if every point in points { point.is_beside(center, limit) } {
        result.is_beside(center, limit)
      }
    }
  }

  (xs, ys) = (points.map(point => point.x).sorted(), points.map(point => point.y).sorted())
  (lower, upper) = ((points.size - 1) / 2, points.size / 2)
  Point { x: (xs[lower] + xs[upper]) / 2, y: (ys[lower] + ys[upper]) / 2 }
}

const steps_back = 8

// The median of a lopsided crowd may be too far from votes that are needed. So a search tries these
// offsets in turn, which go in even steps from `middle`, the first, to `start`, the last.
pub fn way_back(middle: Point, start: Point) -> List<Point> {
  claim result.size == steps_back + 1
  claim every limit: Int {
    if middle.is_at_most(limit) and start.is_at_most(limit) {
      every offset in result { offset.is_at_most(limit) }
    }
  }

  claim every limit: Int {
    if middle.is_beside(start, limit) {
      every offset in result { offset.is_beside(start, limit) }
    }
  }

  List.filled_by(steps_back + 1, step => part_way(middle, start, step))
}

fn part_way(from: Point, to: Point, step: Int) -> Point {
  proved require 0 <= step <= steps_back
  claim every limit: Int {
    if from.is_at_most(limit) and to.is_at_most(limit) { result.is_at_most(limit) }
  }

  claim every limit: Int {
    if from.is_beside(to, limit) { result.is_beside(to, limit) }
  }

  Point {
    x: (from.x * (steps_back - step) + to.x * step) / steps_back,
    y: (from.y * (steps_back - step) + to.y * step) / steps_back,
  }
}
