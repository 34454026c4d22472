// Measures how much two outlines overlap.
import ./fractions { Fraction }
import ./outline { corner_after, Outline }
import ./plane { Point, turn }
import ./policy { AllowedPercent }

// Each of these is a doubled area in square millimeters.
pub data Overlap { shared: Int, smaller: Int, larger: Int }

// The shared area is worked out exactly and then rounded up, so it's never too low, and it's 0
// just when the outlines are apart or only touch.
pub fn Overlap.new(a: Outline, b: Outline) -> Overlap {
  Overlap {
    shared: shared_double_area(a, b),
    smaller: min(a.double_area, b.double_area),
    larger: max(a.double_area, b.double_area),
  }
}

// Above half, so that half of a building doesn't pass for the whole of it.
const match_percent = 60

// The ground that either outline covers.
pub fn Overlap.combined(self) -> Int { @smaller + @larger - @shared }

// Whether the two are near enough the same to be tracings of one building.
pub fn Overlap.is_match(self) -> Bool { 100 * @shared >= match_percent * @combined() }

// Whether the two would match if the smaller lay wholly inside the larger.
pub fn sizes_can_match(a: Outline, b: Outline) -> Bool {
  100 * min(a.double_area, b.double_area) >= match_percent * max(a.double_area, b.double_area)
}

// Whether the two overlap beyond the allowed share, and so can't both be on a map.
pub fn clash(a: Outline, b: Outline, allowed: AllowedPercent) -> Bool {
  // Neither outline has more than the allowed share of itself under the other, unless they clash.
  claim if not result and a.double_area > 0 and b.double_area > 0 {
    shared = shared_double_area(a, b)
    100 * shared <= allowed * a.double_area and 100 * shared <= allowed * b.double_area
  }

  // A true neighbor doesn't clash.
  claim if result {
    shared = shared_double_area(a, b)
    100 * shared > allowed * a.double_area or 100 * shared > allowed * b.double_area
  }

  a.bounds.overlaps(b.bounds)
    and 100 * shared_double_area(a, b) > i128(allowed) * min(a.double_area, b.double_area)
}

// `clash` for claims, in which the order of the two can't matter. That it never does to `clash`
// itself is only tested.
pub spec fn overlap_too_much(a: Outline, b: Outline, allowed: AllowedPercent) -> Bool {
  a.bounds.shares_ground(b.bounds) and may_clash(a, b, allowed) and may_clash(b, a, allowed)
}

// A pair that can't be measured without a panic counts as clashing.
pub spec fn may_clash(a: Outline, b: Outline, allowed: AllowedPercent) -> Bool {
  if clash(a, b, allowed) returns clashes { clashes }
}

// Two outlines that may both be on a map still may once its allowed share is raised.
pub proof fn more_is_allowed(
  a: Outline,
  b: Outline,
  lower: AllowedPercent,
  higher: AllowedPercent,
) {
  require lower <= higher
  claim if overlap_too_much(a, b, higher) { overlap_too_much(a, b, lower) }
}

// The shared region is bounded by the parts of each outline's walls that lie inside the other. Its
// area is the sum of the triangles that those parts make with any one point, in any order.
fn shared_double_area(a: Outline, b: Outline) -> Int {
  if not a.bounds.overlaps(b.bounds) { return 0 }
  if is_behind_a_wall(a, b) or is_behind_a_wall(b, a) { return 0 }

  apex = a.corners[0]
  fractions.ceiling_of_sum(
    triangles_inside(a, b, apex, counts_common_walls: true)
      + triangles_inside(b, a, apex, counts_common_walls: false)
  )
}

fn is_behind_a_wall(walled: Outline, other: Outline) -> Bool {
  for i, start in walled.corners {
    end = corner_after(walled.corners, i)
    if other.corners.all(corner => turn(start, end, corner) <= 0) { return true }
  }

  false
}

// A stretch of wall that both outlines have must be counted for only one of them.
fn triangles_inside(
  walled: Outline,
  window: Outline,
  apex: Point,
  counts_common_walls: Bool,
) -> List<Fraction> {
  var triangles = List<Fraction>()
  for i, start in walled.corners {
    end = corner_after(walled.corners, i)
    (enters, leaves) = part_inside(start, end, window, counts_common_walls) else continue
    whole = turn(apex, start, end)
    triangles.extend([leaves.times(whole), enters.times(-whole)])
  }

  triangles
}

// Where a wall enters and leaves the window, as fractions of the way from `start` to `end`.
fn part_inside(
  start: Point,
  end: Point,
  window: Outline,
  counts_common_walls: Bool,
) -> (Fraction, Fraction)? {
  var enters = Fraction(0, 1), leaves = Fraction(1, 1)
  for i, corner in window.corners {
    next = corner_after(window.corners, i)
    (start_depth, end_depth) = (turn(corner, next, start), turn(corner, next, end))
    if start_depth == 0 and end_depth == 0 {
      if not counts_common_walls { return none }
    } else if start_depth <= 0 and end_depth <= 0 {
      return none
    } else if start_depth < 0 {
      crossing = Fraction(-start_depth, end_depth - start_depth)
      if enters.is_below(crossing) { enters = crossing }
    } else if end_depth < 0 {
      crossing = Fraction(start_depth, start_depth - end_depth)
      if crossing.is_below(leaves) { leaves = crossing }
    }
  }

  if enters.is_below(leaves) { (enters, leaves) } else { none }
}
