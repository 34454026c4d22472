// Finds the offsets that votes crowd around, for a search to start from. The plane is divided into
// squares as wide as the tolerance, and a square's crowd is the votes in and beside it.
import ./centering { median, middle_near }
import ./pairing { first_choice_pairs, first_pairs, most_pairs }
import ./plane { Point }
import ./policy { Policy }
import ./voting { rank, Vote, votes_near }

// A square goes by its low corner.
pub type Crowds { policy: Policy, by_square: Map<Point, List<Vote>> }

pub spec fn Crowds.are_of(self, votes: [Vote], policy: Policy) -> Bool {
  @policy == policy and every _, crowd in @by_square {
    every vote in crowd { votes.has(vote) }
  }
}

pub fn Crowds.new(votes: [Vote], policy: Policy) -> Crowds {
  claim result.are_of(votes, policy)

  width = policy.shift_tolerance.units
  var by_square = Map<Point, List<Vote>>()
  for vote in votes {
    corner = corner_of(vote.offset, width)
    for x in -1..=1 {
      for y in -1..=1 {
        by_square.get_or_insert(corner.plus(Point { x: x * width, y: y * width }), []).push(vote)
      }
    }
  }

  Crowds { policy, by_square }
}

fn corner_of(offset: Point, width: Int) -> Point {
  offset.minus(Point { x: offset.x.floor_mod(width), y: offset.y.floor_mod(width) })
}

// The votes within the tolerance of a start, which has some.
pub fn Crowds.around(self, start: Point) -> List<Vote> {
  votes_near(@by_square[corner_of(start, @policy.shift_tolerance.units)], start, @policy)
}

// Every start that `needed` buildings agree on, best first. These may become shifts, so they're
// kept within `max_shift`, and their votes are paired off in the quick ways that a shift's are.
pub fn Crowds.all_starts(self, needed: Int) -> List<Point> {
  claim every start in result { start.is_at_most(@policy.max_shift.units) }

  reach = @policy.max_shift.units
  var found = List<(Point, Size)>()
  for corner, crowd in @by_square {
    invariant every (start, _) in found { start.is_at_most(reach) }

    if crowd.size < needed { continue }
    for Point { x, y } in @offsets_to_try(corner, crowd) {
      start = Point { x: x.clamp(-reach, reach), y: y.clamp(-reach, reach) }
      near = votes_near(crowd, start, @policy)
      if near.size < needed { continue }

      // An outline's first vote may take a building that a nearer outline needs.
      var count = first_pairs(near).size
      if count < needed { count = first_choice_pairs(near, start, @policy).size }
      if count >= needed { found.push((start, count)) }
    }
  }

  found.sort_by(((start, count)) => rank(start, count))
  found.map(((start, _)) => start)
}

// The one start that the most buildings agree on, if `needed` do, and the middle of its votes. It
// raises a doubt, so no way of pairing off may be missed. Equals are ranked by their middles, since
// the starts are too coarse to tell which crowd is nearer.
pub fn Crowds.best_start(self, needed: Size) -> (Point, Point)? {
  var found = List<(Point, Point, Size)>(), most = needed
  for corner, crowd in @by_square {
    if count_if_at_least(most, crowd) is none { continue }
    for start in @offsets_to_try(corner, crowd) {
      near = votes_near(crowd, start, @policy)
      most = count_if_at_least(most, near) else continue
      found.push((start, middle_near(start, near, @policy), most))
    }
  }

  (start, middle, _) = try found.min_by(((_, middle, count)) => rank(middle, count))
  (start, middle)
}

// How many buildings can each have a vote from a different outline.
fn count_if_at_least(needed: Size, votes: [Vote]) -> Size? {
  if votes.size < needed { return none }
  count = most_pairs(votes).size
  if count >= needed { count } else { none }
}

// Offsets are tried this many times across the tolerance, so one is within a tenth of it of any
// shift, give or take a millimeter.
const grid_size = 8

// A grid over the square, and the middle of its crowd, which may suit votes that only just agree.
fn Crowds.offsets_to_try(self, corner: Point, crowd: [Vote]) -> List<Point> {
  width = @policy.shift_tolerance.units
  var offsets = List.filled_by(grid_size * grid_size, i => {
    corner.plus(Point {
      x: i % grid_size * width / grid_size,
      y: i / grid_size * width / grid_size,
    })
  })

  points = crowd.map(vote => vote.offset)
  rough = median(points)
  core = points.filter(point => point.is_within(width, rough))
  if not core.is_empty() { offsets.push(median(core)) }
  offsets
}
