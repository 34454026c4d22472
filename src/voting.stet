// Pairs outlines with the buildings that they may be tracings of. Each pair votes for the offset
// between its centers. Tracings of the same buildings vote together, while chance likenesses
// scatter.
part voting_spec

import ./outline { Outline }
import ./overlap { Overlap }
import ./plane { Point }
import ./policy { Policy }

// `outline` and `building` are positions in the lists that were searched. `offset` is from the
// outline's center to the building's.
pub data Vote { outline: Size, building: Size, offset: Point }

// In a dense camp, a long `max_shift` would otherwise pair each tent with hundreds of others.
const max_compared = 32

// The look-alikes within `max_shift` of each outline. An outline's votes are next to each other.
pub fn collect_votes(outlines: [Outline], buildings: [Outline], policy: Policy) -> List<Vote> {
  claim every vote in result { is_look_alike(vote, outlines, buildings, policy) }
  claim every vote in result { vote.offset.is_at_most(policy.max_shift.units) }

  (centers, reach) = (buildings.map(building => building.center()), policy.max_shift.units)
  var votes = List<Vote>()
  for i, outline in outlines {
    invariant every vote in votes { is_look_alike(vote, outlines, buildings, policy) }

    var candidates = List<Vote>()
    add_candidates(edit candidates, i, outline, buildings, centers, plane.origin, reach)
    candidates.sort_by(vote => vote.offset.length_squared())
    for vote in candidates.first_items(max_compared) {
      if looks_alike(vote, outlines, buildings) { votes.push(vote) }
    }
  }

  votes
}

// All of the candidates within the tolerance of an offset, however long that is. They aren't votes
// until `looks_alike` has measured them.
pub fn candidates_near(
  offset: Point,
  outlines: [Outline],
  buildings: [Outline],
  policy: Policy,
) -> List<Vote> {
  (centers, reach) = (buildings.map(building => building.center()), policy.shift_tolerance.units)
  var candidates = List<Vote>()
  for i, outline in outlines {
    add_candidates(edit candidates, i, outline, buildings, centers, offset, reach)
  }

  candidates
}

// Pairs the outline at `position` with each building of about its size, if the offset between them
// is within `reach` of this one. `centers` are the buildings'.
fn add_candidates(
  edit pairs: List<Vote>,
  position: Size,
  outline: Outline,
  buildings: [Outline],
  centers: [Point],
  offset: Point,
  reach: Int,
) {
  claim every pair in pairs {
    (old pairs).has(pair)
      or (pair.outline == position
        and pair.building < centers.size
        and pair.offset == centers[pair.building].minus(outline.center())
        and pair.offset.is_within(reach, offset))
  }

  from = outline.center()
  for building, to in centers {
    own = to.minus(from)
    if own.is_within(reach, offset) and overlap.sizes_can_match(outline, buildings[building]) {
      pairs.push(Vote { outline: position, building, offset: own })
    }
  }
}

pub fn looks_alike(pair: Vote, outlines: [Outline], buildings: [Outline]) -> Bool {
  Overlap(outlines[pair.outline].moved(pair.offset), buildings[pair.building]).is_match()
}

// The votes within the tolerance of the offset, in their order.
pub fn votes_near(votes: [Vote], offset: Point, policy: Policy) -> List<Vote> {
  claim every vote in result { votes.has(vote) and is_near(vote.offset, offset, policy) }

  votes.filter(vote => vote.offset.is_within(policy.shift_tolerance.units, offset))
}

// The same votes, from the nearest. Equals keep their order, which is their outlines'.
pub fn nearest_first(votes: [Vote], offset: Point, policy: Policy) -> List<Vote> {
  claim every vote in result {
    votes.has(vote) and vote.offset.is_beside(offset, policy.shift_tolerance.units)
  }

  claim every vote in result { is_near(vote.offset, offset, policy) }

  var near = votes_near(votes, offset, policy)
  near.sort_by_int(vote => vote.offset.minus(offset).length_squared())
  near
}

pub fn count_voters(votes: [Vote]) -> Size {
  claim result == voter_count(votes)

  var voters = Set<Size>()
  for at, vote in votes {
    invariant every outline: Size {
      voters.has(outline) == any it in votes[..at] { it.outline == outline }
    }

    voters.add(vote.outline)
  }

  voters.size
}

// More votes come first, and then a shorter offset.
pub fn rank(offset: Point, vote_count: Size) -> (Int, Int, Int, Int) {
  (-vote_count, offset.length_squared(), offset.x, offset.y)
}
