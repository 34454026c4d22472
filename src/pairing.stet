// Pairs outlines off with buildings, so that neither is counted twice. Where votes compete for one
// of them, each of these settles it in its own way:
// - `first_pairs` goes by the order of the votes.
// - `nearest_pairs` goes by how near they are to an offset.
// - `first_choice_pairs` does too, but gives no outline its second choice.
// - `most_pairs` moves outlines to other buildings to make room.
//
// Measuring whether two shapes look alike is slow, and a dense camp can have a million candidates
// within a wide tolerance. So `counts` is only asked about one that there's a use for.
import ./plane { Point }
import ./policy { Policy }
import ./voting { is_near, is_one_to_one, nearest_first, Vote }

pub fn every_vote_counts(_: Vote) -> Bool { true }

// Takes the votes that count in their order, and skips any whose outline or building is taken.
pub fn first_pairs(votes: [Vote], counts: fn(Vote) -> Bool = every_vote_counts) -> List<Vote> {
  claim is_one_to_one(result)
  claim every pair in result { votes.has(pair) }

  var pairs = List<Vote>(), outlines = Set<Size>(), buildings = Set<Size>()
  for vote in votes {
    invariant every it in pairs { outlines.has(it.outline) and buildings.has(it.building) }

    if outlines.has(vote.outline) or buildings.has(vote.building) or not counts(vote) { continue }
    outlines.add(vote.outline)
    buildings.add(vote.building)
    pairs.push(vote)
  }

  pairs
}

// Each outline goes with the nearest look-alike that's still free, within the tolerance of the
// offset.
pub fn nearest_pairs(
  votes: [Vote],
  offset: Point,
  policy: Policy,
  counts: fn(Vote) -> Bool = every_vote_counts,
) -> List<Vote> {
  claim is_one_to_one(result)
  claim every vote in result { votes.has(vote) and is_near(vote.offset, offset, policy) }

  first_pairs(nearest_first(votes, offset, policy), counts)
}

// Each outline goes with its nearest look-alike, or with none if a nearer outline has that one. An
// outline's votes have to be next to each other.
pub fn first_choice_pairs(votes: [Vote], offset: Point, policy: Policy) -> List<Vote> {
  choices = votes.chunks_by(vote => vote.outline).filter_map(own => {
    own.min_by(vote => vote.offset.minus(offset).length_squared())
  })

  nearest_pairs(choices, offset, policy)
}

// As many of the votes that count as can each have an outline and a building of their own.
pub fn most_pairs(votes: [Vote], counts: fn(Vote) -> Bool = every_vote_counts) -> List<Vote> {
  by_outline = votes.group_by(vote => vote.outline)
  var pairing = Pairing {}
  for outline, _ in by_outline {
    // A search that fails changes nothing, so its dead ends are still dead for the next outline.
    if pairing.add(outline, by_outline, counts) { pairing.searched = Set() }
  }

  pairing.by_building.values()
}

type Pairing { by_building: Map<Size, Vote> = Map(), searched: Set<Size> = Set() }

// Gives the outline a free building, or else one whose outline can move to another.
fn Pairing.add(
  edit self,
  outline: Size,
  by_outline: Map<Size, List<Vote>>,
  counts: fn(Vote) -> Bool,
) -> Bool {
  for vote in by_outline[outline] {
    if @by_building.has(vote.building) or not counts(vote) { continue }
    @by_building[vote.building] = vote
    return true
  }

  for vote in by_outline[outline] {
    if @searched.has(vote.building) { continue }
    holder = @by_building.get(vote.building)?.outline else continue
    if not counts(vote) { continue }
    @searched.add(vote.building)

    // allow(may-not-terminate): each level searches another outline's building, of at most 1,000.
    if @add(holder, by_outline, counts) {
      @by_building[vote.building] = vote
      return true
    }
  }

  false
}
