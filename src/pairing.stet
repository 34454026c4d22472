// Pairs outlines off with buildings, so that neither is counted twice.
//
// Measuring whether two shapes look alike is slow, and a dense camp can have a million pairs within
// a wide tolerance. So `counts` is only asked about a vote that there's a use for.
import ./voting { Vote }

// Takes the votes that count in their order, and skips any whose outline or building is taken.
pub fn first_pairs(votes: [Vote], counts: fn(Vote) -> Bool) -> List<Vote> {
  claim every pair in result { votes.has(pair) }

  var pairs = List<Vote>(), outlines = Set<Size>(), buildings = Set<Size>()
  for vote in votes {
    if outlines.has(vote.outline) or buildings.has(vote.building) or not counts(vote) { continue }
    outlines.add(vote.outline)
    buildings.add(vote.building)
    pairs.push(vote)
  }

  pairs
}

// As many of the votes that count as can each have an outline and a building of their own.
pub fn most_pairs(votes: [Vote], counts: fn(Vote) -> Bool) -> List<Vote> {
  by_outline = votes.group_by(vote => vote.outline)
  var pairing = Pairing {}
  for outline, _ in by_outline {
    // A search that fails changes nothing, so its dead ends are still dead for the next outline.
    if pairing.add(outline, by_outline, counts) { pairing.searched = Set() }
  }

  pairing.by_building.values()
}

type Pairing { by_building: Map<Size, Vote> = Map(), searched: Set<Size> = Set() }

// Gives the outline a free building, or else one whose outline can move to another.
fn Pairing.add(
  edit self,
  outline: Size,
  by_outline: Map<Size, List<Vote>>,
  counts: fn(Vote) -> Bool,
) -> Bool {
  for vote in by_outline[outline] {
    if @by_building.has(vote.building) or not counts(vote) { continue }
    @by_building[vote.building] = vote
    return true
  }

  for vote in by_outline[outline] {
    if @searched.has(vote.building) { continue }
    holder = @by_building.get(vote.building)?.outline else continue
    if not counts(vote) { continue }
    @searched.add(vote.building)

    // allow(may-not-terminate): each level searches another outline's building, of at most 1,000.
    if @add(holder, by_outline, counts) {
      @by_building[vote.building] = vote
      return true
    }
  }

  false
}
