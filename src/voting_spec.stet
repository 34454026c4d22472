// The terms that claims use of votes. None of this runs.
part of voting

// The offset is at most `max_shift` long, and the pair looks alike.
pub spec fn is_look_alike(
  vote: Vote,
  outlines: [Outline],
  buildings: [Outline],
  policy: Policy,
) -> Bool {
  (offset, reach) = (vote.offset, policy.max_shift.units)
  offset.x * offset.x + offset.y * offset.y <= reach * reach
    and is_matched_pair(vote, outlines, buildings)
}

// The offset puts the outline's center on the building's. There the two share 60% of the ground
// that they cover.
pub spec fn is_matched_pair(vote: Vote, outlines: [Outline], buildings: [Outline]) -> Bool {
  outline = outlines.get(vote.outline) else return false
  building = buildings.get(vote.building) else return false
  (from, to, offset) = (outline.center(), building.center(), vote.offset)
  if offset.x != to.x - from.x or offset.y != to.y - from.y { return false }
  shared = Overlap(outline.moved(offset), building).shared
  100 * shared >= 60 * (outline.double_area + building.double_area - shared)
}

pub spec fn is_one_to_one(votes: [Vote]) -> Bool {
  every j in 0..votes.size {
    every i in 0..j {
      votes[i].outline != votes[j].outline and votes[i].building != votes[j].building
    }
  }
}

pub spec fn is_near(a: Point, b: Point, policy: Policy) -> Bool {
  (a.x - b.x) * (a.x - b.x) + (a.y - b.y) * (a.y - b.y)
    <= policy.shift_tolerance.units * policy.shift_tolerance.units
}

// How many different outlines have a vote.
pub spec fn voter_count(votes: [Vote]) -> Int {
  last = votes.last() else return 0
  earlier = votes[..votes.size - 1]
  voter_count(earlier) + if any vote in earlier { vote.outline == last.outline } { 0 } else { 1 }
}
