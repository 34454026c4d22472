// The terms that the claims about shifts use. None of this runs.
part of shift

// Enough different buildings vote for about this offset, each with a different outline, and those
// are more than half of the outlines that vote at all.
pub spec fn is_agreed(shift: Shift, votes: [Vote], policy: Policy) -> Bool {
  has_quorum(shift, policy)
    and 2 * shift.agreeing.size > voter_count(votes)
    and every vote in shift.agreeing { votes.has(vote) }
}

pub spec fn has_quorum(shift: Shift, policy: Policy) -> Bool {
  shift.agreeing.size >= policy.min_agreeing
    and is_one_to_one(shift.agreeing)
    and every vote in shift.agreeing { is_near(vote.offset, shift.offset, policy) }
}

// The shift is within the map's reach, and this many of the votes agree with it.
spec fn is_supported(shift: Shift, votes: [Vote], policy: Policy, needed: Int) -> Bool {
  shift.offset.is_at_most(policy.max_shift.units)
    and shift.agreeing.size >= needed
    and is_one_to_one(shift.agreeing)
    and every vote in shift.agreeing {
      votes.has(vote) and is_near(vote.offset, shift.offset, policy)
    }
}

spec fn are_in_reach(starts: [Point], votes: [Vote], policy: Policy) -> Bool {
  (every start in starts { start.is_at_most(policy.max_shift.units) })
    and every vote in votes { vote.offset.is_at_most(policy.max_shift.units) }
}

// As drawn, the pair shares over a quarter of the smaller shape, and more than neighbors may.
spec fn lies_well_over(
  vote: Vote,
  outlines: [Outline],
  buildings: [Outline],
  policy: Policy,
) -> Bool {
  outline = outlines.get(vote.outline) else return false
  building = buildings.get(vote.building) else return false
  Overlap { shared, smaller, .. } = Overlap(outline, building)
  100 * shared > max(25, policy.allowed_overlap_percent) * smaller
}

// Once the batch has moved, the pair's building shares over a quarter of the smaller shape with an
// outline that isn't the pair's.
spec fn has_second_outline(
  vote: Vote,
  offset: Point,
  outlines: [Outline],
  buildings: [Outline],
) -> Bool {
  building = buildings.get(vote.building) else return false
  any i, outline in outlines {
    Overlap { shared, smaller, .. } = Overlap(outline.moved(offset), building)
    i != vote.outline and 100 * shared > 25 * smaller
  }
}
