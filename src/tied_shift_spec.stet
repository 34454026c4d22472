// The terms that the claims about ties use. None of this runs.
part of tied_shift

// Different buildings agree, each with its own look-alike, and no covered building is left out.
pub spec fn Tied.is_fairly_counted(
  self,
  outlines: [Outline],
  buildings: [Outline],
  policy: Policy,
) -> Bool {
  is_one_to_one(@shift.agreeing)
    and (every vote in @shift.agreeing {
      is_matched_pair(vote, outlines, buildings) and is_near(vote.offset, @shift.offset, policy)
    })
    and @covered == buildings.count(it => is_covered(it, outlines, @shift.offset, policy))
}

spec fn is_covered(building: Outline, outlines: [Outline], offset: Point, policy: Policy) -> Bool {
  any outline in outlines {
    clash(outline.moved(offset), building, policy.allowed_overlap_percent)
  }
}
