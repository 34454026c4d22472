// Looks for signs that a batch with no shift misses buildings that it traces.
part of shift

// The offset that makes a batch with no shift doubtful. `nearest` is the vote that's closest to it.
pub data Suspicion { shift: Shift, nearest: Vote }

// The offset that the most buildings agree on, be they a majority or not, if `min_agreeing` do.
fn suspect(votes: [Vote], policy: Policy) -> Suspicion? {
  (start, middle) = try Crowds(votes, policy).best_start(policy.min_agreeing)
  for offset in way_back(middle, start) {
    near = nearest_first(votes, offset, policy)
    agreeing = most_pairs(near)
    if agreeing.size >= policy.min_agreeing {
      return Suspicion { shift: Shift { offset, agreeing }, nearest: near[0] }
    }
  }

  panic("enough buildings agree at the start")
}

// The votes of the outlines and buildings that have no look-alike where they are.
fn misfits(votes: [Vote], policy: Policy) -> List<Vote> {
  fitting = votes_near(votes, plane.origin, policy)
  outlines = Set.of(fitting.map(vote => vote.outline))
  buildings = Set.of(fitting.map(vote => vote.building))
  votes.filter(vote => not outlines.has(vote.outline) and not buildings.has(vote.building))
}
