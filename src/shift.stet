// Estimates how far a batch's imagery is off, from the buildings that are already mapped, and
// says whether to doubt the answer.
part shift_search, shift_spec, shift_suspected

import ./centering { median, way_back }
import ./crowds { Crowds }
import ./outline { Outline }
import ./overlap { clash, Overlap }
import ./pairing { first_choice_pairs, first_pairs, most_pairs, nearest_pairs }
import ./plane { Point }
import ./policy { Policy }
import ./voting {
  collect_votes, count_voters, is_near, is_one_to_one, nearest_first, rank, Vote, voter_count,
  votes_near,
}

// `offset` is what to add to every outline.
pub data Shift { offset: Point, agreeing: List<Vote> }

pub data Estimate { shifts: List<Shift>, is_doubtful: Bool, suspected: Suspicion? = none }

// Returns every shift that enough buildings agree on, best first.
//
// Rows of identical houses can fit in several ways, and an unmapped row looks just like a shifted
// copy of the row next door. So the best shift is doubtful if it has a rival, or if half of its
// pairs could pass for true neighbors where they were drawn. The larger part of a split building
// looks like a shifted copy too, so it's also doubtful if half of its buildings seem to be split.
// Having no shift is doubtful if the batch seems to miss buildings that it traces, since they'd be
// mapped twice.
pub fn estimate(outlines: [Outline], buildings: [Outline], policy: Policy) -> Estimate {
  claim every shift in result.shifts {
    is_agreed(shift, collect_votes(outlines, buildings, policy), policy)
  }

  // The row next door isn't swallowed unasked.
  claim if not result.is_doubtful and result.shifts.first() is some(best) {
    result.shifts.size == 1
      and 2 * best.agreeing.count(vote => lies_well_over(vote, outlines, buildings, policy))
        > best.agreeing.size
  }

  // Nor is a batch moved unasked to suit the larger parts of buildings that it splits.
  claim if not result.is_doubtful and result.shifts.first() is some(best) {
    2 * best.agreeing.count(vote => has_second_outline(vote, best.offset, outlines, buildings))
      < best.agreeing.size
  }

  claim (result.suspected is not none) == (result.is_doubtful and result.shifts.is_empty())

  // A review relies on this to know which buildings a moved outline might meet.
  claim every shift in result.shifts { shift.offset.is_at_most(policy.max_shift.units) }

  votes = collect_votes(outlines, buildings, policy)
  shifts = agreed_shifts(votes, outlines, policy)
  best = shifts.first() else {
    suspected = suspect(misfits(votes, policy), policy)
    return Estimate { shifts: [], is_doubtful: suspected is not none, suspected }
  }

  is_doubtful = shifts.size > 1
    or 2 * count_overlapping(best.agreeing, outlines, buildings, policy) <= best.agreeing.size
    or 2 * count_split(best, outlines, buildings) >= best.agreeing.size
  Estimate { shifts, is_doubtful }
}

// A neighbor may be traced this far onto a building, however little overlap the map allows.
const neighbor_percent = 25

// How many of the pairs overlap too much, as drawn, to pass for true neighbors.
fn count_overlapping(
  pairs: [Vote],
  outlines: [Outline],
  buildings: [Outline],
  policy: Policy,
) -> Int {
  claim result <= pairs.count(it => lies_well_over(it, outlines, buildings, policy))

  percent = max(neighbor_percent, policy.allowed_overlap_percent)
  var count = 0
  for at, pair in pairs {
    invariant count <= pairs[..at].count(it => lies_well_over(it, outlines, buildings, policy))

    if clash(outlines[pair.outline], buildings[pair.building], percent) { count += 1 }
  }

  count
}

// How many of the agreeing buildings the shift puts a second outline well onto.
fn count_split(shift: Shift, outlines: [Outline], buildings: [Outline]) -> Int {
  claim result
    >= shift.agreeing.count(it => has_second_outline(it, shift.offset, outlines, buildings))

  moved = outlines.map(outline => outline.moved(shift.offset))
  shift.agreeing.count(pair => {
    any i, outline in moved {
      i != pair.outline and clash(outline, buildings[pair.building], neighbor_percent)
    }
  })
}
