// Estimates how far a batch's imagery is off, from the buildings that are already mapped.
part shift_rivals, shift_spec, shift_tie

import ./centering { median, middle_near, way_back }
import ./crowds { Crowds }
import ./outline { Outline }
import ./overlap { clash, Overlap }
import ./pairing { first_choice_pairs, first_pairs, most_pairs, nearest_pairs }
import ./plane { Point }
import ./policy { Policy }
import ./profile { Profile }
import ./voting {
  candidates_near, collect_votes, count_voters, is_matched_pair, is_near, is_one_to_one,
  looks_alike, nearest_first, rank, Vote, voter_count, votes_near,
}

// `offset` is what to add to every outline.
pub data Shift { offset: Point, agreeing: List<Vote> }

// The offset that makes a batch with no shift doubtful. `nearest` is the vote that's closest to it.
pub data Suspicion { shift: Shift, nearest: Vote }

pub data Estimate { shifts: List<Shift>, is_doubtful: Bool, suspected: Suspicion? = none }

// Returns every shift that enough buildings agree on, best first.
//
// Rows of identical houses can fit in several ways, and an unmapped row looks just like a shifted
// copy of the row next door. So the best shift is doubtful if it has a rival, or if half of its
// pairs could pass for true neighbors where they were drawn. The larger part of a split building
// looks like a shifted copy too, so it's also doubtful if half of its buildings seem to be split.
// Having no shift is doubtful if the batch seems to miss buildings that it traces, since they'd be
// mapped twice.
pub fn estimate(outlines: [Outline], buildings: [Outline], policy: Policy) -> Estimate {
  claim every shift in result.shifts {
    is_agreed(shift, collect_votes(outlines, buildings, policy), policy)
  }

  // The row next door isn't swallowed unasked.
  claim if not result.is_doubtful and result.shifts.first() is some(best) {
    result.shifts.size == 1
      and 2 * best.agreeing.count(vote => lies_well_over(vote, outlines, buildings, policy))
        > best.agreeing.size
  }

  // Nor is a batch moved unasked to suit the larger parts of buildings that it splits.
  claim if not result.is_doubtful and result.shifts.first() is some(best) {
    2 * best.agreeing.count(vote => has_second_outline(vote, best.offset, outlines, buildings))
      < best.agreeing.size
  }

  claim (result.suspected is not none) == (result.is_doubtful and result.shifts.is_empty())

  // A review relies on this to know which buildings a moved outline might meet.
  claim every shift in result.shifts { shift.offset.is_at_most(policy.max_shift.units) }

  votes = collect_votes(outlines, buildings, policy)
  shifts = agreed_shifts(votes, outlines, policy)
  best = shifts.first() else {
    suspected = suspect(misfits(votes, policy), policy)
    return Estimate { shifts: [], is_doubtful: suspected is not none, suspected }
  }

  is_doubtful = shifts.size > 1
    or 2 * count_overlapping(best.agreeing, outlines, buildings, policy) <= best.agreeing.size
    or 2 * count_split(best, outlines, buildings) >= best.agreeing.size
  Estimate { shifts, is_doubtful }
}

// A neighbor may be traced this far onto a building, however little overlap the map allows.
const neighbor_percent = 25

// How many of the pairs overlap too much, as drawn, to pass for true neighbors.
fn count_overlapping(
  pairs: [Vote],
  outlines: [Outline],
  buildings: [Outline],
  policy: Policy,
) -> Int {
  claim result <= pairs.count(it => lies_well_over(it, outlines, buildings, policy))

  percent = max(neighbor_percent, policy.allowed_overlap_percent)
  var count = 0
  for at, pair in pairs {
    invariant count <= pairs[..at].count(it => lies_well_over(it, outlines, buildings, policy))

    if clash(outlines[pair.outline], buildings[pair.building], percent) { count += 1 }
  }

  count
}

// How many of the agreeing buildings the shift puts a second outline well onto.
fn count_split(shift: Shift, outlines: [Outline], buildings: [Outline]) -> Int {
  claim result
    >= shift.agreeing.count(it => has_second_outline(it, shift.offset, outlines, buildings))

  moved = outlines.map(outline => outline.moved(shift.offset))
  shift.agreeing.count(pair => {
    any i, outline in moved {
      i != pair.outline and clash(outline, buildings[pair.building], neighbor_percent)
    }
  })
}

// The votes of the outlines and buildings that have no look-alike where they are.
fn misfits(votes: [Vote], policy: Policy) -> List<Vote> {
  fitting = votes.filter(vote => vote.offset.is_within(policy.shift_tolerance.units, plane.origin))
  outlines = Set.of(fitting.map(vote => vote.outline))
  buildings = Set.of(fitting.map(vote => vote.building))
  votes.filter(vote => not outlines.has(vote.outline) and not buildings.has(vote.building))
}

// The offset that the most buildings agree on, be they a majority or not, if `min_agreeing` do.
fn suspect(votes: [Vote], policy: Policy) -> Suspicion? {
  (start, middle) = try Crowds(votes, policy).best_start(policy.min_agreeing)
  for offset in way_back(middle, start) {
    near = nearest_first(votes, offset, policy)
    agreeing = most_pairs(near)
    if agreeing.size >= policy.min_agreeing {
      return Suspicion { shift: Shift { offset, agreeing }, nearest: near[0] }
    }
  }

  panic("enough buildings agree at the start")
}

fn agreed_shifts(votes: [Vote], outlines: [Outline], policy: Policy) -> List<Shift> {
  proved require every vote in votes { vote.offset.is_at_most(policy.max_shift.units) }
  claim every shift in result { is_agreed(shift, votes, policy) }
  claim every shift in result { shift.offset.is_at_most(policy.max_shift.units) }

  // In a large batch, a few pairs would agree by chance. So it takes a majority of the voters too.
  needed = max(policy.min_agreeing, count_voters(votes) / 2 + 1)

  crowds = Crowds(votes, policy)
  starts = crowds.all_starts(needed)

  fits = fitting_shifts(starts, crowds, votes, outlines, policy, needed)
  shifts = merge_shifts(fits, separate_shifts(starts, votes, policy, needed), outlines)
  shifts.sorted_by(shift => rank(shift.offset, shift.agreeing.size))
}

// Here a vote counts for one shift. So a second majority pairs the outlines with other buildings,
// and is a rival however near its offset is, and however badly it fits.
fn separate_shifts(starts: [Point], votes: [Vote], policy: Policy, needed: Int) -> List<Shift> {
  proved require are_in_reach(starts, votes, policy)
  claim every shift in result { is_supported(shift, votes, policy, needed) }

  var shifts = List<Shift>(), unspent = copy votes
  for start in starts {
    while shift_around(start, unspent, unspent, policy, needed) is some(shift) {
      invariant every vote in unspent { votes.has(vote) }
      invariant every it in shifts { is_supported(it, votes, policy, needed) }

      spent = Set.of(shift.agreeing)
      unspent = unspent.filter(vote => not spent.has(vote))
      shifts.push(shift)
    }
  }

  shifts
}

// If enough of the `seeds` are near `start`, returns the shift in the middle of them. That takes
// one from each outline, since the middle of an outline's two look-alikes fits neither.
fn shift_around(start: Point, seeds: [Vote], votes: [Vote], policy: Policy, needed: Int) -> Shift? {
  spec reach = policy.max_shift.units
  proved require start.is_at_most(reach) and every vote in votes { vote.offset.is_at_most(reach) }
  proved require every seed in seeds { votes.has(seed) }
  claim if result is some(shift) { is_supported(shift, votes, policy, needed) }

  first = Shift { offset: start, agreeing: first_pairs(votes_near(seeds, start, policy)) }
  if first.agreeing.size < needed { return none }

  // The last step is left out, since `first` is already a shift at the start.
  way = way_back(median(first.agreeing.map(vote => vote.offset)), start)
  for offset in way[..way.size - 1] {
    agreeing = nearest_pairs(votes, offset, policy)
    if agreeing.size >= needed { return Shift { offset, agreeing } }
  }

  first
}
