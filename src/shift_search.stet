// Finds every shift that enough buildings agree on. One shift is told from another by how it pairs
// outlines with buildings, and it takes two searches to find the rivals, since each misses some.
//
// `fitting_shifts` lets rivals share votes. Where tents stand about a tolerance apart, a lone hall
// agrees both with the true shift and with the one onto the tents next door. But it only finds a
// pairing in which outlines go with their nearest look-alikes.
//
// `separate_shifts` spends each vote on one shift, and looks for another majority in what's left.
// So it finds a rival that fits badly, even at the same offset. But the first shift that it tries
// could use up the hall, and hide the true one.
part of shift

fn agreed_shifts(votes: [Vote], outlines: [Outline], policy: Policy) -> List<Shift> {
  proved require every vote in votes { vote.offset.is_at_most(policy.max_shift.units) }
  claim every shift in result { is_agreed(shift, votes, policy) }
  claim every shift in result { shift.offset.is_at_most(policy.max_shift.units) }

  // In a large batch, a few pairs would agree by chance. So it takes a majority of the voters too.
  needed = max(policy.min_agreeing, count_voters(votes) / 2 + 1)

  crowds = Crowds(votes, policy)
  starts = crowds.all_starts(needed)

  fits = fitting_shifts(starts, crowds, votes, outlines, policy, needed)
  shifts = merge_shifts(fits, separate_shifts(starts, votes, policy, needed), outlines)
  shifts.sorted_by(shift => rank(shift.offset, shift.agreeing.size))
}

// The shifts that are centered on the pairs that they bring together, one for each pairing.
fn fitting_shifts(
  starts: [Point],
  crowds: Crowds,
  votes: [Vote],
  outlines: [Outline],
  policy: Policy,
  needed: Int,
) -> List<Shift> {
  proved require are_in_reach(starts, votes, policy) and crowds.are_of(votes, policy)
  claim every shift in result { is_supported(shift, votes, policy, needed) }

  var shifts = List<Shift>(), known = List<Partners>()
  for start in starts {
    near = crowds.around(start)

    // Most starts lead to a fit that's known, and these two tests are quick to say so.
    if not is_rival(near, known, outlines) { continue }
    choices = first_choice_pairs(near, start, policy)
    if choices.size < needed or not is_rival(choices, known, outlines) { continue }

    // Unless there's a choice of partners, a building that was traced twice goes by the first.
    nearest = nearest_pairs(near, start, policy)
    partners = Partners(nearest)
    seeds = if partners.contradict(near, outlines) { nearest } else { near }
    shift = shift_around(start, seeds, votes, policy, needed) else continue

    // Between two fits, the nearest pairs are a blend of both, and come apart once it's centered.
    is_blend = partners.contradict(shift.agreeing, outlines)
    if is_blend or not is_rival(shift.agreeing, known, outlines) { continue }
    known.push(Partners(shift.agreeing))
    shifts.push(shift)
  }

  shifts
}

// Shifts that have no vote in common.
fn separate_shifts(starts: [Point], votes: [Vote], policy: Policy, needed: Int) -> List<Shift> {
  proved require are_in_reach(starts, votes, policy)
  claim every shift in result { is_supported(shift, votes, policy, needed) }

  var shifts = List<Shift>(), unspent = copy votes
  for start in starts {
    while shift_around(start, unspent, unspent, policy, needed) is some(shift) {
      invariant every vote in unspent { votes.has(vote) }
      invariant every it in shifts { is_supported(it, votes, policy, needed) }

      spent = Set.of(shift.agreeing)
      unspent = unspent.filter(vote => not spent.has(vote))
      shifts.push(shift)
    }
  }

  shifts
}

// Most shifts are found by both searches. So each fit takes the place of one of the others, if one
// has its offset or pairs off as it does.
fn merge_shifts(fits: [Shift], others: [Shift], outlines: [Outline]) -> List<Shift> {
  claim every shift in result { fits.has(shift) or others.has(shift) }

  var rest = copy others
  for fit in fits {
    partners = Partners(fit.agreeing)
    at = rest.find_where(it => it.offset == fit.offset)
      else rest.find_where(it => not partners.contradict(it.agreeing, outlines))
    if at is some(replaced) { _ = rest.remove(replaced) }
  }

  fits + rest
}

// If enough of the `seeds` are near `start`, returns the shift in the middle of them. That takes
// one from each outline, since the middle of an outline's two look-alikes fits neither.
fn shift_around(start: Point, seeds: [Vote], votes: [Vote], policy: Policy, needed: Int) -> Shift? {
  spec reach = policy.max_shift.units
  proved require start.is_at_most(reach) and every vote in votes { vote.offset.is_at_most(reach) }
  proved require every seed in seeds { votes.has(seed) }
  claim if result is some(shift) { is_supported(shift, votes, policy, needed) }

  first = Shift { offset: start, agreeing: first_pairs(votes_near(seeds, start, policy)) }
  if first.agreeing.size < needed { return none }

  // The last step is left out, since `first` is already a shift at the start.
  way = way_back(median(first.agreeing.map(vote => vote.offset)), start)
  for offset in way[..way.size - 1] {
    agreeing = nearest_pairs(votes, offset, policy)
    if agreeing.size >= needed { return Shift { offset, agreeing } }
  }

  first
}

fn is_rival(pairs: [Vote], known: [Partners], outlines: [Outline]) -> Bool {
  known.all(partners => partners.contradict(pairs, outlines))
}

// Who goes with whom in a pairing.
type Partners { building_of: Map<Size, Size>, outline_of: Map<Size, Size> }

fn Partners.new(pairs: [Vote]) -> Partners {
  Partners {
    building_of: Map.of(pairs, pair => (pair.outline, pair.building)),
    outline_of: Map.of(pairs, pair => (pair.building, pair.outline)),
  }
}

// Whether one of the pairs gives an outline another building, or a building another outline. A
// second tracing on top of the first isn't another outline.
fn Partners.contradict(self, pairs: [Vote], outlines: [Outline]) -> Bool {
  pairs.any(pair => {
    if @building_of.get(pair.outline) is some(building) { return building != pair.building }
    other = @outline_of.get(pair.building) else return false
    not outlines[other].surrounds(outlines[pair.outline].center())
  })
}
