// Tells one shift from another by how it pairs outlines with buildings. Rivals may share votes:
// where tents stand about a tolerance apart, a lone hall agrees both with the true shift and with
// the one onto the tents next door.
part of shift

// The shifts that are centered on the pairs that they bring together, one for each pairing.
fn fitting_shifts(
  starts: [Point],
  crowds: Crowds,
  votes: [Vote],
  outlines: [Outline],
  policy: Policy,
  needed: Int,
) -> List<Shift> {
  proved require are_in_reach(starts, votes, policy) and crowds.are_of(votes, policy)
  claim every shift in result { is_supported(shift, votes, policy, needed) }

  var shifts = List<Shift>(), known = List<Partners>()
  for start in starts {
    near = crowds.around(start)

    // Most starts lead to a fit that's known, and these two tests are quick to say so.
    if not is_rival(near, known, outlines) { continue }
    choices = first_choice_pairs(near, start, policy)
    if choices.size < needed or not is_rival(choices, known, outlines) { continue }

    // Unless there's a choice of partners, a building that was traced twice goes by the first.
    nearest = nearest_pairs(near, start, policy)
    partners = Partners(nearest)
    seeds = if partners.contradict(near, outlines) { nearest } else { near }
    shift = shift_around(start, seeds, votes, policy, needed) else continue

    // Between two fits, the nearest pairs are a blend of both, and come apart once it's centered.
    is_blend = partners.contradict(shift.agreeing, outlines)
    if is_blend or not is_rival(shift.agreeing, known, outlines) { continue }
    known.push(Partners(shift.agreeing))
    shifts.push(shift)
  }

  shifts
}

// Each fit takes the place of one of the others, if one has its offset or pairs off as it does.
fn merge_shifts(fits: [Shift], others: [Shift], outlines: [Outline]) -> List<Shift> {
  claim every shift in result { fits.has(shift) or others.has(shift) }

  var rest = copy others
  for fit in fits {
    partners = Partners(fit.agreeing)
    at = rest.find_where(it => it.offset == fit.offset)
      else rest.find_where(it => not partners.contradict(it.agreeing, outlines))
    if at is some(replaced) { _ = rest.remove(replaced) }
  }

  fits + rest
}

fn is_rival(pairs: [Vote], known: [Partners], outlines: [Outline]) -> Bool {
  known.all(partners => partners.contradict(pairs, outlines))
}

// Who goes with whom in a pairing.
type Partners { building_of: Map<Size, Size>, outline_of: Map<Size, Size> }

fn Partners.new(pairs: [Vote]) -> Partners {
  Partners {
    building_of: Map.of(pairs, pair => (pair.outline, pair.building)),
    outline_of: Map.of(pairs, pair => (pair.building, pair.outline)),
  }
}

// Whether one of the pairs gives an outline another building, or a building another outline. A
// second tracing on top of the first isn't another outline.
fn Partners.contradict(self, pairs: [Vote], outlines: [Outline]) -> Bool {
  pairs.any(pair => {
    if @building_of.get(pair.outline) is some(building) { return building != pair.building }
    other = @outline_of.get(pair.building) else return false
    not outlines[other].surrounds(outlines[pair.outline].center())
  })
}
