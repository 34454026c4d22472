// The shift that a validator asks for, by tying one outline to a building that they recognize.
part tied_shift_spec

import ./centering { middle_near, way_back }
import ./outline { Outline }
import ./overlap { clash }
import ./pairing { first_pairs, most_pairs }
import ./plane { Point }
import ./policy { Policy }
import ./profile { Profile }
import ./shift { Shift }
import ./voting {
  candidates_near, is_matched_pair, is_near, is_one_to_one, looks_alike, nearest_first, Vote,
  votes_near,
}

// The tied outline, as it was drawn, and the tied building.
pub data TiedPair { outline: Outline, building: Outline }

// The offset between their centers.
pub fn TiedPair.start(self) -> Point { @building.center().minus(@outline.center()) }

pub fn TiedPair.overlaps_at(self, offset: Point, policy: Policy) -> Bool {
  clash(@outline.moved(offset), @building, policy.allowed_overlap_percent)
}

// `covered` is how many buildings the moved outlines overlap beyond the allowed share.
// `is_on_building` says whether the tied outline overlaps the tied building by that much.
pub data Tied { shift: Shift, covered: Size, is_on_building: Bool }

pub fn Tied.stands(self, policy: Policy) -> Bool {
  claim result
    == (@is_on_building
      and @shift.agreeing.size >= policy.min_agreeing
      and 2 * @shift.agreeing.size > @covered)

  // New houses on empty ground don't count against a tie, but those that land on a building do.
  @is_on_building and @shift.agreeing.size >= max(policy.min_agreeing, @covered / 2 + 1)
}

// How far from `start` a building's offset may be, and still matter to `center_tie`. The shift
// stays within the tolerance of `start`, and a rounded center can lie on its outline's bounds.
pub fn tie_margin(policy: Policy) -> Int { 2 * policy.shift_tolerance.units + 1 }

// The result may not stand.
pub fn center_tie(
  tie: TiedPair,
  outlines: [Outline],
  buildings: [Outline],
  policy: Policy,
) -> Tied {
  claim result.is_fairly_counted(outlines, buildings, policy)
  claim result.is_on_building == tie.overlaps_at(result.shift.offset, policy)

  // A review relies on this to know which buildings a moved outline might meet.
  claim result.shift.offset.is_beside(tie.start(), policy.shift_tolerance.units)

  Shift { offset, agreeing } = tie.search(outlines, buildings, policy)
  shift = Shift { offset, agreeing: confirm(agreeing, offset, outlines, buildings, policy) }
  tie.judge(shift, outlines, buildings, policy)
}

// The first shift on the way back from the median at which the tie stands, or else the first that
// was tried.
fn TiedPair.search(self, outlines: [Outline], buildings: [Outline], policy: Policy) -> Shift {
  claim result.offset.is_beside(@start(), policy.shift_tolerance.units)

  start = @start()
  var measured = Likenesses {}
  var middle = middle_near(
    start,
    candidates_near(start, outlines, buildings, policy),
    policy,
    pair => { measured.has(pair, outlines, buildings) },
  )

  // A median that takes the tied outline off its building is that of some other shapes.
  if not @overlaps_at(middle, policy) { middle = start }

  var refused = List<Shift>()
  for offset in way_back(middle, start) {
    if refused.last()?.offset == offset { continue }
    near = nearest_first(candidates_near(offset, outlines, buildings, policy), offset, policy)
    shift = Shift {
      offset,
      agreeing: most_pairs(near, pair => measured.has(pair, outlines, buildings)),
    }

    // Counting what's covered is slow, and needless if too few agree.
    if shift.agreeing.size >= policy.min_agreeing
        and @judge(shift, outlines, buildings, policy).stands(policy) {
      return shift
    }

    refused.push(shift)
  }

  refused[0]
}

fn TiedPair.judge(
  self,
  shift: Shift,
  outlines: [Outline],
  buildings: [Outline],
  policy: Policy,
) -> Tied {
  covered = count_covered(shift.offset, outlines, buildings, policy)
  Tied { shift, covered, is_on_building: @overlaps_at(shift.offset, policy) }
}

// Checks the search's pairs afresh, so that no slip in it can make a tie stand.
fn confirm(
  pairs: [Vote],
  offset: Point,
  outlines: [Outline],
  buildings: [Outline],
  policy: Policy,
) -> List<Vote> {
  claim is_one_to_one(result)
  claim every vote in result {
    is_matched_pair(vote, outlines, buildings) and is_near(vote.offset, offset, policy)
  }

  var matched = List<Vote>()
  for Vote { outline, building, .. } in pairs {
    invariant every vote in matched { is_matched_pair(vote, outlines, buildings) }

    own = buildings[building].center().minus(outlines[outline].center())
    pair = Vote { outline, building, offset: own }
    if looks_alike(pair, outlines, buildings) { matched.push(pair) }
  }

  first_pairs(votes_near(matched, offset, policy))
}

// Remembers what it has measured. No limit hides a pair from a tie, so where nothing looks alike,
// every pair within the tolerance is asked about, and the profiles have to answer for most.
type Likenesses {
  outlines: Map<Size, Profile> = Map(),
  buildings: Map<Size, Profile> = Map(),
  known: Map<(Size, Size), Bool> = Map(),
}

fn Likenesses.has(edit self, pair: Vote, outlines: [Outline], buildings: [Outline]) -> Bool {
  drawn = @outlines.get_or_insert_by(pair.outline, () => Profile(outlines[pair.outline]))
  mapped = @buildings.get_or_insert_by(pair.building, () => Profile(buildings[pair.building]))
  if not drawn.could_match(mapped) { return false }

  key = (pair.outline, pair.building)
  @known.get_or_insert_by(key, () => looks_alike(pair, outlines, buildings))
}

fn count_covered(offset: Point, outlines: [Outline], buildings: [Outline], policy: Policy) -> Size {
  claim result == buildings.count(it => is_covered(it, outlines, offset, policy))

  moved = outlines.map(outline => outline.moved(offset))
  buildings.count(building => moved.any(it => clash(it, building, policy.allowed_overlap_percent)))
}
