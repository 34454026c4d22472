// Reviews a batch against the map as it is now. A preview shows a review, and a commit makes it
// again, so nothing about it is stored.
part review_spec

import ./groups { Group, have_distinct_ids, is_grouping, Shape }
import ./outline { Outline }
import ./overlap { overlap_too_much }
import ./plane { Point }
import ./policy { AllowedPercent, Policy }
import ./shift { Shift, Suspicion }
import ./state { State, Tie, Trace }
import ./tied_shift { Tied, TiedPair }
import ./voting

// A validator picks a shift by its number: 0 for none, or else its place in `Review.options`,
// counting from 1. Or they tie an outline to a building.
pub type Choice = option(Size) | tie(Tie)

// Where a review's offset came from.
pub type Basis = option(Size) | tie(Tie, Tied)

// An offset that a batch with no shift seems to be off by, and the tie that comes nearest to it.
pub data Suspected { shift: Shift, tie: Tie }

// The first three are what the search finds in the batch as it was drawn, whatever was chosen.
pub data Review {
  options: List<Shift>,
  is_doubtful: Bool,
  suspected: Suspected?,
  basis: Basis,
  offset: Point,
  groups: List<Group>,
}

// Where a choice puts the batch, and the mapped buildings that it might meet there.
data Placement { basis: Basis, offset: Point, buildings: List<Shape> }

pub type Unreviewable =
  | no_such_shift
  | no_such_tie
  | tie_too_far
  | tie_off_building
  | tie_not_agreed(agreeing: Size, covered: Size)
  | piled_up

const max_tie_length = 100_000  // 100 m

// A review measures, and may show, each pair of an outline and a building whose bounds overlap. The
// most crowded batch that can be uploaded has under 41,000 with an earlier tracing of itself.
const max_pairs_with_map = 50_000

// The batch has to be pending. With no `choice`, it's moved by the best shift, if there is one.
pub fn review_batch(state: State, map_id: Str, batch_id: Str, choice: Choice?) -> Review {
  claim if succeeds {
    hold_the_uploads(result.groups, state.traces_of(map_id, batch_id), result.offset)
  }

  claim if succeeds {
    state.maps.row(map_id) is some(map)
      and fit_the_map(result.groups, state, map_id, map.policy.allowed_overlap_percent)
  }

  // The shift is judged by this map's own policy.
  claim if succeeds and result.basis is :option(_) and result.offset != plane.origin {
    state.maps.row(map_id) is some(map) and any agreed in result.options {
      agreed.offset == result.offset and shift.has_quorum(agreed, map.policy)
    }
  }

  claim if succeeds and result.basis is :option(_) {
    state.maps.row(map_id) is some(map) and result.offset.is_at_most(map.policy.max_shift.units)
  }

  // Without a tie, it's a majority of the votes that the batch's outlines cast as they were drawn.
  claim if succeeds and result.basis is :option(_) and result.offset != plane.origin {
    shapes = as_drawn(state.traces_of(map_id, batch_id), state, map_id)
    state.maps.row(map_id) is some(map) and any agreed in result.options {
      loaded = load_within_max_shift(shapes, state, map_id, map.policy)
      votes = voting.collect_votes(outlines_of(shapes), outlines_of(loaded), map.policy)
      agreed.offset == result.offset and shift.is_agreed(agreed, votes, map.policy)
    }
  }

  // A tie is used just if it was asked for, and only if enough buildings agree.
  claim if succeeds {
    match result.basis {
      :option(_) => choice is not some(:tie(_))
      :tie(tie, tied) => choice == Choice.tie(tie)
        and tied.shift.offset == result.offset
        and state.maps.row(map_id) is some(map)
        and shift.has_quorum(tied.shift, map.policy)
        and 2 * tied.shift.agreeing.size > tied.covered
    }
  }

  // A tie doesn't leave its own building to be mapped twice.
  claim if succeeds and result.basis is :tie(tie, _) {
    state.maps.row(map_id) is some(map)
      and is_tied_on(
        tie,
        result.offset,
        state.traces_of(map_id, batch_id),
        state,
        map_id,
        map.policy,
      )
  }

  policy = state.maps.get(map_id)?.policy else panic("a batch's map exists")
  uploads = state.traces_of(map_id, batch_id)
  drawn = as_drawn(uploads, state, map_id)

  // A tie is judged first, so that one that's refused doesn't wait for the search.
  by_tie = if choice is some(:tie(tie)) {
    some(place_by_tie(tie, drawn, state, map_id, policy))
  } else {
    none
  }

  within_max_shift = load_within_max_shift(drawn, state, map_id, policy)
  estimate = shift.estimate(outlines_of(drawn), outlines_of(within_max_shift), policy)
  suspected = estimate.suspected.map(it => with_ids(it, drawn, within_max_shift))

  placement = by_tie else place_by_option(choice, estimate.shifts, drawn, within_max_shift)
  Placement { basis, offset, buildings } = take placement
  found = group_at(offset, drawn, buildings, policy)

  spec placed = place(drawn, offset)
  proof nearby_is_enough(found, drawn, placed, offset, buildings, state, map_id, policy)
  prove every i, upload in uploads { is_upload((placed + buildings)[i], upload, offset) }
  Review {
    options: estimate.shifts,
    is_doubtful: estimate.is_doubtful,
    suspected,
    basis,
    offset,
    groups: found,
  }
}

fn as_drawn(uploads: [(Text, Trace)], state: State, map_id: Str) -> List<Shape> {
  claim result.size == uploads.size
  claim every i, (id, trace) in uploads {
    result[i] == Shape { id, outline: trace.outline, damage: trace.damage, is_mapped: false }
  }

  claim every shape in result { not shape.is_mapped and is_as_stored(shape, state, map_id) }

  uploads.map(((id, trace)) => {
    if state.buildings.has((map_id, id)) { panic("a pending batch has made no buildings") }
    Shape { id, outline: trace.outline, damage: trace.damage, is_mapped: false }
  })
}

fn with_ids(suspicion: Suspicion, drawn: [Shape], buildings: [Shape]) -> Suspected {
  Suspicion { shift, nearest } = suspicion
  Suspected {
    shift,
    tie: Tie { outline: drawn[nearest.outline].id, building: buildings[nearest.building].id },
  }
}

fn place_by_option(
  choice: Choice?,
  options: [Shift],
  drawn: [Shape],
  take within_max_shift: List<Shape>,
) -> Placement {
  claim if succeeds {
    result.basis is :option(_) and result.buildings == within_max_shift
  }

  claim if succeeds {
    result.offset == plane.origin or any option in options { option.offset == result.offset }
  }

  number = if choice is some(:option(chosen)) { chosen } else if options.is_empty() { 0 } else { 1 }
  if number > options.size { fail Unreviewable.no_such_shift }
  offset = if number == 0 { plane.origin } else { options[number - 1].offset }
  Placement(:option(number), offset, drawn, within_max_shift)
}

fn place_by_tie(tie: Tie, drawn: [Shape], state: State, map_id: Str, policy: Policy) -> Placement {
  claim if succeeds {
    result.basis is :tie(named, tied)
      and named == tie
      and tied.shift.offset == result.offset
      and shift.has_quorum(tied.shift, policy)
      and 2 * tied.shift.agreeing.size > tied.covered
  }

  claim if succeeds {
    pair_of(tie, drawn, state, map_id).overlaps_at(result.offset, policy)
  }

  // The two numbers are of this batch, and of every building on the map that it could cover.
  claim if succeeds and result.basis is :tie(_, tied) {
    has_all_in_reach(result.buildings, place(drawn, result.offset), state, map_id, 0)
      and have_distinct_ids(result.buildings)
      and (every shape in result.buildings {
        shape.is_mapped and is_as_stored(shape, state, map_id)
      })
      and tied.is_fairly_counted(outlines_of(drawn), outlines_of(result.buildings), policy)
  }

  pair = pair_of(tie, drawn, state, map_id)
  where_tie_lands =
    load_buildings(place(drawn, pair.start()), tied_shift.tie_margin(policy), state, map_id)
  tied = tied_shift.center_tie(pair, outlines_of(drawn), outlines_of(where_tie_lands), policy)
  if not tied.is_on_building { fail Unreviewable.tie_off_building }
  if not tied.stands(policy) {
    fail Unreviewable.tie_not_agreed(agreeing: tied.shift.agreeing.size, covered: tied.covered)
  }

  offset = tied.shift.offset
  Placement(:tie(tie, tied), offset, drawn, where_tie_lands)
}

fn pair_of(tie: Tie, drawn: [Shape], state: State, map_id: Str) -> TiedPair {
  claim if succeeds {
    start = result.start()
    state.buildings.row((map_id, tie.building)) is some(mapped)
      and mapped.is_on_map()
      and mapped.outline == result.building
      and (any it in drawn { it.id == tie.outline and it.outline == result.outline })
      and start.x * start.x + start.y * start.y <= 100_000 * 100_000
  }

  shape = drawn.first_where(it => it.id == tie.outline) else fail Unreviewable.no_such_tie
  building = state.buildings.get((map_id, tie.building)) else fail Unreviewable.no_such_tie
  if not building.is_on_map() { fail Unreviewable.no_such_tie }

  pair = TiedPair { outline: shape.outline, building: building.outline }
  if not pair.start().is_within(max_tie_length, plane.origin) { fail Unreviewable.tie_too_far }
  pair
}

fn Placement.new(
  take basis: Basis,
  offset: Point,
  drawn: [Shape],
  take buildings: List<Shape>,
) -> Placement {
  close_pairs = drawn.sum(shape => {
    bounds = shape.outline.bounds.moved(offset)
    buildings.count(building => building.outline.bounds.overlaps(bounds))
  })

  if close_pairs > max_pairs_with_map { fail Unreviewable.piled_up }
  Placement { basis, offset, buildings }
}

// No option is longer than `max_shift` along either axis, so this has all that one might meet.
fn load_within_max_shift(drawn: [Shape], state: State, map_id: Str, policy: Policy) -> List<Shape> {
  load_buildings(drawn, policy.max_shift.units, state, map_id)
}

// The buildings whose bounds come within the margin of an outline's.
fn load_buildings(outlines: [Shape], margin: Int, state: State, map_id: Str) -> List<Shape> {
  claim have_distinct_ids(result)
  claim every shape in result { shape.is_mapped and is_as_stored(shape, state, map_id) }
  claim has_all_in_reach(result, outlines, state, map_id, margin)

  reach = outlines.map(shape => shape.outline.bounds.grown(margin))
  state.buildings_near(map_id, reach).map(((id, building)) => {
    Shape { id, outline: building.outline, damage: building.damage, is_mapped: true }
  })
}

fn group_at(offset: Point, drawn: [Shape], buildings: [Shape], policy: Policy) -> List<Group> {
  proved require have_distinct_ids(drawn + buildings)
  proved require every shape in drawn { not shape.is_mapped }
  proved require every shape in buildings { shape.is_mapped }

  // The groups hold every outline once, moved by the review's one offset.
  claim is_grouping(result, place(drawn, offset) + buildings, policy.allowed_overlap_percent)

  groups.find_groups(place(drawn, offset), buildings, policy.allowed_overlap_percent)
}

fn place(drawn: [Shape], offset: Point) -> List<Shape> {
  claim are_moved(result, drawn, offset)

  drawn.map(shape => Shape { ..shape, outline: shape.outline.moved(offset) })
}

fn outlines_of(shapes: [Shape]) -> List<Outline> { shapes.map(shape => shape.outline) }
