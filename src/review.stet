// Reviews a batch against the map as it is now. A preview shows a review, and a commit makes it
// again, so nothing about it is stored.
part review_spec

import ./groups { Group, have_distinct_ids, is_grouping, Shape }
import ./overlap { overlap_too_much }
import ./plane { Point }
import ./policy { AllowedPercent, Policy }
import ./shift { Estimate }
import ./state { State, Tie, Trace }
import ./tied_shift { Tied, TiedPair }
import ./voting

// A validator picks a shift by its number: 0 for none, or else its place in `estimate.shifts`,
// counting from 1. Or they tie an outline to a building.
pub type Choice = option(Size) | tie(Tie)

// Where a review's offset came from.
pub type Basis = option(Size) | tie(Tie, Tied)

// `suggested` is the tie that the estimate's suspected shift comes nearest to.
pub data Review {
  estimate: Estimate,
  suggested: Tie?,
  basis: Basis,
  offset: Point,
  groups: List<Group>,
}

pub type Unreviewable =
  | no_such_shift
  | no_such_tie
  | tie_too_far
  | tie_off_building
  | tie_not_agreed(agreeing: Size, covered: Size)
  | piled_up

const max_tie_length = 100_000  // 100 m

// A review measures, and may show, each pair of an outline and a building whose bounds overlap. The
// most crowded batch that can be uploaded has under 41,000 with an earlier tracing of itself.
const max_pairs_with_map = 50_000

// The batch has to be pending. With no `choice`, it's moved by the best shift, if there is one.
pub fn review_batch(state: State, map_id: Str, batch_id: Str, choice: Choice?) -> Review {
  claim if succeeds {
    hold_the_uploads(result.groups, state.traces_of(map_id, batch_id), result.offset)
  }

  claim if succeeds {
    state.maps.row(map_id) is some(map)
      and fit_the_map(result.groups, state, map_id, map.policy.allowed_overlap_percent)
  }

  // The shift is judged by this map's own policy.
  claim if succeeds and result.basis is :option(_) and result.offset != plane.origin {
    state.maps.row(map_id) is some(map) and any agreed in result.estimate.shifts {
      agreed.offset == result.offset and shift.has_quorum(agreed, map.policy)
    }
  }

  // A tie is used just if it was asked for, and only if enough buildings agree.
  claim if succeeds {
    match result.basis {
      :option(_) => choice is not some(:tie(_))
      :tie(tie, tied) => choice == Choice.tie(tie)
        and tied.shift.offset == result.offset
        and state.maps.row(map_id) is some(map)
        and shift.has_quorum(tied.shift, map.policy)
        and 2 * tied.shift.agreeing.size > tied.covered
    }
  }

  // A tie doesn't leave its own building to be mapped twice.
  claim if succeeds and result.basis is :tie(tie, _) {
    state.maps.row(map_id) is some(map)
      and is_tied_on(
        tie,
        result.offset,
        state.traces_of(map_id, batch_id),
        state,
        map_id,
        map.policy,
      )
  }

  policy = state.maps.get(map_id)?.policy else panic("a batch's map exists")
  uploads = state.traces_of(map_id, batch_id)
  drawn = as_drawn(uploads, state, map_id)

  // No shift is longer than `max_shift` along either axis, so this has all that they might meet.
  nearby = load_nearby(state, map_id, drawn, policy.max_shift.units)
  option = match choice {
    none => none
    some(:option(number)) => some(number)
    some(:tie(tie)) => return review_tied(state, map_id, uploads, nearby, policy, tie)
  }

  reviewed = review(drawn, nearby, policy, option)

  spec placed = place(drawn, reviewed.offset)
  proof nearby_is_enough(
    reviewed.groups, drawn, placed, reviewed.offset, nearby, state, map_id, policy,
  )
  prove every i, upload in uploads { is_upload((placed + nearby)[i], upload, reviewed.offset) }
  reviewed
}

fn as_drawn(uploads: [(Text, Trace)], state: State, map_id: Str) -> List<Shape> {
  claim result.size == uploads.size
  claim every i, (id, trace) in uploads {
    result[i] == Shape { id, outline: trace.outline, damage: trace.damage, is_mapped: false }
  }

  claim every shape in result { not shape.is_mapped and is_as_stored(shape, state, map_id) }

  uploads.map(((id, trace)) => {
    if state.buildings.has((map_id, id)) { panic("a pending batch has made no buildings") }
    Shape { id, outline: trace.outline, damage: trace.damage, is_mapped: false }
  })
}

fn load_nearby(state: State, map_id: Str, drawn: [Shape], margin: Int) -> List<Shape> {
  claim have_distinct_ids(result)
  claim every shape in result { shape.is_mapped and is_as_stored(shape, state, map_id) }
  claim has_all_in_reach(result, drawn, state, map_id, margin)

  reach = drawn.map(shape => shape.outline.bounds.grown(margin))
  state.buildings_near(map_id, reach).map(((id, building)) => {
    Shape { id, outline: building.outline, damage: building.damage, is_mapped: true }
  })
}

fn review(drawn: [Shape], nearby: [Shape], policy: Policy, wanted: Size?) -> Review {
  proved require have_distinct_ids(drawn + nearby)
  proved require every shape in drawn { not shape.is_mapped }
  proved require every shape in nearby { shape.is_mapped }

  claim if succeeds {
    result.basis is :option(_) and result.offset.is_at_most(policy.max_shift.units)
  }

  // The groups hold every outline once, moved by the review's one offset.
  claim if succeeds {
    is_grouping(result.groups, place(drawn, result.offset) + nearby, policy.allowed_overlap_percent)
  }

  claim if succeeds {
    result.offset == plane.origin or any agreed in result.estimate.shifts {
      agreed.offset == result.offset
        and shift.is_agreed(
          agreed,
          voting.collect_votes(drawn.map(it => it.outline), nearby.map(it => it.outline), policy),
          policy,
        )
    }
  }

  estimate = shift.estimate(drawn.map(it => it.outline), nearby.map(it => it.outline), policy)
  option = wanted else if estimate.shifts.is_empty() { 0 } else { 1 }
  if option > estimate.shifts.size { fail Unreviewable.no_such_shift }
  offset = if option == 0 { plane.origin } else { estimate.shifts[option - 1].offset }

  found = group_at(offset, drawn, nearby, policy)
  suggested = suggest(estimate, drawn, nearby)
  Review { estimate, suggested, basis: :option(option), offset, groups: found }
}

// The estimate is still made from `nearby`, but the outlines land among other buildings.
fn review_tied(
  state: State,
  map_id: Str,
  uploads: [(Text, Trace)],
  nearby: [Shape],
  policy: Policy,
  tie: Tie,
) -> Review {
  proved require every j in 0..uploads.size {
    every i in 0..j { uploads[i].0 != uploads[j].0 }
  }

  claim if succeeds { hold_the_uploads(result.groups, uploads, result.offset) }
  claim if succeeds {
    fit_the_map(result.groups, state, map_id, policy.allowed_overlap_percent)
  }

  claim if succeeds {
    result.basis is :tie(named, tied)
      and named == tie
      and tied.shift.offset == result.offset
      and shift.has_quorum(tied.shift, policy)
      and 2 * tied.shift.agreeing.size > tied.covered
  }

  claim if succeeds {
    is_tied_on(tie, result.offset, uploads, state, map_id, policy)
  }

  // The two numbers are of this batch, and of every building on the map that it could cover.
  claim if succeeds and result.basis is :tie(_, tied) {
    shapes = as_drawn(uploads, state, map_id)
    loaded = load_around(pair_of(tie, shapes, state, map_id).start(), shapes, state, map_id, policy)
    has_all_in_reach(loaded, place(shapes, result.offset), state, map_id, 0)
      and have_distinct_ids(loaded)
      and (every shape in loaded { shape.is_mapped and is_as_stored(shape, state, map_id) })
      and tied.is_fairly_counted(shapes.map(it => it.outline), loaded.map(it => it.outline), policy)
  }

  drawn = as_drawn(uploads, state, map_id)
  pair = pair_of(tie, drawn, state, map_id)
  around = load_around(pair.start(), drawn, state, map_id, policy)
  outlines = drawn.map(it => it.outline)
  tied = tied_shift.center_tie(pair, outlines, around.map(it => it.outline), policy)
  if not tied.is_on_building { fail Unreviewable.tie_off_building }
  if not tied.stands(policy) {
    fail Unreviewable.tie_not_agreed(agreeing: tied.shift.agreeing.size, covered: tied.covered)
  }

  offset = tied.shift.offset
  found = group_at(offset, drawn, around, policy)

  spec placed = place(drawn, offset)
  proof nearby_is_enough(found, drawn, placed, offset, around, state, map_id, policy)
  prove every i, upload in uploads { is_upload((placed + around)[i], upload, offset) }

  estimate = shift.estimate(outlines, nearby.map(it => it.outline), policy)
  suggested = suggest(estimate, drawn, nearby)
  Review { estimate, suggested, basis: :tie(tie, tied), offset, groups: found }
}

fn load_around(
  start: Point,
  drawn: [Shape],
  state: State,
  map_id: Str,
  policy: Policy,
) -> List<Shape> {
  load_nearby(state, map_id, place(drawn, start), tied_shift.tie_margin(policy))
}

fn pair_of(tie: Tie, drawn: [Shape], state: State, map_id: Str) -> TiedPair {
  claim if succeeds {
    start = result.start()
    state.buildings.row((map_id, tie.building)) is some(mapped)
      and mapped.is_on_map()
      and mapped.outline == result.building
      and (any it in drawn { it.id == tie.outline and it.outline == result.outline })
      and start.x * start.x + start.y * start.y <= 100_000 * 100_000
  }

  shape = drawn.first_where(it => it.id == tie.outline) else fail Unreviewable.no_such_tie
  building = state.buildings.get((map_id, tie.building)) else fail Unreviewable.no_such_tie
  if not building.is_on_map() { fail Unreviewable.no_such_tie }

  pair = TiedPair { outline: shape.outline, building: building.outline }
  if not pair.start().is_within(max_tie_length, plane.origin) { fail Unreviewable.tie_too_far }
  pair
}

fn group_at(offset: Point, drawn: [Shape], buildings: [Shape], policy: Policy) -> List<Group> {
  proved require have_distinct_ids(drawn + buildings)
  proved require every shape in drawn { not shape.is_mapped }
  proved require every shape in buildings { shape.is_mapped }
  claim if succeeds {
    is_grouping(result, place(drawn, offset) + buildings, policy.allowed_overlap_percent)
  }

  placed = place(drawn, offset)
  if count_close_pairs(placed, buildings) > max_pairs_with_map { fail Unreviewable.piled_up }
  groups.find_groups(placed, buildings, policy.allowed_overlap_percent)
}

fn suggest(estimate: Estimate, drawn: [Shape], nearby: [Shape]) -> Tie? {
  pair = try estimate.suspected?.nearest
  Tie { outline: drawn[pair.outline].id, building: nearby[pair.building].id }
}

fn count_close_pairs(outlines: [Shape], buildings: [Shape]) -> Int {
  outlines.sum(shape => buildings.count(it => it.outline.bounds.overlaps(shape.outline.bounds)))
}

fn place(drawn: [Shape], offset: Point) -> List<Shape> {
  claim are_moved(result, drawn, offset)

  drawn.map(shape => Shape { ..shape, outline: shape.outline.moved(offset) })
}
