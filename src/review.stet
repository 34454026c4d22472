// Reviews a batch against the map as it is now. A preview shows a review, and a commit makes it
// again, so nothing about it is stored.
part review_spec

import ./groups { Group, have_distinct_ids, is_grouping, Shape }
import ./overlap { overlap_too_much }
import ./plane { Point }
import ./policy { AllowedPercent, Policy }
import ./shift { Estimate }
import ./state { State, Tie, Trace }

// A validator picks a shift by its number: 0 for none, or else its place in `estimate.shifts`,
// counting from 1. `suggested` is the tie that the estimate's suspected shift comes nearest to.
pub data Review {
  estimate: Estimate,
  suggested: Tie?,
  option: Size,
  offset: Point,
  groups: List<Group>,
}

pub type Unreviewable = no_such_shift | piled_up

// A review measures, and may show, each pair of an outline and a building whose bounds overlap. The
// most crowded batch that can be uploaded has under 41,000 with an earlier tracing of itself.
const max_pairs_with_map = 50_000

// The batch has to be pending. With no `option`, it's moved by the best shift, if there is one.
pub fn review_batch(state: State, map_id: Str, batch_id: Str, option: Size?) -> Review {
  claim if succeeds {
    hold_the_uploads(result.groups, state.traces_of(map_id, batch_id), result.offset)
  }

  claim if succeeds {
    state.maps.row(map_id) is some(map)
      and fit_the_map(result.groups, state, map_id, map.policy.allowed_overlap_percent)
  }

  // The shift is judged by this map's own policy.
  claim if succeeds and result.offset != plane.origin {
    state.maps.row(map_id) is some(map) and any agreed in result.estimate.shifts {
      agreed.offset == result.offset and shift.has_quorum(agreed, map.policy)
    }
  }

  policy = state.maps.get(map_id)?.policy else panic("a batch's map exists")
  uploads = state.traces_of(map_id, batch_id)
  drawn = as_drawn(uploads, state, map_id)
  nearby = load_nearby(state, map_id, drawn, policy)
  reviewed = review(drawn, nearby, policy, option)

  spec placed = place(drawn, reviewed.offset)
  proof nearby_is_enough(
    reviewed.groups, drawn, placed, reviewed.offset, nearby, state, map_id, policy,
  )
  prove every i, upload in uploads { is_upload((placed + nearby)[i], upload, reviewed.offset) }
  reviewed
}

fn as_drawn(uploads: [(Text, Trace)], state: State, map_id: Str) -> List<Shape> {
  claim result.size == uploads.size
  claim every i, (id, trace) in uploads {
    result[i] == Shape { id, outline: trace.outline, damage: trace.damage, is_mapped: false }
  }

  claim every shape in result { not shape.is_mapped and is_as_stored(shape, state, map_id) }

  uploads.map(((id, trace)) => {
    if state.buildings.has((map_id, id)) { panic("a pending batch has made no buildings") }
    Shape { id, outline: trace.outline, damage: trace.damage, is_mapped: false }
  })
}

fn load_nearby(state: State, map_id: Str, drawn: [Shape], policy: Policy) -> List<Shape> {
  claim have_distinct_ids(result)
  claim every shape in result { shape.is_mapped and is_as_stored(shape, state, map_id) }
  claim has_all_in_reach(result, drawn, state, map_id, policy.max_shift.units)

  // No shift is longer than `max_shift` along either axis, so this has all that they might meet.
  reach = drawn.map(shape => shape.outline.bounds.grown(policy.max_shift.units))
  state.buildings_near(map_id, reach).map(((id, building)) => {
    Shape { id, outline: building.outline, damage: building.damage, is_mapped: true }
  })
}

fn review(drawn: [Shape], nearby: [Shape], policy: Policy, wanted: Size?) -> Review {
  proved require have_distinct_ids(drawn + nearby)
  proved require every shape in drawn { not shape.is_mapped }
  proved require every shape in nearby { shape.is_mapped }

  claim if succeeds { result.offset.is_at_most(policy.max_shift.units) }

  // The groups hold every outline once, moved by the review's one offset.
  claim if succeeds {
    is_grouping(result.groups, place(drawn, result.offset) + nearby, policy.allowed_overlap_percent)
  }

  claim if succeeds {
    result.offset == plane.origin or any agreed in result.estimate.shifts {
      agreed.offset == result.offset
        and shift.is_agreed(
          agreed,
          shift.collect_votes(drawn.map(it => it.outline), nearby.map(it => it.outline), policy),
          policy,
        )
    }
  }

  estimate = shift.estimate(drawn.map(it => it.outline), nearby.map(it => it.outline), policy)
  option = wanted else if estimate.shifts.is_empty() { 0 } else { 1 }
  if option > estimate.shifts.size { fail Unreviewable.no_such_shift }
  offset = if option == 0 { plane.origin } else { estimate.shifts[option - 1].offset }

  placed = place(drawn, offset)
  if count_close_pairs(placed, nearby) > max_pairs_with_map { fail Unreviewable.piled_up }

  found = groups.find_groups(placed, nearby, policy.allowed_overlap_percent)
  Review { estimate, suggested: suggest(estimate, drawn, nearby), option, offset, groups: found }
}

fn suggest(estimate: Estimate, drawn: [Shape], nearby: [Shape]) -> Tie? {
  pair = try estimate.suspected?.nearest
  Tie { outline: drawn[pair.outline].id, building: nearby[pair.building].id }
}

fn count_close_pairs(outlines: [Shape], buildings: [Shape]) -> Int {
  outlines.sum(shape => buildings.count(it => it.outline.bounds.overlaps(shape.outline.bounds)))
}

fn place(drawn: [Shape], offset: Point) -> List<Shape> {
  claim are_moved(result, drawn, offset)

  drawn.map(shape => Shape { ..shape, outline: shape.outline.moved(offset) })
}
