// Reviews a batch against the map as it is now. A preview shows a review, and a commit makes it
// again, so nothing about it is stored.
import ./groups { Group, Shape }
import ./plane { Point }
import ./policy { Policy }
import ./shift { Estimate }
import ./state { State }

// A validator picks a shift by its number: 0 for none, or else its place in `estimate.shifts`,
// counting from 1.
pub data Review { estimate: Estimate, option: Size, offset: Point, groups: List<Group> }

pub data NoSuchShift {}

// The batch has to exist. With no `option`, it's moved by the best shift, if there is one.
pub fn review_batch(state: State, map_id: Str, batch_id: Str, option: Size?) -> Review {
  map = state.maps.get(map_id) else panic("a batch's map exists")
  drawn = state.traces_of(map_id, batch_id).map(((id, trace)) => {
    Shape { id, outline: trace.outline, damage: trace.damage, is_mapped: false }
  })

  // No shift is longer than `max_shift` along either axis, so this has all that they might meet.
  reach = drawn.map(shape => shape.outline.bounds.grown(map.policy.max_shift.units))
  nearby = state.buildings_near(map_id, reach).map(((id, building)) => {
    Shape { id, outline: building.outline, damage: building.damage, is_mapped: true }
  })

  review(drawn, nearby, map.policy, option)
}

fn review(drawn: [Shape], nearby: [Shape], policy: Policy, wanted: Size?) -> Review {
  claim if succeeds {
    result.offset == plane.origin or any agreed in result.estimate.shifts {
      agreed.offset == result.offset
        and shift.is_agreed(
          agreed,
          shift.collect_votes(drawn.map(it => it.outline), nearby.map(it => it.outline), policy),
          policy,
        )
    }
  }

  estimate = shift.estimate(drawn.map(it => it.outline), nearby.map(it => it.outline), policy)
  option = wanted else if estimate.shifts.is_empty() { 0 } else { 1 }
  if option > estimate.shifts.size { fail NoSuchShift {} }
  offset = if option == 0 { plane.origin } else { estimate.shifts[option - 1].offset }

  placed = drawn.map(shape => Shape { ..shape, outline: shape.outline.moved(offset) })
  found = groups.find_groups(placed, nearby, policy.allowed_overlap_percent)
  Review { estimate, option, offset, groups: found }
}
