// How a review's groups relate to the stored map. None of this runs.
part of review

// Each group can be settled and written by itself, in any order.
pub spec fn fit_the_map(
  found: [Group],
  state: State,
  map_id: Str,
  allowed: AllowedPercent,
) -> Bool {
  groups.are_disjoint(found)
    and (every group in found {
      every other in found { group.is_closed(other.shapes, allowed) }
    })
    and every group in found {
      is_current(group, state, map_id) and misses_nothing(group, state, map_id, allowed)
    }
}

// The group's buildings are as the map has them, and its outlines aren't on the map yet.
pub spec fn is_current(group: Group, state: State, map_id: Str) -> Bool {
  group.has_distinct_ids() and every shape in group.shapes { is_as_stored(shape, state, map_id) }
}

pub spec fn is_as_stored(shape: Shape, state: State, map_id: Str) -> Bool {
  if not shape.is_mapped { return state.buildings.row((map_id, shape.id)) is none }
  state.standing(map_id, shape.id) is some(building)
    and building.outline == shape.outline
    and building.damage == shape.damage
}

// Each outline is linked to every building on the whole map that it overlaps too much.
pub spec fn misses_nothing(
  group: Group,
  state: State,
  map_id: Str,
  allowed: AllowedPercent,
) -> Bool {
  every i, shape in group.shapes {
    every id: Text {
      if not shape.is_mapped
          and state.standing(map_id, id) is some(building)
          and overlap_too_much(shape.outline, building.outline, allowed) {
        any j, member in group.shapes { member.id == id and group.are_linked(i, j) }
      }
    }
  }
}

spec fn has_all_in_reach(
  nearby: [Shape],
  drawn: [Shape],
  state: State,
  map_id: Str,
  reach: Int,
) -> Bool {
  every shape in drawn {
    every id: Text {
      if state.standing(map_id, id) is some(building)
          and shape.outline.bounds.could_meet(building.outline.bounds, reach) {
        any it in nearby { it.id == id }
      }
    }
  }
}

// Grouping with the buildings that the placed outlines meet is as good as with them all.
proof fn nearby_is_enough(
  found: [Group],
  drawn: [Shape],
  placed: [Shape],
  offset: Point,
  nearby: [Shape],
  state: State,
  map_id: Str,
  policy: Policy,
) {
  spec allowed = policy.allowed_overlap_percent

  require are_moved(placed, drawn, offset)
  require is_grouping(found, placed + nearby, allowed)
  require every shape in drawn { not shape.is_mapped and is_as_stored(shape, state, map_id) }
  require every shape in nearby { shape.is_mapped and is_as_stored(shape, state, map_id) }
  require has_all_in_reach(nearby, placed, state, map_id, 0)

  claim fit_the_map(found, state, map_id, allowed)
}

spec fn are_moved(placed: [Shape], drawn: [Shape], offset: Point) -> Bool {
  placed.size == drawn.size and every i, shape in placed {
    shape == Shape { ..drawn[i], outline: shape.outline }
      and shape.outline.is_moved(drawn[i].outline, offset)
  }
}

// The shape is the batch's outline at this position, with its label, and moved by the offset.
spec fn is_upload(shape: Shape, upload: (Text, Trace), offset: Point) -> Bool {
  (id, trace) = upload
  shape.id == id
    and not shape.is_mapped
    and shape.damage == trace.damage
    and shape.outline.is_moved(trace.outline, offset)
}

// The groups' outlines are just the uploaded ones. With `fit_the_map`, none is there twice.
spec fn hold_the_uploads(found: [Group], uploads: [(Text, Trace)], offset: Point) -> Bool {
  (every upload in uploads {
    any group in found {
      any shape in group.shapes { is_upload(shape, upload, offset) }
    }
  })
    and every group in found {
      every shape in group.shapes {
        shape.is_mapped or any upload in uploads { is_upload(shape, upload, offset) }
      }
    }
}

// Once it's moved, the tied outline overlaps the tied building beyond the allowed share.
spec fn is_tied_on(
  tie: Tie,
  offset: Point,
  uploads: [(Text, Trace)],
  state: State,
  map_id: Str,
  policy: Policy,
) -> Bool {
  building = state.buildings.row((map_id, tie.building)) else return false
  building.is_on_map() and any (id, trace) in uploads {
    id == tie.outline
      and overlap.clash(
        trace.outline.moved(offset),
        building.outline,
        policy.allowed_overlap_percent,
      )
  }
}
