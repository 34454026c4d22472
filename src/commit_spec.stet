// What writing a group does to the stored buildings. None of this runs.
part of commit

// The groups are those of a review of the map as it is now, and each has been settled.
spec fn is_ready(state: State, map_id: Str, found: [Group], outcomes: [Outcome]) -> Bool {
  state.maps.row(map_id) is some(map)
    and fit_the_map(found, state, map_id, map.policy.allowed_overlap_percent)
    and outcomes.size == found.size
    and every i, group in found { can_be_written(group, outcomes[i]) }
}

// Only the rows of the groups' shapes have changed.
spec fn leaves_the_rest(before: State, after: State, map_id: Str, found: [Group]) -> Bool {
  every key: (Text, Text) {
    after.buildings.row(key) == before.buildings.row(key)
      or (key.0 == map_id and is_grouped(found, key.1))
  }
}

spec fn is_grouped(found: [Group], id: Str) -> Bool {
  any group in found {
    any shape in group.shapes { shape.id == id }
  }
}

// Each survivor is on the map, with its label and just the reports of the shapes that it merges.
// The group's other shapes are off the map.
pub spec fn is_written(
  before: State,
  after: State,
  map_id: Str,
  volunteer: Str,
  group: Group,
  outcome: Outcome,
) -> Bool {
  (every survivor in outcome.survivors {
    survivor.kept < group.shapes.size
      and after.standing(map_id, group.shapes[survivor.kept].id) is some(building)
      and is_built_from(building, survivor, before, map_id, volunteer, group)
  })
    and every i, shape in group.shapes {
      (any survivor in outcome.survivors { survivor.kept == i })
        or after.standing(map_id, shape.id) is none
    }
}

spec fn is_built_from(
  building: Building,
  survivor: Survivor,
  before: State,
  map_id: Str,
  volunteer: Str,
  group: Group,
) -> Bool {
  group.shapes.get(survivor.kept)?.outline == building.outline
    and building.damage == survivor.damage
    and every report: Report {
      building.reports.has(report) == any i, shape in group.shapes {
        survivor.merges(i) and brings(shape, report, before, map_id, volunteer)
      }
    }
}

// A mapped building brings all of its reports, and an outline brings its volunteer's.
spec fn brings(shape: Shape, report: Report, state: State, map_id: Str, volunteer: Str) -> Bool {
  if shape.is_mapped {
    state.buildings.row((map_id, shape.id)) is some(building) and building.reports.has(report)
  } else {
    report.outline == shape.id and report.volunteer == volunteer and report.damage == shape.damage
  }
}

spec fn changes_only(group: Group, before: State, after: State, map_id: Str) -> Bool {
  every key: (Text, Text) {
    after.buildings.row(key) == before.buildings.row(key)
      or (key.0 == map_id and any shape in group.shapes { shape.id == key.1 })
  }
}

spec fn is_untouched(group: Group, before: State, after: State, map_id: Str) -> Bool {
  every shape in group.shapes {
    after.buildings.row((map_id, shape.id)) == before.buildings.row((map_id, shape.id))
  }
}

// Each building that's now on the map is a survivor, or is in no group and stands as it did. Two
// survivors that overlapped would be linked, and a survivor's group has all that it overlaps.
proof fn commit_adds_no_overlap(
  before: State,
  after: State,
  map_id: Str,
  volunteer: Str,
  found: [Group],
  outcomes: [Outcome],
) {
  require is_ready(before, map_id, found, outcomes) and identical(after.maps, before.maps)
  require leaves_the_rest(before, after, map_id, found)
  require every i, group in found {
    is_written(before, after, map_id, volunteer, group, outcomes[i])
  }

  claim if is_free_of_overlaps(before) { is_free_of_overlaps(after) }

  if is_free_of_overlaps(before) and before.maps.row(map_id) is some(map) {
    allowed = map.policy.allowed_overlap_percent

    // A new building is apart from every other.
    prove every g, group in found {
      every i, shape in group.shapes {
        every id: Text {
          if not shape.is_mapped and id != shape.id { are_apart(after, map_id, shape.id, id) }
        }
      }
    } by {
      new_building_is_apart(before, after, map_id, found, outcomes, allowed, g, i, id)
    }

    // The rest have the outlines that they had, so they're still apart from each other.
    prove every a: Text {
      if after.standing(map_id, a) is some(building) {
        before.standing(map_id, a)?.outline == building.outline
          or every b: Text { a == b or are_apart(after, map_id, a, b) }
      }
    }
  }
}

proof fn new_building_is_apart(
  before: State,
  after: State,
  map_id: Str,
  found: [Group],
  outcomes: [Outcome],
  allowed: AllowedPercent,
  number: Int,
  position: Int,
  id: Text,
) {
  require 0 <= number < found.size and 0 <= position < found[number].shapes.size

  spec new = found[number].shapes[position]

  require not new.is_mapped and id != new.id
  require after.maps.row(map_id)?.policy.allowed_overlap_percent == allowed
  require fit_the_map(found, before, map_id, allowed)
    and leaves_the_rest(before, after, map_id, found)
  require outcomes.size == found.size and keeps_no_clash(found[number], outcomes[number])
  require every g, group in found {
    every i, shape in group.shapes {
      if after.standing(map_id, shape.id) is some(building) {
        building.outline == shape.outline and any it in outcomes[g].survivors { it.kept == i }
      }
    }
  }

  claim are_apart(after, map_id, new.id, id)
}
