// What writing a group does to the stored buildings. None of this runs.
part of commit

// Each survivor is on the map, with its label and just the reports of the shapes that it merges.
// The group's other shapes are off the map.
pub spec fn is_written(
  before: State,
  after: State,
  map_id: Str,
  volunteer: Str,
  group: Group,
  outcome: Outcome,
) -> Bool {
  (every survivor in outcome.survivors {
    survivor.kept < group.shapes.size
      and after.standing(map_id, group.shapes[survivor.kept].id) is some(building)
      and is_built_from(building, survivor, before, map_id, volunteer, group)
  })
    and every i, shape in group.shapes {
      (any survivor in outcome.survivors { survivor.kept == i })
        or after.standing(map_id, shape.id) is none
    }
}

spec fn is_built_from(
  building: Building,
  survivor: Survivor,
  before: State,
  map_id: Str,
  volunteer: Str,
  group: Group,
) -> Bool {
  group.shapes.get(survivor.kept)?.outline == building.outline
    and building.damage == survivor.damage
    and every report: Report {
      building.reports.has(report) == any i, shape in group.shapes {
        survivor.merges(i) and brings(shape, report, before, map_id, volunteer)
      }
    }
}

// A mapped building brings all of its reports, and an outline brings its volunteer's.
spec fn brings(shape: Shape, report: Report, state: State, map_id: Str, volunteer: Str) -> Bool {
  if shape.is_mapped {
    state.buildings.row((map_id, shape.id)) is some(building) and building.reports.has(report)
  } else {
    report.outline == shape.id and report.volunteer == volunteer and report.damage == shape.damage
  }
}

spec fn changes_only(group: Group, before: State, after: State, map_id: Str) -> Bool {
  every key: (Text, Text) {
    after.buildings.row(key) == before.buildings.row(key)
      or (key.0 == map_id and any shape in group.shapes { shape.id == key.1 })
  }
}

spec fn is_untouched(group: Group, before: State, after: State, map_id: Str) -> Bool {
  every shape in group.shapes {
    after.buildings.row((map_id, shape.id)) == before.buildings.row((map_id, shape.id))
  }
}
