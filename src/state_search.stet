// Finds the buildings in an area, by the index of cells.
part of state

// The buildings on the map whose bounds reach into one of the areas, in the order of their ids.
pub fn State.buildings_near(self, map_id: Str, areas: [Bounds]) -> List<(Text, Building)> {
  claim every j in 0..result.size {
    every i in 0..j { result[i].0 != result[j].0 }
  }

  claim every (id, building) in result { @standing(map_id, id) == building }

  // The index misses nothing that a scan of the whole map would find.
  claim every id: Text {
    if @reaches_into(map_id, id, areas) {
      any row in result { row.0 == id }
    }
  }

  by_cell = areas_by_cell(areas)
  var found = Map<Text, Building>()
  for cell, areas_here in by_cell {
    invariant every done, areas_there in by_cell {
      _rest.has(done) or @is_searched(map_id, done, areas_there, found)
    }

    @search_cell(map_id, cell, areas_here, edit found)
  }

  // An area and a building that overlap have a cell in common, and that cell was searched.
  prove every id: Text {
    every area in areas {
      if @standing(map_id, id) is some(building) and area.shares_ground(building.outline.bounds) {
        cell = plane.common_cell(area, building.outline.bounds)
        by_cell.get(cell) is some(here)
          and here.has(area)
          and @is_searched(map_id, cell, here, found)
          and found.has(id)
      }
    }
  }

  found.map((id, building) => (id, building)).sorted_by(((id, _)) => id[..])
}

spec fn State.reaches_into(self, map_id: Str, id: Str, areas: [Bounds]) -> Bool {
  @standing(map_id, id) is some(building)
    and any area in areas { area.shares_ground(building.outline.bounds) }
}

spec fn State.is_searched(
  self,
  map_id: Str,
  cell: (Int, Int),
  areas: [Bounds],
  found: Map<Text, Building>,
) -> Bool {
  every id: Text {
    if @standing(map_id, id) is some(building)
        and building.outline.bounds.touches(cell)
        and @reaches_into(map_id, id, areas) {
      found.has(id)
    }
  }
}

fn areas_by_cell(areas: [Bounds]) -> Map<(Int, Int), List<Bounds>> {
  claim every area in areas {
    every cell: (Int, Int) {
      if area.touches(cell) { lists(result, cell, area) }
    }
  }

  var by_cell = Map<(Int, Int), List<Bounds>>()
  for i, area in areas {
    invariant every it in areas[..i] {
      every cell: (Int, Int) {
        if it.touches(cell) { lists(by_cell, cell, it) }
      }
    }

    cells = area.cells()
    for j, next in cells {
      invariant every it in areas[..i] {
        every cell: (Int, Int) {
          if it.touches(cell) { lists(by_cell, cell, it) }
        }
      }

      invariant every cell in cells[..j] { lists(by_cell, cell, area) }

      by_cell.get_or_insert(next, []).push(area)
    }
  }

  by_cell
}

spec fn lists(by_cell: Map<(Int, Int), List<Bounds>>, cell: (Int, Int), area: Bounds) -> Bool {
  by_cell.get(cell) is some(areas) and areas.has(area)
}

fn State.search_cell(
  self,
  map_id: Str,
  cell: (Int, Int),
  areas: [Bounds],
  edit found: Map<Text, Building>,
) {
  proved require every id, building in found { @standing(map_id, id) == building }
  claim every id, building in found { @standing(map_id, id) == building }
  claim every id, _ in old found { found.has(id) }
  claim @is_searched(map_id, cell, areas, found)

  for stored in @buildings.all_with_key(it => it.cell, (map_id, cell.0, cell.1)) {
    invariant every it, building in found { @standing(map_id, it) == building }
    invariant every it: Text {
      if @standing(map_id, it) is some(other)
          and other.outline.bounds.touches(cell)
          and @reaches_into(map_id, it, areas) {
        found.has(it) or _rest.rows_left().has((map_id, it))
      }
    }

    (_, id) = stored.key()
    if found.has(id) { continue }
    building = stored.value()
    if areas.any(area => area.overlaps(building.outline.bounds)) { found[id] = building }
  }
}
