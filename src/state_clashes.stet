// Searches a whole map for buildings that overlap too much, one cell of the index at a time.
part of state

// The ids of two buildings on the map that overlap beyond this share, if any do.
pub fn State.find_clash(self, map_id: Str, allowed: AllowedPercent) -> (Text, Text)? {
  claim if result is some((a, b)) { @are_clashing(map_id, a, b, allowed) }
  claim if result is none {
    every a: Text {
      every b: Text { @cell_of_clash(map_id, a, b, allowed) is none }
    }
  }

  for cell in @occupied_cells(map_id) {
    if @find_clash_in(map_id, cell, allowed) is some(pair) { return pair }
  }

  none
}

// Two different buildings on the map are measured as overlapping beyond this share.
pub spec fn State.are_clashing(self, map_id: Str, a: Str, b: Str, allowed: AllowedPercent) -> Bool {
  first = @standing(map_id, a) else return false
  second = @standing(map_id, b) else return false
  a != b and overlap.may_clash(first.outline, second.outline, allowed)
}

// If two different buildings on the map overlap too much, this is a cell that both touch.
pub spec fn State.cell_of_clash(
  self,
  map_id: Str,
  a: Str,
  b: Str,
  allowed: AllowedPercent,
) -> (Int, Int)? {
  (first, second) = (try @standing(map_id, a), try @standing(map_id, b))
  if a == b or not overlap_too_much(first.outline, second.outline, allowed) { return none }
  plane.common_cell(first.outline.bounds, second.outline.bounds)
}

fn State.occupied_cells(self, map_id: Str) -> Set<(Int, Int)> {
  claim every id: Text {
    every cell: (Int, Int) {
      if @stands_in(map_id, id, cell) { result.has(cell) }
    }
  }

  var cells = Set<(Int, Int)>()
  for stored in @buildings.all_with_key(it => it.on_map, map_id) {
    invariant every id: Text {
      every cell: (Int, Int) {
        if @stands_in(map_id, id, cell) { cells.has(cell) or _rest.rows_left().has((map_id, id)) }
      }
    }

    cells.extend(stored.value().outline.bounds.cells())
  }

  cells
}

spec fn State.stands_in(self, map_id: Str, id: Str, cell: (Int, Int)) -> Bool {
  @standing(map_id, id) is some(building) and building.outline.bounds.touches(cell)
}

// A pair may share many cells, so it's measured only in its `common_cell`.
fn State.find_clash_in(
  self,
  map_id: Str,
  cell: (Int, Int),
  allowed: AllowedPercent,
) -> (Text, Text)? {
  claim if result is some((a, b)) { @are_clashing(map_id, a, b, allowed) }
  claim if result is none {
    every a: Text {
      every b: Text { @cell_of_clash(map_id, a, b, allowed) != cell }
    }
  }

  eastward = @outlines_in(map_id, cell)
  for i, (id, outline) in eastward {
    invariant every k in 0..i {
      every j in k + 1..eastward.size { not clash_in(cell, eastward[k].1, eastward[j].1, allowed) }
    }

    for j in i + 1..eastward.size {
      invariant every k in i + 1..j { not clash_in(cell, outline, eastward[k].1, allowed) }

      (other_id, other) = eastward[j]
      if other.bounds.low.x >= outline.bounds.high.x { break }
      if outline.bounds.overlaps(other.bounds)
          and plane.common_cell(outline.bounds, other.bounds) == cell
          and clash(outline, other, allowed) {
        return (id, other_id)
      }
    }
  }

  none
}

spec fn clash_in(cell: (Int, Int), a: Outline, b: Outline, allowed: AllowedPercent) -> Bool {
  overlap_too_much(a, b, allowed) and plane.common_cell(a.bounds, b.bounds) == cell
}

// The ids and outlines of the buildings that touch a cell, in the order of their west edges.
fn State.outlines_in(self, map_id: Str, cell: (Int, Int)) -> List<(Text, Outline)> {
  claim every (id, outline) in result { @standing(map_id, id)?.outline == outline }
  claim every id: Text {
    if @stands_in(map_id, id, cell) {
      any row in result { row.0 == id }
    }
  }

  claim every j in 0..result.size {
    every i in 0..j {
      result[i].0 != result[j].0 and result[i].1.bounds.low.x <= result[j].1.bounds.low.x
    }
  }

  var found = List<(Text, Outline)>()
  for stored in @buildings.all_with_key(it => it.cell, (map_id, cell.0, cell.1)) {
    invariant every (id, outline) in found {
      @standing(map_id, id)?.outline == outline and not _rest.rows_left().has((map_id, id))
    }

    invariant every id: Text {
      if @stands_in(map_id, id, cell) {
        (any row in found { row.0 == id }) or _rest.rows_left().has((map_id, id))
      }
    }

    invariant every j in 0..found.size {
      every i in 0..j { found[i].0 != found[j].0 }
    }

    found.push((stored.key().1, stored.value().outline))
  }

  found.sort_by(((_, outline)) => outline.bounds.low.x)
  found
}
