// Searches a whole map for buildings that overlap too much, one cell of the index at a time.
part of state

// The ids of two buildings on the map that overlap beyond this share, if any do.
pub fn State.find_clash(self, map_id: Str, allowed: AllowedPercent) -> (Text, Text)? {
  for cell in @occupied_cells(map_id) {
    if @find_clash_in(map_id, cell, allowed) is some(pair) { return pair }
  }

  none
}

fn State.occupied_cells(self, map_id: Str) -> Set<(Int, Int)> {
  var cells = Set<(Int, Int)>()
  for stored in @buildings.all_with_key(it => it.on_map, map_id) {
    cells.extend(stored.value().outline.bounds.cells())
  }

  cells
}

// A pair may share many cells, so it's measured only in its `common_cell`.
fn State.find_clash_in(
  self,
  map_id: Str,
  cell: (Int, Int),
  allowed: AllowedPercent,
) -> (Text, Text)? {
  eastward = @outlines_in(map_id, cell)
  for i, (id, outline) in eastward {
    for j in i + 1..eastward.size {
      (other_id, other) = eastward[j]
      if other.bounds.low.x >= outline.bounds.high.x { break }
      if outline.bounds.overlaps(other.bounds)
          and plane.common_cell(outline.bounds, other.bounds) == cell
          and clash(outline, other, allowed) {
        return (id, other_id)
      }
    }
  }

  none
}

// The ids and outlines of the buildings that touch a cell, in the order of their west edges.
fn State.outlines_in(self, map_id: Str, cell: (Int, Int)) -> List<(Text, Outline)> {
  var found = List<(Text, Outline)>()
  for stored in @buildings.all_with_key(it => it.cell, (map_id, cell.0, cell.1)) {
    found.push((stored.key().1, stored.value().outline))
  }

  found.sort_by(((_, outline)) => outline.bounds.low.x)
  found
}
