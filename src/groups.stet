// Sorts a batch's outlines into groups with whatever they overlap, and says which are doubtful.
part groups_spec

import graph
import ./damage { Damage, disagree }
import ./outline { Outline }
import ./overlap { clash, Overlap, overlap_too_much }
import ./policy { AllowedPercent }

// An outline of the batch, after the shift, or else a building that's on the map.
pub data Shape { id: Text, outline: Outline, damage: Damage?, is_mapped: Bool }

// Two shapes that overlap beyond the allowed share, by their positions. `first` is in the batch.
pub data Link { first: Size, second: Size, overlap: Overlap }

// Shapes that are joined by links. Nothing outside a group clashes with one of its outlines, so
// each group can be settled by itself.
pub data Group { shapes: List<Shape>, links: List<Link> }

pub type Class = new | duplicate | possible_split
pub type Doubt = possible_split | several_outlines | several_buildings | conflicting_damage

// Every outline is in one group, and the groups are in the order of their first outlines.
// Buildings that no outline clashes with are left out.
pub fn find_groups(outlines: [Shape], buildings: [Shape], allowed: AllowedPercent) -> List<Group> {
  proved require have_distinct_ids(outlines + buildings)
  proved require every shape in outlines { not shape.is_mapped }
  proved require every shape in buildings { shape.is_mapped }
  claim is_grouping(result, outlines + buildings, allowed)

  shapes = outlines + buildings
  links = find_links(shapes, outlines.size, allowed)
  var groups = split(Group { shapes, links }, find_roots(shapes.size, links), allowed)
  groups.retain(group => group.shapes.any(shape => not shape.is_mapped))
  groups
}

// For each shape, the first of those that it's joined to by a chain of links.
fn find_roots(shape_count: Size, links: [Link]) -> List<Size> {
  proved require every link in links { link.first < link.second < shape_count }
  claim result.size == shape_count
  claim every link in links { result[link.first] == result[link.second] }

  var sets = graph.UnionFind()
  for at, link in links {
    invariant every it in links[..at] {
      sets.smallest_in_set(it.first) == sets.smallest_in_set(it.second)
    }

    _ = sets.union(link.first, link.second)
  }

  sets.labels(shape_count)
}

// Puts each shape and link in the group that its root numbers. The other groups are left empty.
fn split(whole: Group, roots: [Size], allowed: AllowedPercent) -> List<Group> {
  proved require roots.size == whole.shapes.size and whole.has_distinct_ids()
  proved require whole.has_true_links(allowed) and whole.is_closed(whole.shapes, allowed)
  proved require every link in whole.links { roots[link.first] == roots[link.second] }
  claim is_grouping(result, whole.shapes, allowed)

  (shapes, positions) = split_shapes(whole.shapes, roots)
  links = split_links(whole.links, roots, positions)
  groups = List.filled_by(roots.size, root => Group { shapes: shapes[root], links: links[root] })
  prove every root, group in groups {
    group.is_drawn_from(whole.shapes)
      and group.is_closed(whole.shapes, allowed)
      and group.has_true_links(allowed)
  } by {
    part_is_a_group(whole, roots, positions, root, group, allowed)
  }

  prove every i, shape in whole.shapes { groups[roots[i]].shapes.has(shape) }
  groups
}

// Also returns each shape's position within its group.
fn split_shapes(shapes: [Shape], roots: [Size]) -> (List<List<Shape>>, List<Size>) {
  proved require roots.size == shapes.size
  claim result.0.size == shapes.size and result.1.size == shapes.size
  claim every root in roots { root < shapes.size }
  claim every root, part in result.0 { has_shapes_of(part, root, shapes, roots, result.1) }

  var parts = List.filled(shapes.size, List<Shape>()), positions = List<Size>()
  for i, shape in shapes {
    positions.push(parts[roots[i]].size)
    parts[roots[i]].push(shape)
  }

  (parts, positions)
}

fn split_links(links: [Link], roots: [Size], positions: [Size]) -> List<List<Link>> {
  proved require positions.size == roots.size
  proved require every link in links { link.first < link.second < roots.size }
  claim result.size == roots.size
  claim every root, part in result { has_links_of(part, root, links, roots, positions) }

  var parts = List.filled(roots.size, List<Link>())
  for at, Link { first, second, overlap } in links {
    invariant every root, part in parts { has_links_of(part, root, links[..at], roots, positions) }

    parts[roots[first]].push(Link { first: positions[first], second: positions[second], overlap })
  }

  parts
}

// The batch's outlines come first in `shapes`. Mapped buildings never clash with each other.
fn find_links(shapes: [Shape], outline_count: Size, allowed: AllowedPercent) -> List<Link> {
  proved require outline_count <= shapes.size
  proved require every i in 0..outline_count { not shapes[i].is_mapped }
  claim every link in result { is_true_link(link, shapes, allowed) }
  claim every i in 0..outline_count {
    every j in i + 1..shapes.size {
      if overlap.may_clash(shapes[i].outline, shapes[j].outline, allowed) {
        any link in result { link.first == i and link.second == j }
      }
    }
  }

  var links = List<Link>()
  for first in 0..outline_count {
    for second in first + 1..shapes.size {
      if clash(shapes[first].outline, shapes[second].outline, allowed) {
        overlap = Overlap(shapes[first].outline, shapes[second].outline)
        links.push(Link { first, second, overlap })
      }
    }
  }

  links
}

// The class of each shape, which is none for a mapped building.
pub fn Group.classes(self) -> List<Class?> {
  claim result.size == @shapes.size
  claim every i, class in result { @suits_class(i, class) }

  onto_map = @links.filter(link => @shapes[link.second].is_mapped)
  matched = Set.of(onto_map.filter(link => link.overlap.is_match()).map(link => link.first))

  // The larger part of an unevenly split building matches the whole. The smaller gives it away.
  divided = Set.of(onto_map.filter_map(link => {
    is_mostly_inside = 2 * link.overlap.shared > @shapes[link.first].outline.double_area
    if is_mostly_inside and not matched.has(link.first) { link.second } else { none }
  }))

  var classes = @shapes.map(shape => if shape.is_mapped { none } else { some(Class.new) })
  for at, link in onto_map {
    invariant every i, class in classes {
      if not @shapes[i].is_mapped {
        class is not none and (class is some(:new)) == every it in onto_map[..at] { it.first != i }
      }
    }

    invariant every i, class in classes {
      if class is some(:duplicate) { @matches_a_building(i) }
    }

    if link.overlap.is_match() and not divided.has(link.second) {
      classes[link.first] = :duplicate
    } else if classes[link.first] is some(:new) {
      classes[link.first] = :possible_split
    }
  }

  classes
}

// Why a validator has to settle this group. It has no doubts if it's one new outline, or one
// duplicate and its building with no conflict of labels.
pub fn Group.doubts(self) -> List<Doubt> {
  claim if result.is_empty() {
    every a in @shapes {
      every b in @shapes { not disagree(a.damage, b.damage) }
    }
  }

  // A true neighbor isn't swallowed: an outline that overlaps a building has to match it.
  claim if result.is_empty() {
    @shapes.count(shape => shape.is_mapped) <= 1
      and @shapes.count(shape => not shape.is_mapped) <= 1
      and every i, shape in @shapes {
        if not shape.is_mapped and @meets_a_building(i) { @matches_a_building(i) }
      }
  }

  var doubts = List<Doubt>()
  if @classes().has(:possible_split) { doubts.push(:possible_split) }
  if @shapes.count(shape => not shape.is_mapped) > 1 { doubts.push(:several_outlines) }
  if @shapes.count(shape => shape.is_mapped) > 1 { doubts.push(:several_buildings) }
  if damage.in_conflict(@shapes.map(shape => shape.damage)) { doubts.push(:conflicting_damage) }
  doubts
}
