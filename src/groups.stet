// Sorts a batch's outlines into groups with whatever they overlap, and says which are doubtful.
import graph
import ./damage { Damage, disagree }
import ./outline { Outline }
import ./overlap { clash, Overlap }
import ./policy { AllowedPercent }

// An outline of the batch, after the shift, or else a building that's on the map.
pub data Shape { id: Text, outline: Outline, damage: Damage?, is_mapped: Bool }

// Two shapes that overlap beyond the allowed share, by their positions. `first` is in the batch.
pub data Link { first: Size, second: Size, overlap: Overlap }

// Shapes that are joined by links. Nothing outside a group clashes with one of its outlines, so
// each group can be settled by itself.
pub data Group { shapes: List<Shape>, links: List<Link> }

pub spec fn Group.are_linked(self, a: Int, b: Int) -> Bool {
  any link in @links { link.first == min(a, b) and link.second == max(a, b) }
}

pub spec fn Group.has_distinct_ids(self) -> Bool {
  every j in 0..@shapes.size {
    every i in 0..j { @shapes[i].id != @shapes[j].id }
  }
}

pub type Class = new | duplicate | possible_split
pub type Doubt = possible_split | several_outlines | several_buildings | conflicting_damage

// Every outline is in one group, and the groups are in the order of their first outlines.
// Buildings that no outline clashes with are left out.
pub fn find_groups(outlines: [Shape], buildings: [Shape], allowed: AllowedPercent) -> List<Group> {
  shapes = outlines + buildings
  links = find_links(shapes, outlines.size, allowed)
  edges = links.map(link => (Int(link.first), Int(link.second)))
  linked = graph.Graph.from_edges(shapes.size, edges) else panic("links join shapes of the list")
  components = linked.connected_components()

  var groups = List.filled(components.count, Group { shapes: [], links: [] })
  var positions = List<Size>()  // each shape's, within its group
  for i, shape in shapes {
    edit group = groups[components.labels[i]]
    positions.push(group.shapes.size)
    group.shapes.push(shape)
  }

  for Link { first, second, overlap } in links {
    renumbered = Link { first: positions[first], second: positions[second], overlap }
    groups[components.labels[first]].links.push(renumbered)
  }

  groups.retain(group => group.shapes.any(shape => not shape.is_mapped))
  groups
}

// The batch's outlines come first in `shapes`. Mapped buildings never clash with each other.
fn find_links(shapes: [Shape], outline_count: Size, allowed: AllowedPercent) -> List<Link> {
  claim every i in 0..outline_count {
    every j in i + 1..shapes.size {
      if clash(shapes[i].outline, shapes[j].outline, allowed) {
        any link in result { link.first == i and link.second == j }
      }
    }
  }

  var links = List<Link>()
  for first in 0..outline_count {
    for second in first + 1..shapes.size {
      if clash(shapes[first].outline, shapes[second].outline, allowed) {
        overlap = Overlap(shapes[first].outline, shapes[second].outline)
        links.push(Link { first, second, overlap })
      }
    }
  }

  links
}

// The class of each shape, which is none for a mapped building.
pub fn Group.classes(self) -> List<Class?> {
  onto_map = @links.filter(link => @shapes[link.second].is_mapped)
  matched = Set.of(onto_map.filter(link => link.overlap.is_match()).map(link => link.first))

  // The larger part of an unevenly split building matches the whole. The smaller gives it away.
  divided = Set.of(onto_map.filter_map(link => {
    is_mostly_inside = 2 * link.overlap.shared > @shapes[link.first].outline.double_area
    if is_mostly_inside and not matched.has(link.first) { link.second } else { none }
  }))

  var classes = @shapes.map(shape => if shape.is_mapped { none } else { some(Class.new) })
  for link in onto_map {
    if link.overlap.is_match() and not divided.has(link.second) {
      classes[link.first] = :duplicate
    } else if classes[link.first] is some(:new) {
      classes[link.first] = :possible_split
    }
  }

  classes
}

// Why a validator has to settle this group. It has no doubts if it's one new outline, or one
// duplicate and its building with no conflict of labels.
pub fn Group.doubts(self) -> List<Doubt> {
  claim if result.is_empty() {
    every a in @shapes {
      every b in @shapes { not disagree(a.damage, b.damage) }
    }
  }

  var doubts = List<Doubt>()
  if @classes().has(:possible_split) { doubts.push(:possible_split) }
  if @shapes.count(shape => not shape.is_mapped) > 1 { doubts.push(:several_outlines) }
  if @shapes.count(shape => shape.is_mapped) > 1 { doubts.push(:several_buildings) }
  if damage.in_conflict(@shapes.map(shape => shape.damage)) { doubts.push(:conflicting_damage) }
  doubts
}
