// The terms that claims about groups use. None of this runs.
part of groups

pub spec fn Group.are_linked(self, a: Int, b: Int) -> Bool {
  any link in @links { link.first == min(a, b) and link.second == max(a, b) }
}

pub spec fn Group.has_distinct_ids(self) -> Bool { have_distinct_ids(@shapes) }

pub spec fn have_distinct_ids(shapes: [Shape]) -> Bool {
  every j in 0..shapes.size {
    every i in 0..j { shapes[i].id != shapes[j].id }
  }
}

// The groups hold every outline once, along with all that it overlaps too much, and no shape that
// they weren't given.
pub spec fn is_grouping(groups: [Group], shapes: [Shape], allowed: AllowedPercent) -> Bool {
  are_disjoint(groups)
    and (every shape in shapes {
      shape.is_mapped or any group in groups { group.shapes.has(shape) }
    })
    and every group in groups {
      group.is_drawn_from(shapes)
        and group.is_closed(shapes, allowed)
        and group.has_true_links(allowed)
    }
}

pub spec fn are_disjoint(groups: [Group]) -> Bool {
  every j in 0..groups.size {
    every i in 0..j { groups[i].shares_no_id_with(groups[j]) }
  }
}

pub spec fn Group.shares_no_id_with(self, other: Group) -> Bool {
  every a in @shapes {
    every b in other.shapes { a.id != b.id }
  }
}

pub spec fn Group.is_drawn_from(self, shapes: [Shape]) -> Bool {
  @has_distinct_ids() and every shape in @shapes { shapes.has(shape) }
}

// Whichever of `shapes` an outline of the group overlaps too much is in the group, and linked to
// it.
pub spec fn Group.is_closed(self, shapes: [Shape], allowed: AllowedPercent) -> Bool {
  every i, shape in @shapes {
    every other in shapes {
      if not shape.is_mapped
          and other.id != shape.id
          and overlap_too_much(shape.outline, other.outline, allowed) {
        any j, member in @shapes { member == other and @are_linked(i, j) }
      }
    }
  }
}

pub spec fn Group.has_true_links(self, allowed: AllowedPercent) -> Bool {
  every link in @links { is_true_link(link, @shapes, allowed) }
}

spec fn is_true_link(link: Link, shapes: [Shape], allowed: AllowedPercent) -> Bool {
  link.first < link.second < shapes.size
    and not shapes[link.first].is_mapped
    and clash(shapes[link.first].outline, shapes[link.second].outline, allowed)
    and link.overlap == Overlap(shapes[link.first].outline, shapes[link.second].outline)
}

// An outline is new just if it's linked to no building, and is a duplicate only if it matches one.
spec fn Group.suits_class(self, position: Int, class: Class?) -> Bool {
  if @shapes.get(position)?.is_mapped != false { return true }
  match class {
    none => false
    some(:new) => not @meets_a_building(position)
    some(:duplicate) => @matches_a_building(position)
    some(:possible_split) => @meets_a_building(position)
  }
}

spec fn Group.meets_a_building(self, position: Int) -> Bool {
  any link in @links {
    link.first == position and @shapes.get(link.second)?.is_mapped == true
  }
}

// It shares 60% of the ground that the two cover.
spec fn Group.matches_a_building(self, position: Int) -> Bool {
  any link in @links {
    Overlap { shared, smaller, larger } = link.overlap
    link.first == position
      and @shapes.get(link.second)?.is_mapped == true
      and 100 * shared >= 60 * (smaller + larger - shared)
  }
}

// Of the shapes that have a position so far, `part` has just those with this root, in their order.
spec fn has_shapes_of(
  part: [Shape],
  root: Int,
  shapes: [Shape],
  roots: [Size],
  positions: [Size],
) -> Bool {
  positions.size <= shapes.size
    and roots.size == shapes.size
    and (every i, position in positions {
      if roots[i] == root { position < part.size and part[position] == shapes[i] }
    })
    and (every at, shape in part {
      any i, position in positions { roots[i] == root and position == at and shape == shapes[i] }
    })
    and every j in 0..positions.size {
      every i in 0..j {
        if roots[i] == root and roots[j] == root { positions[i] < positions[j] }
      }
    }
}

// `part` has just the links with this root, renumbered.
spec fn has_links_of(
  part: [Link],
  root: Int,
  links: [Link],
  roots: [Size],
  positions: [Size],
) -> Bool {
  (every link in links {
    if link.first < roots.size and roots[link.first] == root {
      any it in part { is_renumbered(it, link, positions) }
    }
  })
    and every it in part {
      any link in links {
        link.first < roots.size and roots[link.first] == root and is_renumbered(it, link, positions)
      }
    }
}

spec fn is_renumbered(now: Link, was: Link, positions: [Size]) -> Bool {
  was.first < was.second < positions.size
    and now.first == positions[was.first]
    and now.second == positions[was.second]
    and now.overlap == was.overlap
}

proof fn part_is_a_group(
  whole: Group,
  roots: [Size],
  positions: [Size],
  root: Int,
  group: Group,
  allowed: AllowedPercent,
) {
  require roots.size == whole.shapes.size
    and positions.size == roots.size
    and whole.has_distinct_ids()
  require whole.has_true_links(allowed) and whole.is_closed(whole.shapes, allowed)
  require every link in whole.links { roots[link.first] == roots[link.second] }
  require has_shapes_of(group.shapes, root, whole.shapes, roots, positions)
  require has_links_of(group.links, root, whole.links, roots, positions)
  claim group.is_drawn_from(whole.shapes)
  claim group.has_true_links(allowed)
  claim group.is_closed(whole.shapes, allowed)

  // No link leaves its group, and renumbering keeps it between the same two shapes.
  prove every i in 0..roots.size {
    every j in 0..roots.size {
      if roots[i] == root and whole.are_linked(i, j) {
        roots[j] == root and group.are_linked(positions[i], positions[j])
      }
    }
  }
}
