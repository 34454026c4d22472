// The terms that the claims in settle.stet use. None of this runs.
part of settle

// What a commit needs of an outcome.
pub spec fn can_be_written(group: Group, outcome: Outcome) -> Bool {
  keeps_no_clash(group, outcome)
    and forgets_no_shape(group, outcome)
    and keeps_each_once(group, outcome)
}

pub spec fn keeps_no_clash(group: Group, outcome: Outcome) -> Bool {
  every link in group.links {
    not (outcome.keeps(link.first) and outcome.keeps(link.second))
  }
}

spec fn forgets_no_shape(group: Group, outcome: Outcome) -> Bool {
  every i, shape in group.shapes {
    outcome.keeps(i) or outcome.includes(i) or (outcome.discarded.has(i) and not shape.is_mapped)
  }
}

// No shape is kept twice, or is both kept and included in another.
spec fn keeps_each_once(group: Group, outcome: Outcome) -> Bool {
  every j, survivor in outcome.survivors {
    survivor.kept < group.shapes.size
      and (every i in 0..j { outcome.survivors[i].kept != survivor.kept })
      and every position in survivor.includes {
        position < group.shapes.size and every other in outcome.survivors { other.kept != position }
      }
  }
}

spec fn is_named(group: Group, position: Int, id: Str) -> Bool {
  0 <= position < group.shapes.size and group.shapes[position].id == id
}

spec fn are_named(group: Group, positions: [Size], ids: [Text]) -> Bool {
  positions.size == ids.size
    and every i, position in positions { is_named(group, position, ids[i]) }
}

// The outcome keeps, includes and discards just the shapes that the validator named.
spec fn obeys(group: Group, settlement: Settlement, outcome: Outcome) -> Bool {
  are_named(group, outcome.discarded, settlement.discard)
    and outcome.survivors.size == settlement.keep.size
    and are_different(settlement.keep.map(keep => keep.id))
    and (every i, survivor in outcome.survivors { obeys_keep(group, settlement.keep[i], survivor) })
    and every keep in settlement.keep { includes_only_the_rest(settlement, keep) }
}

spec fn includes_only_the_rest(settlement: Settlement, keep: Keep) -> Bool {
  every id in keep.includes {
    not settlement.discard.has(id) and every other in settlement.keep { other.id != id }
  }
}

spec fn obeys_keep(group: Group, keep: Keep, survivor: Survivor) -> Bool {
  is_named(group, survivor.kept, keep.id)
    and are_named(group, survivor.includes, keep.includes)
    and (every position in survivor.includes { group.are_linked(position, survivor.kept) })
    and shows_own_label(group, survivor)
    and if keep.damage is none {
      overrules_nobody(group, survivor)
    } else {
      survivor.damage == keep.damage
    }
}

pub spec fn Survivor.merges(self, position: Int) -> Bool {
  position == @kept or any included in @includes { included == position }
}

spec fn shows_own_label(group: Group, survivor: Survivor) -> Bool {
  survivor.damage is none
    or any i, shape in group.shapes { survivor.merges(i) and shape.damage == survivor.damage }
}

spec fn overrules_nobody(group: Group, survivor: Survivor) -> Bool {
  every i, shape in group.shapes {
    if survivor.merges(i) { shape.damage is none or shape.damage == survivor.damage }
  }
}

// No label is made up, and none is hidden or overruled unless the validator chose another for that
// very building.
spec fn is_labeled_fairly(group: Group, settlement: Settlement?, survivor: Survivor) -> Bool {
  is_chosen = survivor.damage is not none and settlement is some(given) and any keep in given.keep {
    is_named(group, survivor.kept, keep.id) and keep.damage == survivor.damage
  }

  shows_own_label(group, survivor) and (overrules_nobody(group, survivor) or is_chosen)
}

// What README.md asks of a settlement, in terms of the ids that a validator sends.
spec fn is_valid(group: Group, settlement: Settlement) -> Bool {
  is_resolvable(group, settlement)
    and (every shape in group.shapes {
      (any keep in settlement.keep { keep.merges(shape.id) })
        or (settlement.discard.has(shape.id) and not shape.is_mapped)
    })
    and every link in group.links {
      not ((any keep in settlement.keep { is_named(group, link.first, keep.id) })
        and any keep in settlement.keep { is_named(group, link.second, keep.id) })
    }
}

spec fn is_single_or_pair(group: Group) -> Bool {
  (group.shapes.size == 1 or (group.shapes.size == 2 and group.are_linked(0, 1)))
    and every link in group.links { link.first < link.second }
}

spec fn is_resolvable(group: Group, settlement: Settlement) -> Bool {
  kept = settlement.keep.map(keep => keep.id)
  are_different_shapes(group, kept)
    and are_different_shapes(group, settlement.discard)
    and (every id in settlement.discard { not kept.has(id) })
    and every keep in settlement.keep {
      is_valid_keep(group, keep) and includes_only_the_rest(settlement, keep)
    }
}

spec fn is_valid_keep(group: Group, keep: Keep) -> Bool {
  are_different_shapes(group, keep.includes)
    and (every i, kept in group.shapes {
      every j, included in group.shapes {
        if kept.id == keep.id and keep.includes.has(included.id) { group.are_linked(j, i) }
      }
    })
    and has_valid_label(group, keep)
}

spec fn has_valid_label(group: Group, keep: Keep) -> Bool {
  if keep.damage is not none {
    return any shape in group.shapes { keep.merges(shape.id) and shape.damage == keep.damage }
  }

  every a in group.shapes {
    every b in group.shapes {
      if keep.merges(a.id) and keep.merges(b.id) { not damage.disagree(a.damage, b.damage) }
    }
  }
}

spec fn Keep.merges(self, id: Text) -> Bool { id == @id or @includes.has(id) }

spec fn are_different_shapes(group: Group, ids: [Text]) -> Bool {
  are_different(ids) and every id in ids {
    any shape in group.shapes { shape.id == id }
  }
}

spec fn are_different(ids: [Text]) -> Bool {
  every j in 0..ids.size {
    every i in 0..j { ids[i] != ids[j] }
  }
}

spec fn finds_shapes(available: Map<Text, Size>, group: Group) -> Bool {
  every id, position in available { is_named(group, position, id) }
}

proof fn valid_leaves_no_clash_or_gap(group: Group, settlement: Settlement, outcome: Outcome) {
  require obeys(group, settlement, outcome)
  claim if group.has_distinct_ids() and is_valid(group, settlement) {
    keeps_no_clash(group, outcome) and forgets_no_shape(group, outcome)
  }
}
