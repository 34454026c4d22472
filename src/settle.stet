// Checks a validator's decision about a group, and works out the buildings that it leaves.
part settle_spec

import json { Json }
import ./damage { Damage }
import ./groups { Group }

// A shape that's to be on the map. `includes` names the shapes that give way to it, whose labels
// it takes over. If those conflict, `damage` says which one the map shows.
pub data Keep { id: Text, includes: List<Text> = [], damage: Damage? = none }

// `discard` names outlines that aren't buildings at all.
pub data Settlement { group: Size, keep: List<Keep> = [], discard: List<Text> = [] }
pub Settlement is Json

// These name shapes by their positions in the group.
pub data Survivor { kept: Size, includes: List<Size>, damage: Damage? }
pub data Outcome { survivors: List<Survivor>, discarded: List<Size> }

pub table Problem    | advice: Literal {
  unsettled          | "This group is doubtful, so it needs a settlement."
  not_in_group       | "This id isn't in the group."
  listed_twice       | "This shape is listed twice. Only `includes` of different shapes may share one."
  left_out           | "This shape has to be kept, included or discarded."
  already_mapped     | "A mapped building can be included in an outline, but not discarded."
  does_not_overlap   | "A shape can only be included in one that it overlaps beyond the allowed share."
  overlap_too_large  | "This shape overlaps another that's kept beyond the allowed share."
  conflicting_damage | "This building's labels conflict, so choose one as its `damage`."
  unreported_damage  | "The chosen `damage` isn't a label of this shape, or of one that it includes."
}

pub data Refusal { problem: Problem, id: Text }

// A group with no doubts needs no settlement, though a validator may still give it one.
pub fn settle(group: Group, settlement: Settlement?) -> Outcome {
  claim if settlement is none and not group.doubts().is_empty() { fails }
  claim if succeeds { can_be_written(group, result) }
  claim if succeeds and settlement is some(given) { obeys(group, given, result) }
  claim if succeeds {
    every survivor in result.survivors { is_labeled_fairly(group, settlement, survivor) }
  }

  // A settlement that follows the rules is accepted, and so is a clear group without one.
  claim if settlement is some(given) and group.has_distinct_ids() and is_valid(group, given) {
    succeeds
  }

  claim if settlement is none
      and group.has_distinct_ids()
      and group.doubts().is_empty()
      and is_single_or_pair(group) {
    succeeds
  }

  // Left to itself, it discards nothing, and a duplicate doesn't change its building's shape.
  claim if succeeds and settlement is none {
    result.discarded.is_empty()
      and result.survivors is [only]
      and is_named(group, only.kept, group.shapes[group.shapes.size - 1].id)
  }

  if settlement is some(given) { return follow(group, given) }
  if not group.doubts().is_empty() { fail Refusal { problem: :unsettled, id: group.shapes[0].id } }

  // Buildings come after outlines, so a duplicate gives way to its building.
  var ids = group.shapes.map(shape => shape.id)
  id = ids.pop() else panic("a group has an outline")
  follow(group, Settlement { group: 0, keep: [Keep { id, includes: ids }] })
}

fn Outcome.keeps(self, position: Int) -> Bool {
  @survivors.any(survivor => survivor.kept == position)
}

fn Outcome.includes(self, position: Int) -> Bool {
  @survivors.any(survivor => survivor.includes.any(included => included == position))
}

fn follow(group: Group, settlement: Settlement) -> Outcome {
  claim if succeeds {
    keeps_no_clash(group, result) and forgets_no_shape(group, result)
  }

  claim if succeeds { obeys(group, settlement, result) }
  claim if group.has_distinct_ids() and is_valid(group, settlement) { succeeds }

  outcome = resolve(group, settlement)
  proof valid_leaves_no_clash_or_gap(group, settlement, outcome)

  for i, shape in group.shapes {
    if outcome.keeps(i) or outcome.includes(i) { continue }
    if not outcome.discarded.has(i) { fail Refusal { problem: :left_out, id: shape.id } }
    if shape.is_mapped { fail Refusal { problem: :already_mapped, id: shape.id } }
  }

  for link in group.links {
    if outcome.keeps(link.first) and outcome.keeps(link.second) {
      fail Refusal { problem: :overlap_too_large, id: group.shapes[link.first].id }
    }
  }

  outcome
}

// Turns the settlement's ids into positions, and gives each survivor its label.
fn resolve(group: Group, settlement: Settlement) -> Outcome {
  claim if succeeds { obeys(group, settlement, result) }
  claim if group.has_distinct_ids() and is_resolvable(group, settlement) { succeeds }

  // A shape that's kept or discarded is taken out, so that it can't be listed again.
  var available = positions_by_id(group)
  kept = take_out(edit available, group, settlement.keep.map(keep => keep.id))
  discarded = take_out(edit available, group, settlement.discard)

  linked = Set.of(group.links.map(link => (link.first, link.second)))
  var survivors = List<Survivor>()
  for i, keep in settlement.keep {
    invariant survivors.size == i
    invariant every k in 0..i { includes_only_the_rest(settlement, settlement.keep[k]) }
    invariant every k, survivor in survivors { obeys_keep(group, settlement.keep[k], survivor) }

    includes = find_included(group, keep.includes, kept[i], available, linked)
    label = label_for(group, keep, kept[i], includes)
    survivors.push(Survivor { kept: kept[i], includes, damage: label })
  }

  Outcome { survivors, discarded }
}

fn positions_by_id(group: Group) -> Map<Text, Size> {
  claim finds_shapes(result, group)
  claim every shape in group.shapes { result.has(shape.id) }

  var positions = Map<Text, Size>()
  for i, shape in group.shapes { positions[shape.id] = i }
  positions
}

fn take_out(edit available: Map<Text, Size>, group: Group, ids: [Text]) -> List<Size> {
  proved require finds_shapes(available, group)
  claim finds_shapes(available, group)
  claim if succeeds { are_named(group, result, ids) and are_different(ids) }
  claim if succeeds {
    every id: Text {
      available.has(id) == ((old available).has(id) and not ids.has(id))
    }
  }

  claim if are_different(ids) and every id in ids { (old available).has(id) } { succeeds }

  var positions = List<Size>()
  for at, id in ids {
    invariant every it: Text {
      available.has(it) == ((old available).has(it) and not ids[..at].has(it))
    }

    positions.push(available.swap_remove(id) else fail unavailable(group, id))
  }

  positions
}

// The positions of the shapes that give way to the one at `kept`.
fn find_included(
  group: Group,
  ids: [Text],
  kept: Size,
  available: Map<Text, Size>,
  linked: Set<(Size, Size)>,
) -> List<Size> {
  proved require finds_shapes(available, group)
  claim if succeeds { are_named(group, result, ids) }
  claim if succeeds {
    every id in ids { available.has(id) }
  }

  claim if succeeds {
    every it in result { linked.has((min(it, kept), max(it, kept))) }
  }

  claim if are_different(ids) and every id in ids {
    available.get(id) is some(it) and linked.has((min(it, kept), max(it, kept)))
  } {
    succeeds
  }

  var positions = List<Size>(), seen = Set<Size>()
  for at, id in ids {
    invariant are_named(group, positions, ids[..at])
    invariant every it in seen { positions.has(it) }

    position = available.get(id) else fail unavailable(group, id)
    if seen.has(position) { fail Refusal { problem: :listed_twice, id } }
    if not linked.has((min(position, kept), max(position, kept))) {
      fail Refusal { problem: :does_not_overlap, id }
    }

    seen.add(position)
    positions.push(position)
  }

  positions
}

fn label_for(group: Group, keep: Keep, kept: Size, includes: List<Size>) -> Damage? {
  proved require is_named(group, kept, keep.id) and are_named(group, includes, keep.includes)
  claim if succeeds {
    shows_own_label(group, Survivor { kept, includes, damage: result })
  }

  claim if succeeds {
    if keep.damage is none {
      overrules_nobody(group, Survivor { kept, includes, damage: result })
    } else {
      result == keep.damage
    }
  }

  claim if group.has_distinct_ids() and has_valid_label(group, keep) { succeeds }

  var labels = includes.map(position => group.shapes[position].damage)
  labels.push(group.shapes[kept].damage)

  choose_label(labels, keep.damage) catch problem { fail Refusal { problem, id: keep.id } }
}

fn unavailable(group: Group, id: Str) -> Refusal {
  is_in_group = group.shapes.any(shape => shape.id == id)
  Refusal { problem: if is_in_group { :listed_twice } else { :not_in_group }, id }
}

// The label that the map shows for a building whose shapes have these labels.
fn choose_label(labels: [Damage?], chosen: Damage?) -> Damage? {
  claim fails == if chosen is none { damage.in_conflict(labels) } else { not labels.has(chosen) }
  claim if succeeds and chosen is not none { result == chosen }

  // No label is made up, and none is dropped or overruled unless the validator chose.
  claim if succeeds and result is not none { labels.has(result) }
  claim if succeeds and chosen is none {
    every label in labels { label is none or label == result }
  }

  if chosen is not none {
    if not labels.has(chosen) { fail Problem.unreported_damage }
    return chosen
  }

  if damage.in_conflict(labels) { fail Problem.conflicting_damage }
  labels[try labels.find_where(label => label is not none)]
}
