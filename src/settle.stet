// Checks a validator's decision about a group, and works out the buildings that it leaves.
import json { Json }
import ./damage { Damage }
import ./groups { Group }

// A shape that's to be on the map. `includes` names the shapes that give way to it, whose labels
// it takes over. If those conflict, `damage` says which one the map shows.
pub data Keep { id: Text, includes: List<Text> = [], damage: Damage? = none }

// `discard` names outlines that aren't buildings at all.
pub data Settlement { group: Size, keep: List<Keep> = [], discard: List<Text> = [] }
pub Settlement is Json

// These name shapes by their positions in the group.
pub data Survivor { kept: Size, includes: List<Size>, damage: Damage? }
pub data Outcome { survivors: List<Survivor>, discarded: List<Size> }

pub table Problem    | advice: Literal {
  unsettled          | "This group is doubtful, so it needs a settlement."
  not_in_group       | "This id isn't in the group."
  listed_twice       | "This shape is listed twice. Only `includes` of different shapes may share one."
  left_out           | "This shape has to be kept, included or discarded."
  already_mapped     | "A mapped building can be included in an outline, but not discarded."
  does_not_overlap   | "A shape can only be included in one that it overlaps beyond the allowed share."
  overlap_too_large  | "This shape overlaps another that's kept beyond the allowed share."
  conflicting_damage | "This building's labels conflict, so choose one as its `damage`."
  unreported_damage  | "The chosen `damage` isn't a label of this shape, or of one that it includes."
}

pub data Refusal { problem: Problem, id: Text }

// A group with no doubts needs no settlement, though a validator may still give it one.
pub fn settle(group: Group, settlement: Settlement?) -> Outcome {
  claim if settlement is none and not group.doubts().is_empty() { fails }
  claim if succeeds { is_sound(group, result) }

  if settlement is some(given) { return follow(group, given) }
  if not group.doubts().is_empty() { fail Refusal { problem: :unsettled, id: group.shapes[0].id } }

  // Buildings come after outlines, so a duplicate gives way to its building.
  var ids = group.shapes.map(shape => shape.id)
  id = ids.pop() else panic("a group has an outline")
  follow(group, Settlement { group: 0, keep: [Keep { id, includes: ids }] })
}

spec fn is_sound(group: Group, outcome: Outcome) -> Bool {
  (every link in group.links {
    not (outcome.keeps(link.first) and outcome.keeps(link.second))
  })
    and every i, shape in group.shapes {
      outcome.keeps(i) or outcome.includes(i) or (outcome.discarded.has(i) and not shape.is_mapped)
    }
}

fn Outcome.keeps(self, position: Int) -> Bool {
  @survivors.any(survivor => survivor.kept == position)
}

fn Outcome.includes(self, position: Int) -> Bool {
  @survivors.any(survivor => survivor.includes.any(included => included == position))
}

fn follow(group: Group, settlement: Settlement) -> Outcome {
  claim if succeeds { is_sound(group, result) }

  outcome = resolve(group, settlement)
  for i, shape in group.shapes {
    if outcome.keeps(i) or outcome.includes(i) { continue }
    if not outcome.discarded.has(i) { fail Refusal { problem: :left_out, id: shape.id } }
    if shape.is_mapped { fail Refusal { problem: :already_mapped, id: shape.id } }
  }

  for link in group.links {
    if outcome.keeps(link.first) and outcome.keeps(link.second) {
      fail Refusal { problem: :overlap_too_large, id: group.shapes[link.first].id }
    }
  }

  outcome
}

// Turns the settlement's ids into positions, and gives each survivor its label.
fn resolve(group: Group, settlement: Settlement) -> Outcome {
  // A shape that's kept or discarded is taken out, so that it can't be listed again.
  var available = Map<Text, Size>()
  for i, shape in group.shapes { available[shape.id] = i }
  kept = settlement.keep.map(keep => take_out(edit available, group, keep.id))
  discarded = settlement.discard.map(id => take_out(edit available, group, id))

  linked = Set.of(group.links.map(link => (link.first, link.second)))
  var survivors = List<Survivor>()
  for i, keep in settlement.keep {
    var includes = Set<Size>(), labels = List.filled(1, group.shapes[kept[i]].damage)
    for id in keep.includes {
      position = available.get(id) else fail unavailable(group, id)
      if includes.has(position) { fail Refusal { problem: :listed_twice, id } }
      if not linked.has((min(position, kept[i]), max(position, kept[i]))) {
        fail Refusal { problem: :does_not_overlap, id }
      }

      includes.add(position)
      labels.push(group.shapes[position].damage)
    }

    label = choose_label(labels, keep.damage) catch problem {
      fail Refusal { problem, id: keep.id }
    }

    survivors.push(Survivor { kept: kept[i], includes: includes.keys(), damage: label })
  }

  Outcome { survivors, discarded }
}

fn take_out(edit available: Map<Text, Size>, group: Group, id: Str) -> Size {
  available.swap_remove(id) else fail unavailable(group, id)
}

fn unavailable(group: Group, id: Str) -> Refusal {
  is_in_group = group.shapes.any(shape => shape.id == id)
  Refusal { problem: if is_in_group { :listed_twice } else { :not_in_group }, id }
}

// The label that the map shows for a building whose shapes have these labels.
fn choose_label(labels: [Damage?], chosen: Damage?) -> Damage? {
  claim fails == if chosen is none { damage.in_conflict(labels) } else { not labels.has(chosen) }
  claim if succeeds and chosen is not none { result == chosen }

  // No label is made up, and none is dropped or overruled unless the validator chose.
  claim if succeeds and result is not none { labels.has(result) }
  claim if succeeds and chosen is none {
    every label in labels { label is none or label == result }
  }

  if chosen is not none {
    if not labels.has(chosen) { fail Problem.unreported_damage }
    return chosen
  }

  if damage.in_conflict(labels) { fail Problem.conflicting_damage }
  labels[try labels.find_where(label => label is not none)]
}
