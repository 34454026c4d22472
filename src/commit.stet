// Writes a settled batch onto the map.
part commit_spec

import server/saved_state { Tx }
import ./groups { Group, Shape }
import ./map_rules { are_apart, is_free_of_overlaps }
import ./policy { AllowedPercent }
import ./review { fit_the_map, is_current, Review }
import ./settle { can_be_written, keeps_no_clash, Outcome, Survivor }
import ./state { Batch, Building, Report, Signature, State }

// `outcomes` has one for each of the review's groups. Returns the batch as it's now stored.
pub fn commit_batch(
  edit state: State,
  tx: Tx,
  map_id: Str,
  batch_id: Str,
  review: Review,
  outcomes: [Outcome],
) -> Batch {
  require outcomes.size == review.groups.size
  proved require is_ready(state, map_id, review.groups, outcomes)
  claim if is_free_of_overlaps(old state) { is_free_of_overlaps(state) }
  claim leaves_the_rest(old state, state, map_id, review.groups)
  claim every i, group in review.groups {
    is_written(old state, state, map_id, result.volunteer, group, outcomes[i])
  }

  var batch = state.batches.get((map_id, batch_id)) else panic("the batch exists")
  var discarded = List<Text>()
  for i, group in review.groups {
    invariant every k in 0..i {
      is_written(old state, state, map_id, batch.volunteer, review.groups[k], outcomes[k])
    }

    invariant every k in i..review.groups.size {
      is_untouched(review.groups[k], old state, state, map_id)
    }

    write_group(edit state, map_id, batch.volunteer, group, outcomes[i])
    prove is_written(old state, state, map_id, batch.volunteer, group, outcomes[i])
    discarded.append(outcomes[i].discarded.map(position => group.shapes[position].id))
  }

  signature = Signature { validator: tx.user_id, at: tx.now }
  batch.status = :committed(signature, shift: review.offset, discarded: discarded)
  if review.basis is :tie(tie, _) { batch.tie = tie }
  state.batches.put((map_id, batch_id), batch)
  proof commit_adds_no_overlap(old state, state, map_id, batch.volunteer, review.groups, outcomes)
  batch
}

fn write_group(edit state: State, map_id: Str, volunteer: Str, group: Group, outcome: Outcome) {
  proved require is_current(group, state, map_id)
  proved require can_be_written(group, outcome)
  claim is_written(old state, state, map_id, volunteer, group, outcome)
  claim changes_only(group, old state, state, map_id)

  reports = group.shapes.map(shape => reports_of(state, map_id, volunteer, shape))
  buildings = outcome.survivors.map(survivor => build(group, survivor, reports))

  for k, survivor in outcome.survivors {
    invariant every done in 0..k {
      state.standing(map_id, group.shapes[outcome.survivors[done].kept].id) == buildings[done]
    }

    invariant every i, shape in group.shapes {
      shape.is_mapped
        or (any it in outcome.survivors { it.kept == i })
        or state.standing(map_id, shape.id) is none
    }

    state.buildings.put((map_id, group.shapes[survivor.kept].id), buildings[k])
  }

  retire(edit state, map_id, group, heirs_of(group, outcome))
}

// `reports` has those of each shape in the group.
fn build(group: Group, survivor: Survivor, reports: [List<Report>]) -> Building {
  claim group.shapes.get(survivor.kept)?.outline == result.outline
  claim result.damage == survivor.damage and result.is_on_map()
  claim every report: Report {
    result.reports.has(report)
      == any i, brought in reports { survivor.merges(i) and brought.has(report) }
  }

  var merged = reports[survivor.kept]
  for at, position in survivor.includes {
    invariant every done in survivor.includes[..at] { done < reports.size }
    invariant every it: Report {
      merged.has(it)
        == (reports[survivor.kept].has(it)
          or any done in survivor.includes[..at] { reports[done].has(it) })
    }

    add_reports(edit merged, reports[position])
  }

  Building {
    outline: group.shapes[survivor.kept].outline,
    damage: survivor.damage,
    reports: merged,
  }
}

// The parts of an earlier split have the same reports from their parent, which are added once.
fn add_reports(edit reports: List<Report>, more: [Report]) {
  claim every it: Report { reports.has(it) == ((old reports).has(it) or more.has(it)) }

  for report in more { _ = reports.push_unique(report) }
}

// For each shape, the ids of the survivors that include it.
fn heirs_of(group: Group, outcome: Outcome) -> List<List<Text>> {
  claim result.size == group.shapes.size
  claim every i, ids in result {
    ids.is_empty() == every survivor in outcome.survivors {
      every it in survivor.includes { it != i }
    }
  }

  var heirs = List.filled(group.shapes.size, List<Text>())
  for survivor in outcome.survivors {
    spec earlier = heirs
    for at, position in survivor.includes {
      invariant every i, ids in heirs {
        ids.is_empty()
          == (earlier[i].is_empty() and every it in survivor.includes[..at] { it != i })
      }

      heirs[position].push(group.shapes[survivor.kept].id)
    }
  }

  heirs
}

// Takes the buildings that have heirs off the map.
fn retire(edit state: State, map_id: Str, group: Group, heirs: [List<Text>]) {
  proved require heirs.size == group.shapes.size and group.has_distinct_ids()
  claim changes_only(group, old state, state, map_id)
  claim every i, shape in group.shapes {
    state.standing(map_id, shape.id)
      == if shape.is_mapped and not heirs[i].is_empty() {
        none
      } else {
        (old state).standing(map_id, shape.id)
      }
  }

  for at, included in group.shapes {
    invariant every i, shape in group.shapes {
      state.standing(map_id, shape.id)
        == if i < at and shape.is_mapped and not heirs[i].is_empty() {
          none
        } else {
          (old state).standing(map_id, shape.id)
        }
    }

    if not included.is_mapped or heirs[at].is_empty() { continue }
    is_found = state.buildings.update((map_id, included.id), it => { it.replaced_by = heirs[at] })
    if not is_found { panic("a mapped shape is a stored building") }
  }
}

fn reports_of(state: State, map_id: Str, volunteer: Str, shape: Shape) -> List<Report> {
  claim every report: Report {
    result.has(report) == brings(shape, report, state, map_id, volunteer)
  }

  if not shape.is_mapped {
    return [Report { outline: shape.id, volunteer, damage: shape.damage }]
  }

  state.buildings.get((map_id, shape.id))?.reports else panic("a mapped shape is a stored building")
}
