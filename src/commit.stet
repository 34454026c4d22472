// Writes a settled batch onto the map.
import server/saved_state { Tx }
import ./groups { Group, Shape }
import ./review { Review }
import ./settle { Outcome }
import ./state { Batch, Building, Report, Signature, State }

// `outcomes` has one for each of the review's groups. Returns the batch as it's now stored.
pub fn commit_batch(
  edit state: State,
  tx: Tx,
  map_id: Str,
  batch_id: Str,
  review: Review,
  outcomes: [Outcome],
) -> Batch {
  require outcomes.size == review.groups.size

  var batch = state.batches.get((map_id, batch_id)) else panic("the batch exists")
  var discarded = List<Text>()
  for i, group in review.groups {
    write_group(edit state, map_id, batch.volunteer, group, outcomes[i])
    discarded.append(outcomes[i].discarded.map(position => group.shapes[position].id))
  }

  signature = Signature { validator: tx.user_id, at: tx.now }
  batch.status = :committed(signature, shift: review.offset, discarded: discarded)
  state.batches.put((map_id, batch_id), batch)
  batch
}

fn write_group(edit state: State, map_id: Str, volunteer: Str, group: Group, outcome: Outcome) {
  reports = group.shapes.map(shape => reports_of(state, map_id, volunteer, shape))
  var successors = Map<Text, List<Text>>()
  for survivor in outcome.survivors {
    kept = group.shapes[survivor.kept]
    var building = Building {
      outline: kept.outline,
      damage: survivor.damage,
      reports: reports[survivor.kept],
    }

    for position in survivor.includes {
      // The parts of an earlier split have the same reports from their parent.
      for report in reports[position] { _ = building.reports.push_unique(report) }
      included = group.shapes[position]
      if included.is_mapped { successors.get_or_insert(included.id, []).push(kept.id) }
    }

    state.buildings.put((map_id, kept.id), building)
  }

  for id, replaced_by in successors {
    is_found =
      state.buildings.update((map_id, id), building => { building.replaced_by = replaced_by })
    if not is_found { panic("a mapped shape is a stored building") }
  }
}

fn reports_of(state: State, map_id: Str, volunteer: Str, shape: Shape) -> List<Report> {
  if not shape.is_mapped {
    return [Report { outline: shape.id, volunteer, damage: shape.damage }]
  }

  state.buildings.get((map_id, shape.id))?.reports else panic("a mapped shape is a stored building")
}
