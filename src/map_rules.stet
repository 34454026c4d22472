// The rules about buildings that `State.rules` tests at every change. They look only at the rows
// before and after, so a slip in reviewing, settling or committing can't get past them.
import ./overlap { clash, overlap_too_much }
import ./state { Batch, Building, Report, State }

// A row that a change added or edited. `was` is none for a new one.
pub data Changed { map_id: Text, id: Text, was: Building?, now: Building }

// Returns none if a row was removed.
pub fn changed_buildings(before: State, after: State) -> List<Changed>? {
  var changed = List<Changed>()
  none_removed = after.buildings.all_changes(before.buildings, ((map_id, id), was, now) => {
    changed.push(Changed { map_id, id, was, now: now else return false })
    true
  })

  if none_removed { changed } else { none }
}

// On every map, no two buildings overlap by more than its allowed share.
pub spec fn is_free_of_overlaps(state: State) -> Bool {
  every map_id: Text {
    every a: Text {
      every b: Text { a == b or are_apart(state, map_id, a, b) }
    }
  }
}

pub spec fn are_apart(state: State, map_id: Str, a: Str, b: Str) -> Bool {
  first = state.standing(map_id, a) else return true
  second = state.standing(map_id, b) else return true
  state.maps.row(map_id) is some(map)
    and not overlap_too_much(first.outline, second.outline, map.policy.allowed_overlap_percent)
}

pub proof fn new_store_is_free_of_overlaps() { claim is_free_of_overlaps(State {}) }

// A lower allowed share holds for the buildings that are already mapped too.
pub fn lowered_shares_fit(before: State, after: State) -> Bool {
  after.maps.all_changes(before.maps, (map_id, was, now) => {
    earlier = was?.policy.allowed_overlap_percent else return true
    allowed = now?.policy.allowed_overlap_percent else return true
    allowed >= earlier or after.find_clash(map_id, allowed) is none
  })
}

// Outlines never change and no building comes back, so while the allowed share stays the same, only
// a new one can bring an overlap.
pub fn no_clashes(after: State, changed: [Changed]) -> Bool {
  for map_id, added in changed.filter(it => it.was is none).group_by(it => it.map_id) {
    allowed = after.maps.get(map_id)?.policy.allowed_overlap_percent else return false
    for (id, other) in after.buildings_near(map_id, added.map(it => it.now.outline.bounds)) {
      if added.any(it => clash(it.now.outline, other.outline, allowed) and it.id != id) {
        return false
      }
    }
  }

  true
}

// A new building is its uploaded outline, moved by the shift of a batch that this change commits.
pub fn is_in_place(before: State, after: State, changed: Changed) -> Bool {
  Changed { map_id, id, was, now } = changed
  if was is some(earlier) {
    return earlier.outline == now.outline and earlier.is_on_map()
  }

  trace = after.traces.get((map_id, id)) else return false
  before.batches.get((map_id, trace.batch))?.status is some(:pending)
    and after.batches.get((map_id, trace.batch))?.status is some(:committed(_, shift, _))
    and now.outline == trace.outline.moved(shift)
}

// A building keeps its reports and passes them on to whatever replaces it. The map shows one of
// their labels, if they have any.
pub fn keeps_reports(after: State, changed: Changed) -> Bool {
  Changed { map_id, was, now, .. } = changed
  labels = now.reports.filter_map(report => report.damage)
  shows_a_label = if now.damage is some(label) { labels.has(label) } else { labels.is_empty() }
  shows_a_label
    and (was?.reports else []).all(report => now.reports.has(report))
    and now.replaced_by.all(id => {
      after.buildings.get((map_id, id)) is some(heir)
        and heir.is_on_map()
        and now.reports.all(report => heir.reports.has(report))
    })
}

// A building gains reports only from the buildings that it replaces, and from the outlines that
// this change commits. It shows a label that it or one of those showed, so one that was overruled
// can't come back by itself. A rule can't see the request, so which label the validator chose is
// left to the claims on `settle`.
pub fn labels_have_sources(before: State, after: State, changed: [Changed]) -> Bool {
  var sources = Map<(Text, Text), List<Size>>()  // positions in `changed`, by the heir's key
  for at, Changed { map_id, id, was, now } in changed {
    if was is none { continue }
    for heir in now.replaced_by + [id] { sources.get_or_insert((map_id, heir), []).push(at) }
  }

  for Changed { map_id, id, now, .. } in changed {
    merged = (sources.swap_remove((map_id, id)) else []).filter_map(at => changed[at].was)
    inherited = Set.of(merged.flat_map(it => it.reports))
    fresh = now.reports.filter(report => not inherited.has(report))
    if not fresh.all(report => is_being_committed(before, after, map_id, report)) { return false }

    labels = merged.map(it => it.damage) + fresh.map(report => report.damage)
    if not labels.has(now.damage) { return false }
  }

  true
}

// The report is just what a volunteer uploaded, in a batch that this change commits.
fn is_being_committed(before: State, after: State, map_id: Str, report: Report) -> Bool {
  trace = after.traces.get((map_id, report.outline)) else return false
  batch = after.batches.get((map_id, trace.batch)) else return false
  before.batches.get((map_id, trace.batch))?.status is some(:pending)
    and batch.status is :committed(_, _, _)
    and report.volunteer == batch.volunteer
    and report.damage == trace.damage
}

// Each outline of a committed batch is reported on a building, or else was discarded by name.
pub fn is_accounted_for(
  after: State,
  map_id: Str,
  batch_id: Str,
  batch: Batch,
  changed: [Changed],
) -> Bool {
  :committed(_, _, discarded) = batch.status else return true
  standing = changed.filter(it => it.map_id == map_id and it.now.is_on_map())
  reports = Set.of(standing.flat_map(it => it.now.reports))
  after.traces_of(map_id, batch_id).all(((id, trace)) => {
    report = Report { outline: id, volunteer: batch.volunteer, damage: trace.damage }
    reports.has(report) != discarded.has(id)
  })
}
