// The stored data, and the rules that every change to it has to pass.
part state_clashes, state_search

import server/saved_state { Tx }
import server/store
import ./damage { Damage }
import ./map_rules
import ./outline { Outline }
import ./overlap { clash, overlap_too_much }
import ./plane { Bounds, Point }
import ./policy { AllowedPercent, Policy }
import ./roles { Role }

pub type MapName = Text where 1 <= it.char_count() <= 200

// One village or district, with its own local coordinates.
pub data DisasterMap { name: MapName, policy: Policy }

pub data Signature { validator: Text, at: Moment }

// Says that an outline of a batch is a tracing of a mapped building, by their ids.
pub data Tie { outline: Text, building: Text }

// `discarded` has the ids of the outlines that the validator left off the map.
pub type Status =
  | pending
  | committed(signature: Signature, shift: Point, discarded: List<Text>)
  | rejected(signature: Signature, reason: Reason)

pub type Reason = Text where 1 <= it.char_count() <= 2_000
pub type Stage = pending | committed | rejected

pub fn Status.stage(self) -> Stage {
  match self {
    :pending => :pending
    :committed(_, _, _) => :committed
    :rejected(_, _) => :rejected
  }
}

pub data Batch {
  volunteer: Text,
  uploaded_at: Moment,
  outline_count: Size,
  status: Status = :pending,
  // What a committed batch's shift came from, unless that was one of its preview's options.
  tie: Tie? = none,
}

pub data BatchIndexes { stage: store.Index<(Text, Text)>, pending_for: store.Index<Text> }

pub BatchIndexes is store.Indexes<(Text, Text), Batch> {
  fn add_keys(edit self, key: (Text, Text), batch: Batch) {
    @stage.add((key.0, batch.status.stage().name))
    if batch.status is :pending { @pending_for.add(batch.volunteer) }
  }
}

// One outline of a batch, as it was uploaded.
pub data Trace { batch: Text, outline: Outline, damage: Damage? }

pub fn trace_id(batch_id: Str, position: Int) -> Text { "{batch_id}-{position}" }

// What one volunteer said of a building, in the outline whose id is `outline`.
pub data Report { outline: Text, volunteer: Text, damage: Damage? }

// A building has the id of the outline that it was made from. `damage` is the label that the map
// shows. One that has been replaced is off the map, but its row stays, to say where it went.
pub data Building {
  outline: Outline,
  damage: Damage?,
  reports: List<Report>,
  replaced_by: List<Text> = [],
}

pub fn Building.is_on_map(self) -> Bool { @replaced_by.is_empty() }

pub data BuildingIndexes { on_map: store.Index<Text>, cell: store.Index<(Text, Int, Int)> }

pub BuildingIndexes is store.Indexes<(Text, Text), Building> {
  fn add_keys(edit self, key: (Text, Text), building: Building) {
    claim every cell: (Text, Int, Int) {
      if @cell.has(cell) and not (old @cell).has(cell) { cell.0 == key.0 and building.is_on_map() }
    }

    claim every cell: (Int, Int) {
      if building.is_on_map() and building.outline.bounds.touches(cell) {
        @cell.has((key.0, cell.0, cell.1))
      }
    }

    claim if building.is_on_map() { @on_map.has(key.0) }

    if not building.is_on_map() { return }
    @on_map.add(key.0)
    for (column, row) in building.outline.bounds.cells() { @cell.add((key.0, column, row)) }
  }
}

// Apart from `maps`, each table's key is a map's id and then the row's own.
pub type State {
  pub maps: store.Table<Text, DisasterMap> = store.Table(),
  pub batches: store.Table<(Text, Text), Batch, store.InMemory, BatchIndexes> = store.Table(),
  pub traces: store.Table<(Text, Text), Trace> = store.Table(),
  pub buildings: store.Table<(Text, Text), Building, store.InMemory, BuildingIndexes> =
    store.Table(),
}

pub State is store.Tables

// A batch's outlines and their ids, in the order of its upload.
pub fn State.traces_of(self, map_id: Str, batch_id: Str) -> List<(Text, Trace)> {
  claim @batches.row((map_id, batch_id))?.outline_count == result.size
  claim every i, (id, trace) in result {
    id == trace_id(batch_id, i) and @traces.row((map_id, id)) == trace
  }

  claim every j in 0..result.size {
    every i in 0..j { result[i].0 != result[j].0 }
  }

  batch = @batches.get((map_id, batch_id)) else panic("the batch exists")
  List.filled_by(batch.outline_count, i => {
    id = trace_id(batch_id, i)
    (id, @traces.get((map_id, id)) else panic("a batch is saved with its outlines"))
  })
}

// The building with this id, unless it has been replaced.
pub spec fn State.standing(self, map_id: Str, id: Str) -> Building? {
  if max(map_id.size, id.size) > Size.max_items() { return none }  // No real text is that long.
  if @buildings.row((map_id, id)) is some(building) and building.is_on_map() {
    building
  } else {
    none
  }
}

pub const database = saved_state.Database<State>.new()

pub State is saved_state.Stored {
  keeps_members = true

  // Routes refuse bad requests themselves. These rules are for the day that one has a bug.
  fn rules(before: State, after: State, edit tx: Tx) {
    // A new table won't compile until it's listed here.
    State { maps, batches, traces, buildings: _ } = after
    is_validator = tx.role >= Role.validator.rank

    by_validator = maps.all_changes(before.maps, (_, _, _) => is_validator)
    tx.guard_rule("only a validator makes a map or changes its policy", by_validator)

    only_policy = maps.all_changes(before.maps, (_, was, now) => {
      map = now else return false
      earlier = was else return true
      map == DisasterMap { ..earlier, policy: map.policy }
    })

    tx.guard_rule("a map stays, and only its policy changes", only_policy)

    own_name =
      batches.all_new_values(before.batches, batch => batch.volunteer, id => id == tx.user_id)
    tx.guard_rule("a batch is uploaded in the caller's own name", own_name)

    uploads_fixed = traces.all_old_rows(before.traces, _ => false)
    tx.guard_rule("an uploaded outline and its label never change", uploads_fixed)

    decided_once =
      batches.all_old_rows(before.batches, it => is_validator and it.status is :pending)
    tx.guard_rule("a batch is decided once, by a validator", decided_once)

    // A lower `outline_count` would hide outlines from the last rule here.
    only_decision = batches.all_changes(before.batches, (_, was, now) => {
      batch = now else return false
      earlier = was else return batch.status is :pending
      batch == Batch { ..earlier, status: batch.status, tie: batch.tie }
    })

    tx.guard_rule("a batch starts as pending, and only its decision changes", only_decision)

    tied_at_commit = batches.all_changes(before.batches, (_, _, now) => {
      now is some(batch) and (batch.tie is none or batch.status is :committed(_, _, _))
    })

    tx.guard_rule("only a committed batch has a tie", tied_at_commit)

    changed = map_rules.changed_buildings(before, after)
      else return tx.guard_rule("a building is replaced, and never removed", false)

    tx.guard_rule("only a validator changes the buildings", changed.is_empty() or is_validator)

    buildings_stay = changed.is_empty() or maps.all_old_rows(before.maps, _ => false)
    tx.guard_rule("a change of policy leaves the buildings as they are", buildings_stay)

    apart = map_rules.no_clashes(after, changed) and map_rules.lowered_shares_fit(before, after)
    tx.guard_rule("no two buildings overlap too much", apart)

    in_place = changed.all(it => map_rules.is_in_place(before, after, it))
    tx.guard_rule("a building is where its batch's shift put it", in_place)

    reports_kept = changed.all(it => map_rules.keeps_reports(after, it))
    tx.guard_rule("a building keeps its volunteers' labels", reports_kept)

    have_sources = map_rules.labels_have_sources(before, after, changed)
    tx.guard_rule("a building's labels come from the shapes that it merges", have_sources)

    all_accounted_for = batches.all_changes(before.batches, ((map_id, id), _, now) => {
      now is some(batch) and map_rules.is_accounted_for(after, map_id, id, batch, changed)
    })

    tx.guard_rule("a commit accounts for every outline", all_accounted_for)

    // This is proved of every route, and never runs. Only the tests' changes skip it.
    if not tx.skips_proof {
      proved require if map_rules.is_free_of_overlaps(before) {
        map_rules.is_free_of_overlaps(after)
      }
    }
  }
}
