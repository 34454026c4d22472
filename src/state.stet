// The stored data, and the rules that every change to it has to pass.
import server/saved_state { Tx }
import server/store
import ./damage { Damage }
import ./outline { Outline }
import ./policy { Policy }
import ./roles { Role }

pub type MapName = Text where 1 <= it.char_count() <= 200

// One village or district, with its own local coordinates.
pub data DisasterMap { name: MapName, policy: Policy }

pub type Stage = pending | committed | rejected

pub data Batch {
  volunteer: Text,
  uploaded_at: Moment,
  outline_count: Size,
  status: Stage = :pending,
}

pub data BatchIndexes { stage: store.Index<(Text, Text)>, pending_for: store.Index<Text> }

pub BatchIndexes is store.Indexes<(Text, Text), Batch> {
  fn add_keys(edit self, key: (Text, Text), batch: Batch) {
    @stage.add((key.0, batch.status.name))
    if batch.status is :pending { @pending_for.add(batch.volunteer) }
  }
}

// One outline of a batch, as it was uploaded.
pub data Trace { batch: Text, outline: Outline, damage: Damage? }

pub fn trace_id(batch_id: Str, position: Int) -> Text { "{batch_id}-{position}" }

// Apart from `maps`, each table's key is a map's id and then the row's own.
pub type State {
  pub maps: store.Table<Text, DisasterMap> = store.Table(),
  pub batches: store.Table<(Text, Text), Batch, store.InMemory, BatchIndexes> = store.Table(),
  pub traces: store.Table<(Text, Text), Trace> = store.Table(),
}

pub State is store.Tables

// A batch's outlines and their ids, in the order of its upload.
pub fn State.traces_of(self, map_id: Str, batch_id: Str) -> List<(Text, Trace)> {
  batch = @batches.get((map_id, batch_id)) else panic("the batch exists")
  List.filled_by(batch.outline_count, i => {
    id = trace_id(batch_id, i)
    (id, @traces.get((map_id, id)) else panic("a batch is saved with its outlines"))
  })
}

pub const database = saved_state.Database<State>.new()

pub State is saved_state.Stored {
  keeps_members = true

  // Routes refuse bad requests themselves. These rules are for the day that one has a bug.
  fn rules(before: State, after: State, edit tx: Tx) {
    State { maps, batches, traces } = after  // A new table won't compile until it's listed here.
    is_validator = tx.role >= Role.validator.rank

    made_by_validator = maps.all_changes(before.maps, (_, _, _) => is_validator)
    tx.guard_rule("only a validator makes a map", made_by_validator)

    // Lowering the allowed share would leave the buildings that are already mapped in breach of it.
    tx.guard_rule("a map's policy never changes", maps.all_old_rows(before.maps, _ => false))

    own_name =
      batches.all_new_values(before.batches, batch => batch.volunteer, id => id == tx.user_id)
    tx.guard_rule("a batch is uploaded in the caller's own name", own_name)

    uploads_fixed = traces.all_old_rows(before.traces, _ => false)
    tx.guard_rule("an uploaded outline and its label never change", uploads_fixed)
  }
}
