// The stored data, and the rules that every change to it has to pass.
import server/saved_state { Tx }
import server/store
import ./policy { Policy }
import ./roles { Role }

pub type MapName = Text where 1 <= it.char_count() <= 200

// One village or district, with its own local coordinates.
pub data DisasterMap { name: MapName, policy: Policy }

pub type State { pub maps: store.Table<Text, DisasterMap> = store.Table() }
pub State is store.Tables

pub const database = saved_state.Database<State>.new()

pub State is saved_state.Stored {
  keeps_members = true

  // Routes refuse bad requests themselves. These rules are for the day that one has a bug.
  fn rules(before: State, after: State, edit tx: Tx) {
    State { maps } = after  // A new table won't compile until it's listed here.
    is_validator = tx.role >= Role.validator.rank

    made_by_validator = maps.all_changes(before.maps, (_, _, _) => is_validator)
    tx.guard_rule("only a validator makes a map", made_by_validator)

    // Lowering the allowed share would leave the buildings that are already mapped in breach of it.
    tx.guard_rule("a map's policy never changes", maps.all_old_rows(before.maps, _ => false))
  }
}
