// The stored data, and the rules that every change to it has to follow.
import server/saved_state
import server/store
import ./names { TrackId }

pub data Track {}

pub type State { pub catalog: store.Table<TrackId, Track> = store.Table() }

pub State is store.Tables

pub const database = saved_state.Database<State>.new()

pub State is saved_state.Stored {
  // This runs after every change, and nothing is saved if a rule is broken.
  fn rules(before: State, after: State, edit tx: saved_state.Tx) {
    tracks_stay = after.catalog.all_old_rows(before.catalog, _ => false)
    tx.guard_rule("a track stays in the catalog", tracks_stay)
  }
}
