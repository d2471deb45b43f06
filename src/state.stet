// What the server saves, and the rules that every change has to follow. A change edits a draft,
// which is discarded if it fails.
part space

import server/saved_state { Tx }
import server/store
import ./limits { Limits }
import ./names { Name, ProjectId }
import ./quota { ByteCount, Quota }

pub type State {
  departments: store.Table<Name, Quota> = store.Table(),
  projects: store.Table<ProjectId, Quota> = store.Table(),
}

pub State is store.Tables

pub const database = saved_state.Database<State>.new()

pub State is saved_state.Stored {
  fn rules(_before: State, _after: State, edit _tx: Tx) {}
}
