// What the server saves, and the rules that every change has to follow. A change edits a draft,
// which is discarded if it fails.
part space, uploads

import server/jobs
import server/saved_state { Tx }
import server/store
import ./limits { Limits, Policy }
import ./names { Name, ObjectName, ProjectId, UploadId }
import ./quota { ByteCount, Quota }
import ./refusal { Refusal }

const page_size = 1000

pub type State {
  pub readonly policy: Policy = Policy {},
  departments: store.Table<Name, Quota> = store.Table(),
  projects: store.Table<ProjectId, Quota> = store.Table(),
  uploads: store.Table<UploadId, Upload, store.InMemory, UploadIndexes> = store.Table(),
}

pub State is store.Tables

pub const database = saved_state.Database<State>.new()

pub State is saved_state.Stored {
  fn rules(_before: State, _after: State, edit _tx: Tx) {}
}
