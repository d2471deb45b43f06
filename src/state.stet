// What the server saves, and the rules that every change has to follow. A change edits a draft,
// which is discarded if it fails.
part state/startup
part state/charges
part state/uploads
part state/expiry
part state/parts
part state/transfers
part state/objects
part state/removals
part state/oversight
part state/caller_changes

// These define the terms that claims use, and none of them is built.
part state/spec/applied_limits
part state/spec/balanced_charges
part state/spec/consistent_rows
part state/spec/justified_refusals
part state/spec/project_view
part state/spec/write_isolation

import codec
import json { Json }
import tasks
import server/jobs
import server/rules
import server/saved_state { Tx }
import server/store
import ./limits { DepartmentLimits, Limits, Policy }
import ./names { Name, ObjectName, PartNumber, PartVersion, ProjectId, UploadId, Version }
import ./part_files { FileId, PartFiles, StoredFile }
import ./quota { ByteCount, Quota }
import ./refusal { Refusal }

pub const page_size = 1000

// Each change waits for a sync, and those that are made together share one. So main's own tasks
// make this many at a time, whether they're for orders or for expiry.
pub const changes_at_once = 64

pub type State {
  pub readonly policy: Policy = Policy {},
  departments: store.Table<Name, Quota> = store.Table(),
  projects: store.Table<ProjectId, Quota> = store.Table(),
  overrides: store.Table<ProjectId, Override> = store.Table(),
  uploads: store.Table<UploadId, Upload, store.InMemory, UploadIndexes> = store.Table(),
  parts: store.Table<PartKey, Part, store.InMemory, PartIndexes> = store.Table(),
  objects: store.Table<UploadId, Object, store.InMemory, ObjectIndexes> = store.Table(),
}

pub State is store.Tables

pub const database = saved_state.Database<State>.new()

pub fn State.new() -> State { State {} }

pub State is saved_state.Stored {
  keeps_jobs = true

  fn add_to_change(before: State, edit after: State, edit tx: Tx) {
    queue_removals(before, after, edit tx)
  }

  fn rules(before: State, after: State, edit tx: Tx) {
    tx.guard_rule(
      "charged space equals stored bytes plus open reservations",
      charges_follow(before, after, part => part.stored_bytes(), held => held.stored)
        and charges_follow(before, after, part => part.reserved_bytes(), held => held.reserved),
    )

    objects_are_fixed = after.parts.all_changes(before.parts, (key, _, _) => {
      not (before.objects.has(key.0) and after.objects.has(key.0))
    })

    tx.guard_rule("an object's parts don't change until it's deleted", objects_are_fixed)

    records_are_fixed =
      after.objects.all_changes(before.objects, (_, was, now) => was is none or now is none)
    tx.guard_rule("an object's record doesn't change until it's deleted", records_are_fixed)

    stored_are_fixed = after.parts.all_changes(before.parts, (_, was, now) => {
      was?.status is not some(:stored(_, _)) or now is none
    })

    tx.guard_rule("a stored version doesn't change until it's freed", stored_are_fixed)

    // These are proved for every change, including any that's added later.
    if not tx.skips_proof {
      proved require if before.is_balanced() { after.is_balanced() }
      proved require if before.is_consistent() { after.is_consistent() }
      proved require if before.is_consistent() { objects_are_fixed }
      proved require if before.is_consistent() { records_are_fixed }
      proved require if before.is_consistent() { stored_are_fixed }
    }
  }
}

// Returns whether each project's and department's `charge` has moved by as much as the `amount` of
// its parts has.
inline fn charges_follow(
  before: State,
  after: State,
  amount: pure fn(Part) -> Int,
  charge: pure fn(Quota) -> Int,
) -> Bool {
  after.parts.totals_match(
    before.parts,
    part => part.project,
    amount,
    after.projects,
    before.projects,
    charge,
  )
    and after.parts.totals_match(
      before.parts,
      part => part.project.department,
      amount,
      after.departments,
      before.departments,
      charge,
    )
}
