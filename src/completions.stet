// Looks for a completion's files before it's confirmed, since its caller may then delete the only
// other copy. It reads none of their bytes.
import tasks
import server/listener
import ./names { PartVersion, ProjectId, UploadId }
import ./part_files { PartFiles }
import ./refusal { Refusal }
import ./state { database }

// Fails if the records refuse this completion, or if it's a new one and a file is missing or isn't
// of its stored size.
pub fn check_files(files: PartFiles, project: ProjectId, id: UploadId, chosen: [PartVersion]) {
  // It looks for the file of each named version once, in order.
  claim before PartFiles.is_in_place(_, file) {
    last state.State.stored_file(_, owner, upload, named) returned found
      and owner == project
      and upload == id
      and chosen.get(PartFiles.is_in_place.calls.size) == some(named)
      and found == some(file)
  }

  // It finds them all, unless the completion is a repeat or has lost a version from the records.
  claim if succeeds {
    (PartFiles.is_in_place.calls.size == chosen.size and PartFiles.is_in_place never returned false)
      or is_new returned false
      or state.State.stored_file returned none
  }

  claim if succeeds { PartFiles.is_in_place never failed }

  if not is_new(project, id, chosen) { return }

  for done, named in chosen {
    invariant PartFiles.is_in_place.calls.size == done

    // A version that has been freed never comes back, so the completion will be refused for it.
    file = database.state().stored_file(project, id, named) else return
    if not files.is_in_place(file) {
      if not is_new(project, id, chosen) { return }  // Other requests have run since it was asked.
      Log.line("a completion of upload {id} in {project} was refused: {files.damage(file.id)}")
      fail Refusal.damaged_part(named)
    }

    if not tasks.yield_now() { fail listener.EndReason.aborted }
  }
}

// Returns false for a repeat, and fails for any other completion that the records refuse.
fn is_new(project: ProjectId, id: UploadId, chosen: [PartVersion]) -> Bool {
  saved = database.state()
  if saved.completed_size(project, id, chosen) is not none { return false }
  _ = saved.check_completion(project, id, chosen)
  true
}
