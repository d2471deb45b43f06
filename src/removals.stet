// Removes a part's file once no row refers to it.
part of state

const files_per_job = 100
const max_waiting_jobs = 32  // for each project, before its new files have to wait

data Removal { files: List<Text> }

Removal is Json { is_saved = true }

data Removals {}

Removals is jobs.Queue {
  name = "removals"
  Value = Removal
}

// This is part of every change, so none can free a part's space and leave its file behind.
fn queue_removals(before: State, after: State, edit tx: Tx) {
  var unused = Map<ProjectId, List<Text>>()
  _ = after.parts.all_changes(before.parts, (_, old_part, new_part) => {
    if old_part is some(part) and part.file() is some(file) and new_part?.file() != file {
      unused.get_or_insert(part.project, []).push(Text(file))
    }

    true
  })

  for project, files in unused {
    for batch in files.chunks(files_per_job) {
      Removals {}.add(edit tx, "{project}", Removal { files: copy batch })
    }
  }
}

pub data RemovalsBehind {}

// Freed space can be reserved again at once. So a project mustn't make new files while many of its
// old ones are still there, or it could fill the disk.
pub fn check_removals(tx: Tx, project: ProjectId) {
  if Removals {}.count_for(tx, "{project}") >= max_waiting_jobs { fail RemovalsBehind {} }
}

// Works through the queue until the server stops.
pub fn remove_unused_files(files: PartFiles) {
  Removals {}.run_calls(
    database,
    :exact,
    job => files.remove(job.value.files.map(id => FileId(id))) catch e { fail e.error() },
    jobs.Options { give_up: :not_ever, waits: [1s, 10s], max_concurrent: 16 },
  )
}
