// Removes a part's file once no row refers to it.
part of state

const files_per_job = 100
const max_waiting_jobs = 32  // for each project, before its new files have to wait

// While memory is short, the queue fails a change that adds a job for an owner who has this many.
const jobs_per_owner = 100

data Removal { files: List<Text> }

Removal is Json { is_saved = true }

data Removals {}

Removals is jobs.Queue {
  name = "removals"
  Value = Removal
}

// This is part of every change, so none can free a part's space and leave its file behind.
fn queue_removals(before: State, after: State, edit tx: Tx) {
  var unused = Map<ProjectId, List<Text>>()
  _ = after.parts.all_changes(before.parts, (_, old_part, new_part) => {
    if old_part is some(part) and part.file() is some(file) and new_part?.file() != file {
      unused.get_or_insert(part.project, []).push(Text(file))
    }

    true
  })

  for project, files in unused {
    var lane = 0
    for batch in files.chunks(files_per_job) {
      while Removals {}.count_for(tx, lane_owner(project, lane)) >= jobs_per_owner { lane += 1 }
      Removals {}.add(edit tx, lane_owner(project, lane), Removal { files: copy batch })
    }
  }
}

// Freeing mustn't be refused, so a project's jobs overflow into further lanes, each with an owner
// of its own. Owners take turns, so a lane empties no later than those before it, unless it's
// stuck.
fn lane_owner(project: ProjectId, lane: Int) -> Text {
  if lane == 0 { "{project}" } else { "{project} {lane}" }
}

pub data RemovalsBehind {}

// Freed space can be reserved again at once. So a project mustn't make new files while many of its
// old ones are still there, or it could fill the disk.
pub fn check_removals(tx: Tx, project: ProjectId) {
  var waiting = 0, lane = 0
  while waiting < max_waiting_jobs {
    count = Removals {}.count_for(tx, lane_owner(project, lane))
    if count == 0 { return }
    waiting += count
    lane += 1
  }

  fail RemovalsBehind {}
}

// Works through the queue until the server stops.
pub fn remove_unused_files(files: PartFiles) {
  Removals {}.run_calls(
    database,
    :exact,
    job => files.remove(job.value.files.map(id => FileId(id))) catch e { fail e.error() },
    jobs.Options { give_up: :not_ever, waits: [1s, 10s], max_concurrent: 16 },
  )
}
