// Compares the State with a plain model of SPEC.md, over long runs of interleaved requests.
import json
import random
import ./limits { Limits }
import ./names { PartVersion, ProjectId, UploadId }
import ./part_files { FileId, StoredFile }
import ./refusal { Refusal }
import ./state { State, Transfer }

const limits_file = `
  {"departments": {
    "a": {"limit": 45, "projects": {"x": 30, "y": 30}},
    "b": {"limit": 45, "projects": {"x": 30}}
  }}
  `

const projects: List<ProjectId> = [
  ProjectId { department: "a", name: "x" },
  ProjectId { department: "a", name: "y" },
  ProjectId { department: "b", name: "x" },
]

const now = Moment.epoch()

// The model keeps no totals. It has every version that was ever announced, and what became of it.
type Fate = reserved | stored | gone
type Stage = open | completed | ended

data Announcement { named: PartVersion, size: Int, fate: Fate = :reserved, tries: Int = 0 }

data ModelUpload {
  id: UploadId,  // which is also its name
  project: ProjectId,
  stage: Stage = :open,
  versions: List<Announcement> = [],
}

fn total(uploads: [ModelUpload], fate: Fate, counts: fn(ProjectId) -> Bool) -> Int {
  var sum = 0
  for upload in uploads {
    for version in upload.versions {
      if counts(upload.project) and version.fate == fate { sum += version.size }
    }
  }

  sum
}

fn room_for(uploads: [ModelUpload], project: ProjectId) -> Int {
  var own = 30, department = 45
  for fate in [Fate.reserved, :stored] {
    own -= total(uploads, fate, other => other == project)
    department -= total(uploads, fate, other => other.department == project.department)
  }

  min(own, department)
}

// Like the store, this discards the edits of a change that's refused.
fn accepts(edit saved: State, change: fn(edit State) fails Refusal) -> Bool {
  var draft = copy saved
  change(edit draft) catch _ { return false }
  saved = draft
  true
}

fn ModelUpload.transfer(self, named: PartVersion, attempt: Int) -> Transfer {
  Transfer { upload: @id, named, file: FileId("{@id} {named} {attempt}") }
}

fn ModelUpload.announce(edit self, edit saved: State, number: Int, size: Int, room: Int) {
  named = PartVersion { number, version: @versions.size + 1 }
  accepted = accepts(edit saved, draft => {
    given = draft.announce(@project, @id, number, size, now)
    expect given == named
  })

  expect accepted == (@stage is :open and size <= room)
  if not accepted { return }

  @discard(version => version.named.number == number and version.fate is :reserved)
  @versions.push(Announcement { named, size })
}

fn ModelUpload.begin(edit self, edit saved: State, index: Int) {
  Announcement { named, size, fate, tries } = @versions[index]
  transfer = @transfer(named, tries + 1)
  expect accepts(edit saved, draft => draft.begin_transfer(@project, transfer, size, now))
    == (fate is :reserved)
  if fate is :reserved { @versions[index].tries += 1 }
}

fn ModelUpload.finish(edit self, edit saved: State, index: Int, is_latest_try: Bool) {
  Announcement { named, fate, tries, .. } = @versions[index]
  transfer = @transfer(named, if is_latest_try { tries } else { tries - 1 })
  accepted = accepts(edit saved, draft => draft.finish_transfer(@project, transfer, [0; 32], now))
  expect accepted == (fate is :reserved and tries > 0 and is_latest_try)
  if not accepted { return }

  @discard(version => version.named.number == named.number)
  @versions[index].fate = :stored
}

fn ModelUpload.drop(edit self, edit saved: State, index: Int) {
  Announcement { named, fate, .. } = @versions[index]
  accepted = accepts(edit saved, draft => draft.drop_part(@project, @id, named))
  expect accepted == (@stage is :open and fate is not :gone)
  if accepted { @versions[index].fate = :gone }
}

fn ModelUpload.complete(edit self, edit saved: State, picks: [Announcement]) {
  chosen = picks.map(pick => pick.named)
  accepted = accepts(edit saved, draft => {
    size = draft.complete(@project, @id, chosen)
    expect size == picks.sum(pick => pick.size)
  })

  is_valid = picks.all(pick => pick.fate is :stored and picks.count(other => other == pick) == 1)
  expect accepted == (@stage is :open and is_valid)
  if not accepted { return }

  @stage = :completed
  @discard(version => not chosen.has(version.named))
  (id, object) = saved.own_object(@project, "{@id}")
  expect object.parts.map(named => saved.stored_file(@project, id, named))
    == picks.map(pick => some(StoredFile {
      id: @transfer(pick.named, pick.tries).file,
      size: pick.size,
      sha256: [0; 32],
    }))
}

fn ModelUpload.end(edit self, edit saved: State) {
  expect accepts(edit saved, draft => draft.abort(@project, @id)) == (@stage is :open)
  expect accepts(edit saved, draft => draft.delete(@project, "{@id}")) == (@stage is :completed)
  @stage = :ended
  @discard(_ => true)
}

fn ModelUpload.discard(edit self, is_discarded: fn(Announcement) -> Bool) {
  for edit version in @versions {
    if is_discarded(version) { version.fate = :gone }
  }
}

fn ModelUpload.take_step(edit self, edit saved: State, edit rng: random.Rng, room: Int) {
  if @versions.is_empty() or rng.below(4) == 0 {
    number = 1 + rng.below(3)
    replaced = @versions.first_where(it => it.named.number == number and it.fate is :reserved)
    return @announce(edit saved, number, rng.below(16), room + (replaced?.size else 0))
  }

  index = recent(edit rng, @versions.size)
  match rng.below(30) {
    0..=9 => @begin(edit saved, index)
    10..=22 => @finish(edit saved, index, is_latest_try: rng.below(5) > 0)
    23 => @drop(edit saved, index)
    24 => @end(edit saved)
    else => {
      picks = List.filled_by(1 + rng.below(3), _ => @versions[recent(edit rng, @versions.size)])
      @complete(edit saved, picks)
    }
  }
}

// Picks one of the last few positions, since older uploads and versions are mostly gone.
fn recent(edit rng: random.Rng, size: Int) -> Int { size - 1 - rng.below(min(size, 4)) }

test "refusals, objects and charges agree with the model" (seed: u64) {
  var saved = State.new(), uploads = List<ModelUpload>(), rng = random.new(seed)
  saved.apply_limits_file(json.decode<Limits>(limits_file))
  for step in 0..300 {
    if step % 30 == 0 {
      opened = ModelUpload { id: step.zero_pad(32), project: projects[rng.below(3)] }
      saved.open(opened.project, opened.id, "{opened.id}", now)
      uploads.push(opened)
    }

    index = recent(edit rng, uploads.size)
    room = room_for(uploads, uploads[index].project)
    uploads[index].take_step(edit saved, edit rng, room)

    for project in projects {
      own = saved.project_quota(project)
      department = saved.department_quota(project.department)
      expect own.stored == total(uploads, :stored, other => other == project)
      expect own.reserved == total(uploads, :reserved, other => other == project)
      expect department.stored == total(uploads, :stored, it => it.department == project.department)
      expect department.reserved
        == total(uploads, :reserved, it => it.department == project.department)
    }
  }
}
