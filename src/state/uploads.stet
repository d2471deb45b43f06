// Uploads that are open: neither completed, aborted nor expired.
part of state

const time_digits = 14

pub data Upload {
  project: ProjectId,
  name: ObjectName,  // of the object that it will become
  expires: Moment,
  next_version: Version = 1,
}

data UploadIndexes { project: store.Index<ProjectId>, expires: store.Due }

UploadIndexes is store.Indexes<UploadId, Upload> {
  fn add_keys(edit self, _id: UploadId, upload: Upload) {
    @project.add(upload.project)
    @expires.add(upload.expires)
  }
}

type UploadWalk = store.Iter<UploadId, Upload, store.InMemory, store.ByIndex<UploadId>>

pub spec fn State.has_open(self, project: ProjectId, id: UploadId) -> Bool {
  @uploads.row(id) is some(upload) and upload.project == project
}

pub spec fn State.upload_count(self, project: ProjectId) -> Int {
  @uploads.rows_with(it => it.project, project).size()
}

// Another project's upload looks just like one that doesn't exist.
fn State.own_upload(self, project: ProjectId, id: UploadId) -> Upload {
  upload = @uploads.get(id) else fail Refusal.no_upload
  if upload.project != project { fail Refusal.no_upload }
  upload
}

// An id is a time in microseconds, which sorts it after the project's other open uploads, and then
// 72 random bits. `tx.new_id` wouldn't do, since it counts the ids that every project has made.
pub fn State.new_upload_id(self, project: ProjectId, now: Moment) -> UploadId {
  var time = now.micros()
  if @uploads.all_with_key(it => it.project, project).reversed().limit(1).keys() is [latest] {
    latest_time = latest[..time_digits].parse_digits(16) else panic("an id begins with its time")
    time = max(time, Int(latest_time) + 1)
  }

  "{time.hex(time_digits)}{codec.hex(Random.bytes(9))}"
}

pub fn State.open(edit self, project: ProjectId, id: UploadId, name: ObjectName, now: Moment) {
  if @objects.has(id) { panic("an upload's id is new") }
  if @uploads.count_by(it => it.project, project) >= @policy.max_open_uploads {
    fail Refusal.too_many_uploads(@policy.max_open_uploads)
  }

  @uploads.insert(id, Upload { project, name, expires: now + @policy.expire_after() })
}

// Puts off an upload's expiry, since it's still in use.
pub fn State.renew(edit self, project: ProjectId, id: UploadId, now: Moment) {
  upload = @own_upload(project, id)
  @uploads.put(id, Upload { ..upload, expires: now + @policy.expire_after() })
}

pub fn State.abort(edit self, project: ProjectId, id: UploadId) {
  _ = @own_upload(project, id)
  @discard_upload(id)
}

fn State.discard_upload(edit self, id: UploadId) {
  if not @uploads.has(id) { panic("the caller has just found this upload") }
  @remove_parts(id)
  @uploads.remove(id)
}

// Walks through a page of the project's open uploads, oldest first.
inline fn State.upload_page(self, project: ProjectId, after: UploadId?) -> UploadWalk {
  @uploads.all_with_key(it => it.project, project).after(after).limit(page_size)
}

pub fn State.list_uploads(self, project: ProjectId, after: UploadId?) -> List<(UploadId, Upload)> {
  // The page is settled by the project's own uploads: it has only those, and skips none.
  claim every i in 1..result.size { result[i - 1].0 < result[i].0 }
  claim every id: UploadId {
    if @has_open(project, id) and (after is none or (after is some(cursor) and id > cursor)) {
      (any listed in result { listed.0 == id })
        or (result.size == page_size and result[page_size - 1].0 < id)
    }
  }

  claim every listed in result {
    listed.1.project == project and @uploads.row(listed.0) == some(listed.1)
  }

  @upload_page(project, after).to_list()
}

// Returns the size of each name in that page.
pub fn State.measure_uploads(self, project: ProjectId, after: UploadId?) -> List<Int> {
  @upload_page(project, after).map(row => row.value().name.size)
}
