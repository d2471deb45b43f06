// Uploads that are open: neither completed, aborted nor expired.
part of state

const time_digits = 14

pub data Upload {
  project: ProjectId,
  name: ObjectName,  // of the object that it will become
  expires: Moment,
  next_version: Version = 1,
}

data UploadIndexes { project: store.Index<ProjectId>, expires: store.Due }

UploadIndexes is store.Indexes<UploadId, Upload> {
  fn add_keys(edit self, _id: UploadId, upload: Upload) {
    @project.add(upload.project)
    @expires.add(upload.expires)
  }
}

pub spec fn State.has_open(self, project: ProjectId, id: UploadId) -> Bool {
  @uploads.row(id) is some(upload) and upload.project == project
}

pub spec fn State.upload_count(self, project: ProjectId) -> Int {
  @uploads.rows_with(it => it.project, project).size()
}

// Another project's upload looks just like one that doesn't exist.
fn State.own_upload(self, project: ProjectId, id: UploadId) -> Upload {
  upload = @uploads.get(id) else fail Refusal.no_upload
  if upload.project != project { fail Refusal.no_upload }
  upload
}

// An id is a time in microseconds, which sorts it after the project's other open uploads, and then
// 72 random bits. `tx.new_id` wouldn't do, since it counts the ids that every project has made.
pub fn State.new_upload_id(self, project: ProjectId, now: Moment) -> UploadId {
  var time = now.micros()
  if @uploads.all_with_key(it => it.project, project).reversed().limit(1).keys() is [latest] {
    latest_time = latest[..time_digits].parse_digits(16) else panic("an id begins with its time")
    time = max(time, Int(latest_time) + 1)
  }

  "{time.hex(time_digits)}{codec.hex(Random.bytes(9))}"
}

pub fn State.open(edit self, project: ProjectId, id: UploadId, name: ObjectName, now: Moment) {
  if @objects.has(id) { panic("an upload's id is new") }
  if @uploads.count_by(it => it.project, project) >= @policy.max_open_uploads {
    fail Refusal.too_many_uploads(@policy.max_open_uploads)
  }

  @uploads.insert(id, Upload { project, name, expires: now + @policy.expire_after() })
}

// Puts off an upload's expiry, since it's still in use.
pub fn State.renew(edit self, project: ProjectId, id: UploadId, now: Moment) {
  upload = @own_upload(project, id)
  @uploads.put(id, Upload { ..upload, expires: now + @policy.expire_after() })
}

pub fn State.abort(edit self, project: ProjectId, id: UploadId) {
  _ = @own_upload(project, id)
  @discard_upload(id)
}

fn State.discard_upload(edit self, id: UploadId) {
  if not @uploads.has(id) { panic("the caller has just found this upload") }
  @remove_parts(id)
  @uploads.remove(id)
}

// Returns a page of the project's open uploads, oldest first.
pub fn State.list_uploads(self, project: ProjectId, after: UploadId?) -> List<(UploadId, Upload)> {
  // The page is settled by the project's own uploads: it has only those, and skips none.
  claim every i in 1..result.size { result[i - 1].0 < result[i].0 }
  claim every id: UploadId {
    if @has_open(project, id) and (after is none or (after is some(cursor) and id > cursor)) {
      (any listed in result { listed.0 == id })
        or (result.size == page_size and result[page_size - 1].0 < id)
    }
  }

  claim every listed in result {
    listed.1.project == project and @uploads.row(listed.0) == some(listed.1)
  }

  @uploads.all_with_key(it => it.project, project).after(after).limit(page_size).to_list()
}

// Returns the size of each name in that page.
pub fn State.measure_uploads(self, project: ProjectId, after: UploadId?) -> List<Int> {
  page = @uploads.all_with_key(it => it.project, project).after(after).limit(page_size)
  page.map(row => row.value().name.size)
}

// Discards each upload as its time runs out, until the server stops. It has to run in one of main's
// own tasks, for the reason that orders.stet gives, so it can't be left to `jobs.when_due`.
pub fn expire_uploads() {
  var stuck = Set<UploadId>(), retried = Clock.monotonic()
  while tasks.sleep(200ms) is :woke {
    if Clock.monotonic() - retried >= 10s {
      stuck.clear()
      retried = Clock.monotonic()
    }

    stuck.extend(discard_expired_uploads(skipped: stuck))
  }
}

// Discards the uploads whose time has already run out, and returns any that it couldn't. A failure
// is only logged, since a server on a full disk has to start for anyone to free space.
pub fn discard_expired_uploads(skipped: Set<UploadId> = Set()) -> List<UploadId> {
  var expired = database.state().uploads.all_by(it => it.expires.index).through(Clock.now()).keys()
  expired.retain(id => not skipped.has(id))

  // Changes that are made together share a sync.
  failures: List<UploadId?> = tasks.map(expired, max_tasks: 64, id => {
    if tasks.is_canceled() { return some(id) }  // The server is stopping.
    database.change(rules.no_caller(), (draft, tx) => draft.expire(edit tx, id)) catch e {
      Log.line("upload {id} has expired, but couldn't be discarded: {e.detail()}")
      return some(id)
    }

    none
  })

  failures.filter_map(id => id)
}

fn State.expire(edit self, edit tx: Tx, id: UploadId) {
  claim Tx.allow_when_full called  // It frees space, so it has to work when the disk is full.
  claim @has_same_limits(old self)

  // It takes only an upload whose time has run out, and nothing else.
  claim if (old self).uploads.row(id) is some(upload) and upload.expires <= (old tx).now {
    @lacks_just(id, old self)
  } else {
    identical(self, old self)
  }

  tx.allow_when_full()

  // A request may have ended or renewed it while this change waited for its turn.
  if not (@uploads.get(id) is some(upload) and upload.expires <= tx.now) { return }
  @discard_upload(id)
  tx.log_after_commit("upload {id} expired")
}
