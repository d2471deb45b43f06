// Discards the uploads that have been abandoned.
part of state

const time_between_sweeps = 200ms
const time_between_retries = 10s  // for an upload that couldn't be discarded

// Discards each upload as its time runs out, until the server stops. It has to run in one of main's
// own tasks, for the reason that orders.stet gives, so it can't be left to `jobs.when_due`.
pub fn expire_uploads() {
  var stuck = Set<UploadId>(), retried = Clock.monotonic()
  while tasks.sleep(time_between_sweeps) is :woke {
    if Clock.monotonic() - retried >= time_between_retries {
      stuck.clear()
      retried = Clock.monotonic()
    }

    stuck.extend(discard_expired_uploads(skipped: stuck))
  }
}

// Discards the uploads whose time has already run out, and returns any that it couldn't. A failure
// is only logged, since a server on a full disk has to start for anyone to free space.
pub fn discard_expired_uploads(skipped: Set<UploadId> = Set()) -> List<UploadId> {
  var expired = database.state().uploads.all_by(it => it.expires.index).through(Clock.now()).keys()
  expired.retain(id => not skipped.has(id))

  failures: List<UploadId?> = tasks.map(expired, max_tasks: changes_at_once, id => {
    if tasks.is_canceled() { return some(id) }  // The server is stopping.
    database.change(rules.no_caller(), (draft, tx) => draft.expire(edit tx, id)) catch e {
      Log.line("upload {id} has expired, but couldn't be discarded: {e.detail()}")
      return some(id)
    }

    none
  })

  failures.filter_map(id => id)
}

fn State.expire(edit self, edit tx: Tx, id: UploadId) {
  claim Tx.allow_when_full called  // It frees space, so it has to work when the disk is full.
  claim @has_same_limits(old self)

  // It takes only an upload whose time has run out, and nothing else.
  claim if (old self).uploads.row(id) is some(upload) and upload.expires <= (old tx).now {
    @lacks_just(id, old self)
  } else {
    identical(self, old self)
  }

  tx.allow_when_full()

  // A request may have ended or renewed it while this change waited for its turn.
  if not (@uploads.get(id) is some(upload) and upload.expires <= tx.now) { return }
  @discard_upload(id)
  tx.log_after_commit("upload {id} expired")
}
