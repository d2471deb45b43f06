// Notices when the caller of a download that has nothing to send has hung up, which otherwise only
// the next write would show.
import tasks
import server/listener { Connection }

// A caller may close its sending side and still read, so a short silence is left alone.
const patience = 5s
const time_between_looks = 200ms

pub type Silence = broken | lasting(next_look: MonotonicTime)

// Call this each time there's nothing to send. It fails if the silence has been long, and the
// caller has hung up.
pub fn Silence.prolong(edit self, connection: Connection) {
  match self {
    :broken => self = :lasting(Clock.monotonic() + patience)
    :lasting(next_look) => if Clock.monotonic() >= next_look {
      if has_hung_up(connection) { fail listener.EndReason.aborted }
      self = :lasting(Clock.monotonic() + time_between_looks)
    }
  }
}

// Connection.wait_for wouldn't do, since it reports a close only once, and a SEND may have asked.
fn has_hung_up(connection: Connection) -> Bool {
  tasks.limit_waits(1ms, () => Net.wait_for_close(connection.socket)) is :closed
}
