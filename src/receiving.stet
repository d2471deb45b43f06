// Receives a SEND's bytes into its part's file.
import codec
import io
import sha256 { Sha256 }
import tasks
import server/listener { Connection }
import ./names { ProjectId }
import ./part_files { FileId, PartFiles, chunk_size }
import ./protocol { Send }
import ./refusal { Refusal }
import ./state { Transfer, database }

const read_ahead = 64 << 10  // the most input that Connection.wait_for reads

// Reads the bytes that follow a SEND, and replies to it.
pub fn receive_part(edit connection: Connection, files: PartFiles, project: ProjectId, send: Send) {
  var unread: Int = send.size
  digest = store_part(edit connection, edit unread, files, project, send) catch Refusal(reason) {
    // The caller is told at once, so that it can hang up instead of sending the rest.
    connection.send("ERR {reason}\n")
    connection.flush()
    while unread > 0 { _ = read_chunk(edit connection, edit unread) }
    return
  }

  connection.send("OK {codec.hex(digest)}\n")
}

// Returns the part's SHA-256 hash.
fn store_part(
  edit connection: Connection,
  edit unread: Int,
  files: PartFiles,
  project: ProjectId,
  send: Send,
) -> [u8; 32] {
  // A version is only recorded as stored once its file is safely on the disk.
  claim before state.State.finish_transfer(_, _, finished, _, _) {
    any PartFiles.write(_, file, _) returned _ { file == finished.file }
  }

  transfer = begin_transfer(edit connection, project, send)
  digest = write_part(edit connection, edit unread, files, project, transfer) catch e {
    // Losing the reservation ends a read and removes the file, so it may be why this failed.
    database.state().check_transfer(project, transfer)
    fail e
  }

  state.change_for(
    project,
    (draft, tx, own) => draft.finish_transfer(own, transfer, digest, tx.now),
  )
  digest
}

// Copies the bytes to the transfer's file, and returns their hash.
fn write_part(
  edit connection: Connection,
  edit unread: Int,
  files: PartFiles,
  project: ProjectId,
  transfer: Transfer,
) -> [u8; 32] {
  claim before io.File.sync(_) { until_lost returned _ }  // So the sync follows the last byte.

  // There's no wait between a check and the write after it. So once a transfer has lost its
  // reservation, its file is never created or added to.
  database.state().check_transfer(project, transfer)
  var hash = Sha256(), renewed = Clock.monotonic()
  files.write(transfer.file, file => until_lost(transfer, () => {
    while unread > 0 {
      chunk = read_chunk(edit connection, edit unread)
      database.state().check_transfer(project, transfer)
      file.add(chunk)
      hash.add(chunk)
      renew_if_due(project, transfer, edit renewed)
    }
  }))

  hash.digest()
}

// While the project is behind on removing files, this waits for up to a minute.
fn begin_transfer(edit connection: Connection, project: ProjectId, send: Send) -> Transfer {
  deadline = Clock.monotonic() + 1m
  var pause = 5ms
  while Clock.monotonic() < deadline {
    return state.change_for(project, (draft, tx, own) => {
      begun = Transfer { upload: send.upload, named: send.named, file: FileId(tx.new_id()) }
      draft.begin_transfer(own, begun, send.size, tx.now)
      state.check_removals(tx, own)
      begun
    }) catch state.RemovalsBehind(_) {
      connection.flush()
      if tasks.sleep(pause) is not :woke { break }
      check_sender(edit connection, send.size)
      pause = min(pause * 2, 200ms)
      continue
    }
  }

  fail listener.EndReason.full
}

// Fails if the caller has hung up short of `size` bytes, so that a SEND that's waiting doesn't keep
// its place. One that has only closed its sending side, after the last byte, is owed a reply.
fn check_sender(edit connection: Connection, size: Int) {
  has_closed = connection.wait_for(tasks.Notify.new(), 0s, () => false) is :peer_closed
  if has_closed and connection.buffered_size() < min(size, read_ahead) {
    fail listener.EndReason.closed
  }
}

// Runs `receive`, but cancels it as soon as the transfer loses its reservation. Otherwise a silent
// sender would keep its file open, and an open file takes space even after it's removed.
fn until_lost<E>(transfer: Transfer, receive: fn() fails E) {
  tasks.cancel_when(receive, () => wait_for_loss(transfer))
}

fn wait_for_loss(transfer: Transfer) {
  while database.state().is_arriving(transfer) {
    news = database.watch(saved => not saved.is_arriving(transfer)) catch _ { return }
    if not news.key.wait_until(forever, () => news.is_due()) { return }
  }
}

fn read_chunk(edit connection: Connection, edit unread: Int) -> List<u8> {
  chunk = connection.read_some(min(unread, chunk_size))
  unread -= chunk.size
  chunk
}

// An upload isn't abandoned while its bytes are arriving, however long one part takes.
fn renew_if_due(project: ProjectId, transfer: Transfer, edit renewed: MonotonicTime) {
  if Clock.monotonic() - renewed < database.state().policy.expire_after() / 10 { return }
  state.change_for(project, (draft, tx, own) => draft.renew(own, transfer.upload, tx.now))
  renewed = Clock.monotonic()
}
