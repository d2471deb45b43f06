// Moves bytes between a connection and the parts' files. It goes a chunk at a time, so the memory
// that it takes doesn't depend on their size.
import codec
import io
import sha256 { Sha256 }
import tasks
import server/listener { Connection }
import ./names { ObjectName, ProjectId, UploadId }
import ./part_files { Damaged, FileId, PartFiles, StoredFile }
import ./protocol { Send }
import ./ranges { Range, Span }
import ./refusal { Refusal }
import ./state { Transfer, database }

pub const chunk_size = 128 << 10
const read_ahead = 64 << 10  // the most input that Connection.wait_for reads

// Reads the bytes that follow a SEND, and replies to it.
pub fn receive_part(edit connection: Connection, files: PartFiles, project: ProjectId, send: Send) {
  var unread: Int = send.size
  digest = store_part(edit connection, edit unread, files, project, send) catch Refusal(reason) {
    // The caller is told at once, so that it can hang up instead of sending the rest.
    connection.send("ERR {reason}\n")
    connection.flush()
    while unread > 0 { _ = read_chunk(edit connection, edit unread) }
    return
  }

  connection.send("OK {codec.hex(digest)}\n")
}

// Returns the part's SHA-256 hash.
fn store_part(
  edit connection: Connection,
  edit unread: Int,
  files: PartFiles,
  project: ProjectId,
  send: Send,
) -> [u8; 32] {
  // A version is only recorded as stored once its file is safely on the disk.
  claim before state.State.finish_transfer(_, _, finished, _, _) {
    any PartFiles.write(_, file, _) returned _ { file == finished.file }
  }

  transfer = begin_transfer(edit connection, project, send)
  digest = write_part(edit connection, edit unread, files, project, transfer) catch e {
    // Losing the reservation ends a read and removes the file, so it may be why this failed.
    database.state().check_transfer(project, transfer)
    fail e
  }

  state.change_for(
    project,
    (draft, tx, own) => draft.finish_transfer(own, transfer, digest, tx.now),
  )
  digest
}

// Copies the bytes to the transfer's file, and returns their hash.
fn write_part(
  edit connection: Connection,
  edit unread: Int,
  files: PartFiles,
  project: ProjectId,
  transfer: Transfer,
) -> [u8; 32] {
  claim before io.File.sync(_) { until_lost returned _ }  // So the sync follows the last byte.

  // There's no wait between a check and the write after it. So once a transfer has lost its
  // reservation, its file is never created or added to.
  database.state().check_transfer(project, transfer)
  var hash = Sha256(), renewed = Clock.monotonic()
  files.write(transfer.file, file => until_lost(transfer, () => {
    while unread > 0 {
      chunk = read_chunk(edit connection, edit unread)
      database.state().check_transfer(project, transfer)
      file.add(chunk)
      hash.add(chunk)
      renew_if_due(project, transfer, edit renewed)
    }
  }))

  hash.digest()
}

// While the project is behind on removing files, this waits for up to a minute.
fn begin_transfer(edit connection: Connection, project: ProjectId, send: Send) -> Transfer {
  deadline = Clock.monotonic() + 1m
  var pause = 5ms
  while Clock.monotonic() < deadline {
    return state.change_for(project, (draft, tx, own) => {
      begun = Transfer { upload: send.upload, named: send.named, file: FileId(tx.new_id()) }
      draft.begin_transfer(own, begun, send.size, tx.now)
      state.check_removals(tx, own)
      begun
    }) catch state.RemovalsBehind(_) {
      connection.flush()
      if tasks.sleep(pause) is not :woke { break }
      check_sender(edit connection, send.size)
      pause = min(pause * 2, 200ms)
      continue
    }
  }

  fail listener.EndReason.full
}

// Fails if the caller has hung up short of `size` bytes, so that a SEND that's waiting doesn't keep
// its place. One that has only closed its sending side, after the last byte, is owed a reply.
fn check_sender(edit connection: Connection, size: Int) {
  has_closed = connection.wait_for(tasks.Notify.new(), 0s, () => false) is :peer_closed
  if has_closed and connection.buffered_size() < min(size, read_ahead) {
    fail listener.EndReason.closed
  }
}

// Runs `receive`, but cancels it as soon as the transfer loses its reservation. Otherwise a silent
// sender would keep its file open, and an open file takes space even after it's removed.
fn until_lost<E>(transfer: Transfer, receive: fn() fails E) {
  tasks.cancel_when(receive, () => wait_for_loss(transfer))
}

fn wait_for_loss(transfer: Transfer) {
  while database.state().is_arriving(transfer) {
    news = database.watch(saved => not saved.is_arriving(transfer)) catch _ { return }
    if not news.key.wait_until(forever, () => news.is_due()) { return }
  }
}

fn read_chunk(edit connection: Connection, edit unread: Int) -> List<u8> {
  chunk = connection.read_some(min(unread, chunk_size))
  unread -= chunk.size
  chunk
}

// An upload isn't abandoned while its bytes are arriving, however long one part takes.
fn renew_if_due(project: ProjectId, transfer: Transfer, edit renewed: MonotonicTime) {
  if Clock.monotonic() - renewed < database.state().policy.expire_after() / 10 { return }
  state.change_for(project, (draft, tx, own) => draft.renew(own, transfer.upload, tx.now))
  renewed = Clock.monotonic()
}

// Replies to a GET.
pub fn send_object(
  edit connection: Connection,
  files: PartFiles,
  project: ProjectId,
  name: ObjectName,
  range: Range,
) {
  // It comes to the file of each of the object's versions once, in order.
  claim before send_file(_, _, file, _) {
    last state.State.own_object(_, owner, wanted) returned (id, object)
      and owner == project
      and wanted == name
      and last state.State.stored_file(_, _, upload, named) returned found
      and upload == id
      and object.parts.get(send_file.calls.size) == some(named)
      and found == some(file)
  }

  // It asks each file for just its share of the range, which is the one that the caller gave.
  claim before send_file(_, _, file, wanted) {
    last Range.in_object returned span
      and wanted.is_share_of(span, bytes_passed() - file.size, file.size)
  }

  claim before Range.in_object(given, size) {
    given == range and last state.State.own_object returned (_, object) and size == object.size
  }

  // It only leaves out files that come after the range.
  claim if succeeds {
    last state.State.own_object returned (_, object)
      and last Range.in_object returned span
      and (send_file.calls.size == object.parts.size or bytes_passed() >= span.to)
      and send_file never failed
  }

  (id, object) = database.state().own_object(project, name)
  span = range.in_object(object.size)
  connection.send("OK {span.size()}\n")

  // The files are looked up one at a time, since a list of them could take more memory than a
  // connection has.
  var start = 0
  for named in object.parts {
    invariant start == bytes_passed()

    if start >= span.to { break }
    file =
      database.state().stored_file(project, id, named) else cut_short(project, id, "it was deleted")
    send_file(edit connection, files, file, span.in_piece(start, file.size)) catch e {
      match e {
        io.Error(failure) => cut_short(project, id, "{failure}")
        Damaged(damage) => cut_short(project, id, "{damage}")
        listener.EndReason(reason) => fail reason
      }
    }

    start += file.size
  }
}

// The total size of the files that have been looked up so far.
spec fn bytes_passed() -> Int {
  state.State.stored_file.calls.sum(call => (call.result else none)?.size else 0)
}

// It's too late for an ERR, which the caller would take for some of the object's bytes.
fn cut_short(project: ProjectId, id: UploadId, why: LogLine) -> never {
  Log.line("a download of upload {id} in {project} was cut short: {why}")
  fail listener.EndReason.aborted
}

// Sends the wanted bytes of a file. It reads all of the file, since there's no hash of any less.
fn send_file(edit connection: Connection, files: PartFiles, file: StoredFile, wanted: Span) {
  proved require wanted.to <= file.size

  // It reads the file from start to end, unless none of it is wanted.
  claim before PartFiles.read(_, id, at, size) {
    wanted.from < wanted.to
      and id == file.id
      and at == chunk_size * PartFiles.read.calls.size
      and size == min(file.size - at, chunk_size)
  }

  // It sends the wanted bytes in order, as they were read.
  claim before Connection.send(_, bytes) {
    sends = Connection.send.calls.size
    (from, to) = (reached(wanted, sends), reached(wanted, sends + 1))
    from < to <= bytes_read().size and bytes == bytes_read()[from..to]
  }

  // The last of them is only sent if the whole file has the hash that was stored. The library
  // defines a hash for anything under 2^60 bytes.
  claim before Connection.send(_, _) {
    if reached(wanted, Connection.send.calls.size + 1) == wanted.to and file.size < 1 << 60 {
      bytes_read().size == file.size and sha256.sha256_of(bytes_read()) == file.sha256
    }
  }

  claim if succeeds {
    reached(wanted, Connection.send.calls.size) == wanted.to
      and PartFiles.read never failed
      and Connection.send never failed
  }

  if wanted.is_empty() { return }

  var hash = Sha256(), held_back = List<u8>(), next_check: MonotonicTime? = none
  for done in 0..file.size.ceil_div(chunk_size) {
    invariant PartFiles.read.calls.size == done
    invariant bytes_read().size == min(done * chunk_size, file.size)
    invariant if file.size < 1 << 60 { hash.has_input(bytes_read()) }
    invariant Connection.send.calls.size
      == max(min(done, (wanted.to - 1) / chunk_size) - wanted.from / chunk_size, 0)
    invariant if bytes_read().size >= wanted.to {
      held_back == bytes_read()[reached(wanted, Connection.send.calls.size)..wanted.to]
    }

    at = done * chunk_size
    prove at < file.size
    spec (earlier, earlier_bytes) = (hash, bytes_read())
    chunk = files.read(file.id, at, min(file.size - at, chunk_size))
    hash.add(chunk)
    prove chunk.size == min(file.size - at, chunk_size)
    prove bytes_read() == earlier_bytes + chunk  // This saves a long search.
    prove bytes_read().size == at + chunk.size
    proof if file.size < 1 << 60 { hash.add_appends_input(earlier, earlier_bytes, chunk) }

    share = wanted.in_piece(at, chunk.size)
    if share.is_empty() {
      connection.flush()  // Earlier replies mustn't wait while a large file is checked.
      check_receiver(connection, edit next_check)
    } else if at + share.to < wanted.to {
      connection.send(chunk[share.from..share.to])
      next_check = none
    } else {
      held_back = copy chunk[share.from..share.to]
    }

    // A send to a fast reader never waits, and other callers need their turn.
    if not tasks.yield_now() { fail listener.EndReason.aborted }
  }

  // The check comes before the last bytes are sent, since they may end the download.
  proof if file.size < 1 << 60 { hash.digest_matches_spec(bytes_read()) }
  if hash.digest() != file.sha256 { fail files.damage(file.id) }
  connection.send(held_back)
}

// Call this while a download has nothing to send. After five seconds of that, it fails if the
// caller has hung up, which otherwise only the next write would show.
fn check_receiver(connection: Connection, edit next_check: MonotonicTime?) {
  due = next_check else {
    next_check = Clock.monotonic() + 5s
    return
  }

  if Clock.monotonic() < due { return }

  // Connection.wait_for wouldn't do, since it reports a close only once, and a SEND may have asked.
  if tasks.limit_waits(1ms, () => Net.wait_for_close(connection.socket)) is :closed {
    fail listener.EndReason.aborted
  }

  next_check = Clock.monotonic() + 200ms
}

spec fn bytes_read() -> [u8] { PartFiles.read.calls.flat_map(call => call.result else []) }

// How far through its file a download is after this many sends, one for each chunk in its span.
spec fn reached(wanted: Span, sends: Int) -> Int {
  min(max((wanted.from / chunk_size + sends) * chunk_size, wanted.from), wanted.to)
}
