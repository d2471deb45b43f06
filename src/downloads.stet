// Answers a GET from the files of its object's parts.
import io
import sha256
import tasks
import server/listener { Connection }
import ./checksum { Checksum }
import ./names { ObjectName, ProjectId, UploadId }
import ./part_files { Damaged, PartFiles, StoredFile, chunk_size }
import ./ranges { Range, Span }
import ./silence { Silence }
import ./state { database }

pub fn send_object(
  edit connection: Connection,
  files: PartFiles,
  project: ProjectId,
  name: ObjectName,
  range: Range,
) {
  // It comes to the file of each of the object's versions once, in order.
  claim before send_file(_, _, file, _) {
    last state.State.own_object(_, owner, wanted) returned (id, object)
      and owner == project
      and wanted == name
      and last state.State.stored_file(_, _, upload, named) returned found
      and upload == id
      and object.parts.get(send_file.calls.size) == some(named)
      and found == some(file)
  }

  // It asks each file for just its share of the range, which is the one that the caller gave.
  claim before send_file(_, _, file, wanted) {
    last Range.in_object returned span
      and wanted.is_share_of(span, bytes_passed() - file.size, file.size)
  }

  claim before Range.in_object(given, size) {
    given == range and last state.State.own_object returned (_, object) and size == object.size
  }

  // It only leaves out files that come after the range.
  claim if succeeds {
    last state.State.own_object returned (_, object)
      and last Range.in_object returned span
      and (send_file.calls.size == object.parts.size or bytes_passed() >= span.to)
      and send_file never failed
  }

  (id, object) = database.state().own_object(project, name)
  span = range.in_object(object.size)
  connection.send("OK {span.size()}\n")

  // The files are looked up one at a time, since a list of them could take more memory than a
  // connection has.
  var start = 0
  for named in object.parts {
    invariant start == bytes_passed()

    if start >= span.to { break }
    file =
      database.state().stored_file(project, id, named) else cut_short(project, id, "it was deleted")
    send_file(edit connection, files, file, span.in_piece(start, file.size)) catch e {
      match e {
        io.Error(failure) => cut_short(project, id, "{failure}")
        Damaged(damage) => cut_short(project, id, "{damage}")
        listener.EndReason(reason) => fail reason
      }
    }

    start += file.size
  }
}

// The total size of the files that have been looked up so far.
spec fn bytes_passed() -> Int {
  state.State.stored_file.calls.sum(call => (call.result else none)?.size else 0)
}

// It's too late for an ERR, which the caller would take for some of the object's bytes.
fn cut_short(project: ProjectId, id: UploadId, why: LogLine) -> never {
  Log.line("a download of upload {id} in {project} was cut short: {why}")
  fail listener.EndReason.aborted
}

// Sends the wanted bytes of a file. It reads all of the file, since there's no hash of any less.
fn send_file(edit connection: Connection, files: PartFiles, file: StoredFile, wanted: Span) {
  proved require wanted.to <= file.size

  // It reads the file from start to end, unless none of it is wanted.
  claim before PartFiles.read(_, id, at, size) {
    wanted.from < wanted.to
      and id == file.id
      and at == chunk_size * PartFiles.read.calls.size
      and size == min(file.size - at, chunk_size)
  }

  // It sends the wanted bytes in order, as they were read.
  claim before Connection.send(_, bytes) {
    sends = Connection.send.calls.size
    (from, to) = (reached(wanted, sends), reached(wanted, sends + 1))
    from < to <= bytes_read().size and bytes == bytes_read()[from..to]
  }

  // The last of them is only sent if the whole file has the hash that was stored. The library
  // defines a hash for anything under 2^60 bytes.
  claim before Connection.send(_, _) {
    if reached(wanted, Connection.send.calls.size + 1) == wanted.to and file.size < 1 << 60 {
      bytes_read().size == file.size and sha256.sha256_of(bytes_read()) == file.sha256
    }
  }

  claim if succeeds {
    reached(wanted, Connection.send.calls.size) == wanted.to
      and PartFiles.read never failed
      and Connection.send never failed
  }

  if wanted.is_empty() { return }

  var checksum = Checksum(), outlet = Outlet { wanted }
  for done in 0..file.size.ceil_div(chunk_size) {
    invariant bytes_read().size == min(done * chunk_size, file.size)
    invariant checksum.input == bytes_read()
    invariant Connection.send.calls.size
      == max(min(done, (wanted.to - 1) / chunk_size) - wanted.from / chunk_size, 0)
    invariant if bytes_read().size >= wanted.to {
      outlet.held_back == bytes_read()[reached(wanted, Connection.send.calls.size)..wanted.to]
    }

    at = done * chunk_size
    spec earlier = bytes_read()
    chunk = files.read(file.id, at, min(file.size - at, chunk_size))
    prove bytes_read() == earlier + chunk  // This saves a long search.

    checksum.add(chunk)
    outlet.pass_on(edit connection, at, chunk)

    // A send to a fast reader never waits, and other callers need their turn.
    if not tasks.yield_now() { fail listener.EndReason.aborted }
  }

  // The check comes before the last bytes are sent, since they may end the download.
  if not checksum.matches(file.sha256) { fail files.damage(file.id) }
  connection.send(outlet.held_back)
}

// Sends the wanted bytes of a file as it's read, apart from the last of them, which it holds back.
type Outlet { wanted: Span, held_back: List<u8> = [], silence: Silence = :broken }

fn Outlet.pass_on(edit self, edit connection: Connection, at: Int, chunk: [u8]) {
  share = @wanted.in_piece(at, chunk.size)
  if share.is_empty() {
    connection.flush()  // Earlier replies mustn't wait while a large file is checked.
    @silence.prolong(connection)
  } else if at + share.to < @wanted.to {
    connection.send(chunk[share.from..share.to])
    @silence = :broken
  } else {
    @held_back = copy chunk[share.from..share.to]
  }
}

spec fn bytes_read() -> [u8] { PartFiles.read.calls.flat_map(call => call.result else []) }

// How far through its file a download is after this many sends, one for each chunk in its span.
spec fn reached(wanted: Span, sends: Int) -> Int {
  min(max((wanted.from / chunk_size + sends) * chunk_size, wanted.from), wanted.to)
}
