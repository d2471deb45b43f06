// Reading objects back, and keeping projects apart.
import tasks
import server/scenarios { checkpoint, write_bytes, write_bytes_until }
import ./scenes { ask, log_in, open, put, send, with_server }

with scenarios

test "an object is the named versions, in the order that they were named" {
  with_server(() => {
    log_in("a")
    id = open("a")
    for (number, contents) in [(1, "old"), (2, "two\n"), (3, ""), (4, "spare"), (1, "new")] {
      _ = put("a", id, number, contents)
    }

    expect ask("a", "GET report") == "ERR no_object"
    expect ask("a", "COMPLETE {id} 2:2 3:3 1:5") == "OK 7"
    expect ask("a", "GET report\nLIST") == "OK 7\ntwo\nnewOK 1\nreport 7"
  })
}

test "parts of several chunks can arrive together on several connections" {
  with_server(() => {
    for i in 0..3 { log_in("{i}", "e/a") }
    id = open("0")
    parts = List.filled_by(3, i => "part {i}.".repeat(20_000 + i))
    chosen = tasks.map_index(3, i => put("{i}", id, i + 1, parts[i]))

    whole = parts.join("")
    expect ask("0", "COMPLETE {id} {chosen.join(" ")}") == "OK {whole.size}"
    expect ask("1", "GET report") == "OK {whole.size}\n{whole}"
  })
}

test "a download is cut short if its object is deleted, and has no wrong bytes" {
  with_server(() => {
    for name in ["a", "reader"] { log_in(name, "e/a") }
    id = open("a")
    contents = "frame ".repeat(100_000)
    expect ask("a", "COMPLETE {id} {put("a", id, 1, contents)}") == "OK 600000"

    since = checkpoint()
    (range, wanted) = each(("", contents[..]), (" 1 599998", contents[1..599_999]))
    first = write_bytes_until("reader", "GET report{range}\n", 0s, _ => true)
    expect ask("a", "DELETE report") == "OK"
    rest = write_bytes("reader", "", 1s)

    received = first.bytes() + rest.bytes()
    expect rest.is_closed() and since.was_logged("cut short")
    expect since.places_reached("report") == []
    expect received.size < wanted.size and "OK {wanted.size}\n{wanted}".bytes.starts_with(received)
  })
}

test "another project can neither see nor change an upload or an object" {
  with_server(() => {
    log_in("a")
    done = open("a")
    expect ask("a", "COMPLETE {done} {put("a", done, 1, "ours")}") == "OK 4"
    id = open("a", "draft")
    expect put("a", id, 1, "x") == "1:1"
    expect ask("a", "ANNOUNCE {id} 2 1") == "OK 2:2"

    log_in("b", each("d/b", "e/a"))
    for request in [
      "PARTS {id}",
      "ANNOUNCE {id} 1 1",
      "DROP {id} 1:1",
      "COMPLETE {id} 1:1",
      "COMPLETE {done} 1:1",
      "ABORT {id}",
    ] {
      expect ask("b", request) == "ERR no_upload"
    }

    expect send("b", "SEND {id} 2:2 1\ny") == "ERR no_upload"
    for request in ["GET report", "DELETE report"] { expect ask("b", request) == "ERR no_object" }
    for request in ["LIST", "LIST a", "UPLOADS", "UPLOADS {done}"] {
      expect ask("b", request) == "OK 0"
    }

    theirs = open("b")
    expect ask("b", "COMPLETE {theirs} {put("b", theirs, 1, "theirs")}") == "OK 6"
    expect ask("a", "GET report") == "OK 4\nours"
  })
}
