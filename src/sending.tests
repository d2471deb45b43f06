// Sending the bytes of announced parts.
import tasks
import server/scenarios { close, count_files_containing, set_disk_fault, wait, write_bytes }
import ./scenes {
  ask, charges, expiring_after, limits_with, log_in, open, put, receipt, send, with_server,
}

with scenarios

const hash_of_abc = "ba7816bf8f01cfea414140de5dae2223b00361a396177a9cb410ff61f20015ad"

test "a part's reservation becomes stored bytes when its last byte arrives" {
  with_server(() => {
    for name in ["a", "b"] { log_in(name) }
    id = open("a")
    expect ask("a", "ANNOUNCE {id} 7 3") == "OK 7:1"
    expect send("b", "SEND {id} 7:1 3\nab") == ""
    expect charges("a") == "stored=0 reserved=3"

    expect send("b", "c") == "OK {hash_of_abc}"
    expect charges("a") == "stored=3 reserved=0"
    expect ask("a", "PARTS {id}") == "OK 1\n7:1 3 stored {hash_of_abc}"
  })
}

test "a stored version is kept and charged until its replacement has arrived" {
  with_server(() => {
    log_in("a")
    id = open("a")
    expect put("a", id, 1, "first") == "1:1"
    expect ask("a", "ANNOUNCE {id} 1 3") == "OK 1:2"
    expect charges("a") == "stored=5 reserved=3"

    expect send("a", "SEND {id} 1:2 3\nabc") == receipt("abc")
    expect charges("a") == "stored=3 reserved=0"
    expect ask("a", "PARTS {id}") == "OK 1\n1:2 3 stored {hash_of_abc}"
  })
}

test "the bytes of a refused part are skipped, and never run as commands" {
  with_server(() => {
    log_in("a")
    id = open("a")
    expect put("a", id, 1, "") == "1:1"
    expect ask("a", "ANNOUNCE {id} 2 3") == "OK 2:2"

    body = "ABORT {id}\n"
    for (named, expected) in [
      ("1:1", "ERR already_stored 1:1"),
      ("2:2", "ERR wrong_size announced=3"),
      ("3:3", "ERR missing_part 3:3"),
    ] {
      expect send("a", "SEND {id} {named} {body.size}\n{body}") == expected
    }

    expect ask("a", "PARTS {id}").starts_with("OK 2\n")
  })
}

test "a part can be sent again after its connection drops or stalls" {
  with_server(() => {
    for name in ["dropped", "stalled", "last"] { log_in(name) }
    id = open("last")
    expect ask("last", "ANNOUNCE {id} 1 3") == "OK 1:1"
    expect send("dropped", "SEND {id} 1:1 3\nx") == ""
    close("dropped")
    expect send("stalled", "SEND {id} 1:1 3\nyy") == ""

    expect send("last", "SEND {id} 1:1 3\nabc") == receipt("abc")
    expect send("stalled", "y") == "ERR taken_over 1:1"
    expect ask("stalled", "PARTS {id}") == "OK 1\n1:1 3 stored {hash_of_abc}"
  })
}

test "a part that loses its reservation on the way isn't stored" {
  with_server(() => {
    for name in ["a", "b"] { log_in(name) }
    id = open("a")
    expect ask("a", "ANNOUNCE {id} 1 3") == "OK 1:1"
    expect send("b", "SEND {id} 1:1 3\na") == ""

    (request, expected) = each(
      ("ABORT {id}", "ERR no_upload"),
      ("DROP {id} 1:1", "ERR missing_part 1:1"),
      ("ANNOUNCE {id} 1 0", "ERR replaced_part 1:1 by 1:2"),
    )
    expect ask("a", request).starts_with("OK")
    expect send("b", "b") == expected
    expect send("b", "c") == ""
    expect charges("b") == "stored=0 reserved=0"
  })
}

test "an upload doesn't expire while a slow part is arriving" {
  with_server(limits: limits_with(policy: expiring_after(30s)), () => {
    log_in("a")
    id = open("a")
    expect ask("a", "ANNOUNCE {id} 1 5") == "OK 1:1"
    expect ask("a", "SEND {id} 1:1 5") == ""
    for _ in 0..4 {
      wait(15s)
      expect send("a", "x") == ""
    }

    expect send("a", "x") == receipt("xxxxx")
    wait(31s)
    expect charges("a") == "stored=0 reserved=0"
  })
}

test "bytes that are no longer charged for leave the disk" {
  with_server(limits: limits_with(policy: expiring_after(1h)), () => {
    log_in("a")
    id = open("a")
    _ = put("a", id, 1, "unwanted")
    expect count_files_containing("unwanted") == 1

    match each(0..4) {
      0 => _ = put("a", id, 1, "replacement")
      1 => expect ask("a", "DROP {id} 1:1") == "OK"
      2 => expect ask("a", "ABORT {id}") == "OK"
      else => wait(1h, jumps: 5)
    }

    wait(5s)
    expect count_files_containing("unwanted") == 0
  })
}

test "sending a part again removes what the last try left" {
  with_server(() => {
    for name in ["a", "b"] { log_in(name) }
    id = open("a")
    expect ask("a", "ANNOUNCE {id} 1 10") == "OK 1:1"
    expect send("b", "SEND {id} 1:1 10\nfirst try") == ""
    close("b")
    expect count_files_containing("first try") == 1

    expect send("a", "SEND {id} 1:1 10\nsecond try") == receipt("second try")
    wait(5s)
    expect count_files_containing("first try") == 0 and count_files_containing("second try") == 1
  })
}

test "a stalled SEND that loses its reservation is told at once, and leaves nothing on the disk" {
  with_server(() => {
    for name in ["a", "stalled"] { log_in(name) }
    id = open("a")
    expect ask("a", "ANNOUNCE {id} 1 60") == "OK 1:1"
    expect send("stalled", "SEND {id} 1:1 60\nmost of it") == ""
    expect ask("a", "ABORT {id}") == "OK"

    wait(5s)
    expect count_files_containing("most of it") == 0
    expect send("stalled", "") == "ERR no_upload"
  })
}

test "a SEND that's silent for a minute is closed, and keeps its reservation" {
  with_server(() => {
    log_in("a")
    id = open("a")
    expect ask("a", "ANNOUNCE {id} 1 3") == "OK 1:1"
    expect not write_bytes("a", "SEND {id} 1:1 3\nx", 55s).is_closed()
    expect write_bytes("a", "", 10s).is_closed()

    log_in("b")
    expect charges("b") == "stored=0 reserved=3"
  })
}

test "a part that's aborted while its file is being synced gets a refusal, and not a failure" {
  with_server(() => {
    for name in ["a", "b"] { log_in(name) }
    id = open("a")
    expect ask("a", "ANNOUNCE {id} 1 3") == "OK 1:1"
    expect send("b", "SEND {id} 1:1 3\nab") == ""

    set_disk_fault(:slow(1s))
    replies = tasks.all(
      () => ask("a", "ABORT {id}"),
      () => {
        wait(500ms)
        send("b", "c")
      },
    )
    expect replies == ("OK", "ERR no_upload")
    expect charges("b") == "stored=0 reserved=0"
  })
}

test "however and whenever a SEND loses its reservation, it's refused and its connection stays" {
  with_server(() => {
    for name in ["a", "b"] { log_in(name) }
    id = open("a")
    expect put("a", id, 2, "other") == "2:1"
    expect ask("a", "ANNOUNCE {id} 1 3") == "OK 1:2"
    expect send("b", "SEND {id} 1:2 3\nab") == ""

    (request, refusal) = each(
      ("ABORT {id}", "ERR no_upload"),
      ("COMPLETE {id} 2:1", "ERR no_upload"),
      ("DROP {id} 1:2", "ERR missing_part 1:2"),
      ("ANNOUNCE {id} 1 3", "ERR replaced_part 1:2 by 1:3"),
      ("SEND {id} 1:2 3", "ERR taken_over 1:2"),
    )

    // The request is saved a second after it comes: once the part is synced, during either of its
    // syncs, or before its last byte.
    last_byte = 2s + each(-1500ms, -500ms, 500ms, 1500ms)
    set_disk_fault(:slow(1s))
    (_, reply) = tasks.all(
      () => {
        wait(2s)
        ask("a", request)
      },
      () => {
        wait(last_byte)
        send("b", "c")
      },
    )
    expect reply == refusal
    expect ask("b", "LIST").starts_with("OK")
  })
}
