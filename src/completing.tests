// Completing uploads, and the objects that they make.
import sim
import tasks
import server/scenarios { count_files_containing, stored_rows, wait }
import ./scenes {
  ask, charges, expiring_after, limits_with, log_in, open, put, receipt, send, with_server,
}

with scenarios

test "a completion keeps the versions that it names, and frees the rest" {
  with_server(limits: limits_with(policy: expiring_after(1h)), () => {
    log_in("a")
    id = open("a")
    for i, contents in ["one", "unwanted", "three"] { _ = put("a", id, i + 1, contents) }
    expect ask("a", "ANNOUNCE {id} 1 9") == "OK 1:4"

    expect ask("a", "COMPLETE {id} 3:3 1:1") == "OK 8"
    expect charges("a") == "stored=8 reserved=0"
    expect ask("a", "LIST") == "OK 1\nreport 8"
    expect ask("a", "UPLOADS") == "OK 0"

    wait(2h, jumps: 5)
    log_in("b")
    expect count_files_containing("unwanted") == 0 and count_files_containing("three") == 1
    expect ask("b", "DELETE report") == "OK"
    expect ask("b", "DELETE report") == "ERR no_object"
    expect charges("b") == "stored=0 reserved=0"
    wait(5s)
    expect count_files_containing("three") == 0
  })
}

test "a completion that names a missing, replaced or repeated part changes nothing" {
  with_server(() => {
    log_in("a")
    id = open("a")
    for number in [1, 2, 2] { _ = put("a", id, number, "data") }
    expect ask("a", "ANNOUNCE {id} 3 9") == "OK 3:4"
    wait(5s)

    before = stored_rows()
    for (named, expected) in [
      ("2:2", "ERR replaced_part 2:2 by 2:3"),
      ("2:9", "ERR missing_part 2:9"),
      ("3:4", "ERR missing_part 3:4"),
      ("4:1", "ERR missing_part 4:1"),
      ("1:1", "ERR repeated_part 1:1"),
    ] {
      expect ask("a", "COMPLETE {id} 1:1 {named}") == expected
      expect stored_rows() == before
    }

    expect ask("a", "COMPLETE {id} 1:1 2:3") == "OK 8"
  })
}

test "a completion can be repeated, but nothing else can be done to its upload" {
  with_server(() => {
    log_in("a")
    id = open("a")
    for number in [1, 2] { _ = put("a", id, number, "data") }
    for _ in 0..2 { expect ask("a", "COMPLETE {id} 1:1 2:2") == "OK 8" }
    for request in ["COMPLETE {id} 2:2 1:1", "ABORT {id}", "DROP {id} 1:1", "ANNOUNCE {id} 1 1"] {
      expect ask("a", request) == "ERR no_upload"
    }
  })
}

test "a completion doesn't overwrite an object" {
  with_server(() => {
    log_in("a")
    ids = [open("a"), open("a"), open("a", "another")]
    for i, id in ids { _ = put("a", id, 1, "x".repeat(i)) }
    expect ids.map(id => ask("a", "COMPLETE {id} 1:1")) == ["OK 0", "ERR name_taken", "OK 2"]

    expect ask("a", "DELETE report") == "OK"
    expect ask("a", "COMPLETE {ids[1]} 1:1") == "OK 1"
    expect ask("a", "LIST") == "OK 2\nanother 2\nreport 1"
    expect ask("a", "LIST another") == "OK 1\nreport 1"
  })
}

test "when a completion races a replacement of its part, exactly one succeeds" {
  with_server(() => {
    for name in ["a", "b"] { log_in(name) }
    id = open("a")
    expect put("a", id, 1, "first") == "1:1"
    expect ask("b", "ANNOUNCE {id} 1 3") == "OK 1:2"
    expect send("b", "SEND {id} 1:2 3\nne") == ""

    replies = simulate(
      only: [],
      () => tasks.all(
        () => {
          wait(1ms * Sim.below(30))
          ask("a", "COMPLETE {id} 1:1")
        },
        () => send("b", "w"),
      ),
    )
    if replies.0 == "OK 5" {
      expect replies.1 == "ERR no_upload" and charges("a") == "stored=5 reserved=0"
    } else {
      expect replies == ("ERR replaced_part 1:1 by 1:2", receipt("new"))
      expect charges("a") == "stored=3 reserved=0"
    }
  })
}
