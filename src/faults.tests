// Crashes, power failures and bad disks. Each `simulate` runs with a fault at each step in turn.
import tasks
import server/scenarios {
  checkpoint, close, count_files_containing, power_loss, send_sigterm, set_disk_fault, start, wait,
  write_bytes,
}
import ./limits { Policy }
import ./scenes {
  ask, charges, file_of, jam, limits_with, log_in, open, put, receipt, send, token_for, unjam,
  with_server,
}

with scenarios

test "objects, parts and reservations survive a power failure" {
  with_server(() => {
    log_in("before")
    done = open("before")
    expect ask("before", "COMPLETE {done} {put("before", done, 1, "whole")}") == "OK 5"
    id = open("before", "draft")
    expect put("before", id, 1, "abc") == "1:1"
    expect ask("before", "ANNOUNCE {id} 2 3") == "OK 2:2"
    expect send("before", "SEND {id} 2:2 3\nx") == ""

    power_loss()
    start([])
    log_in("after")
    expect charges("after") == "stored=8 reserved=3"
    expect send("after", "SEND {id} 2:2 3\ndef") == receipt("def")
    expect ask("after", "COMPLETE {id} 1:1 2:2") == "OK 6"
    expect ask("after", "GET report") == "OK 5\nwhole"
    expect ask("after", "GET draft") == "OK 6\nabcdef"
  })
}

test "whatever fails during a replacement, one whole version is kept and the other's file goes" {
  with_server(() => {
    log_in("before")
    id = open("before")
    expect put("before", id, 1, "original") == "1:1"
    expect ask("before", "ANNOUNCE {id} 1 11") == "OK 1:2"
    reply = simulate(() => send("before", "SEND {id} 1:2 11\nreplacement"))

    power_loss()
    start([])
    log_in("after")
    was_replaced = charges("after") == "stored=11 reserved=0"
    expect was_replaced
      or (charges("after") == "stored=8 reserved=11" and not reply.starts_with("OK"))

    (named, kept, lost) = if was_replaced {
      ("1:2", "replacement", "original")
    } else {
      ("1:1", "original", "replacement")
    }

    expect ask("after", "COMPLETE {id} {named}") == "OK {kept.size}"
    expect ask("after", "GET report") == "OK {kept.size}\n{kept}"
    wait(30s)
    expect count_files_containing(lost) == 0
  })
}

test "whatever fails, a completion happens whole or not at all, and can be repeated" {
  with_server(() => {
    log_in("before")
    id = open("before")
    for i, contents in ["head", "unwanted", "tail"] { _ = put("before", id, i + 1, contents) }
    reply = simulate(() => ask("before", "COMPLETE {id} 1:1 3:3"))

    log_in("after")
    if ask("after", "LIST") == "OK 0" {
      expect reply != "OK 8" and charges("after") == "stored=16 reserved=0"
    } else {
      expect charges("after") == "stored=8 reserved=0"
    }

    expect ask("after", "COMPLETE {id} 1:1 3:3") == "OK 8"
    expect ask("after", "GET report") == "OK 8\nheadtail"
    wait(30s)
    expect count_files_containing("unwanted") == 0
  })
}

test "a full disk is reported as the server's, and the part can be sent again later" {
  with_server(() => {
    log_in("a")
    id = open("a")
    expect ask("a", "ANNOUNCE {id} 1 3") == "OK 1:1"
    expect ask("a", "SEND {id} 1:1 3") == ""
    set_disk_fault(:full)
    expect send("a", "abc") == "ERR server_full"
    log_in("b")
    expect ask("b", "ANNOUNCE {id} 2 3") == "ERR server_full"

    set_disk_fault(:ok)
    log_in("c")
    expect charges("c") == "stored=0 reserved=3"
    expect send("c", "SEND {id} 1:1 3\nabc") == receipt("abc")
  })
}

// A scene's full disk fails every write, even to the store's reserved space, so a DELETE fails too.
test "an object can be read on a full disk, even after a restart, and a failed DELETE keeps it" {
  with_server(() => {
    log_in("a")
    id = open("a")
    expect ask("a", "COMPLETE {id} {put("a", id, 1, "contents")}") == "OK 8"

    set_disk_fault(:full)
    if each(false, true) { start([]) }
    for name in ["b", "c"] { log_in(name) }
    expect ask("b", "DELETE report") == "ERR server_full"
    wait(30s)
    expect ask("c", "GET report") == "OK 8\ncontents"
  })
}

test "a shutdown waits for a part that has nearly arrived" {
  with_server(() => {
    log_in("a")
    id = open("a")
    expect ask("a", "ANNOUNCE {id} 1 3") == "OK 1:1"
    expect send("a", "SEND {id} 1:1 3\nab") == ""
    (reply, _) = tasks.all(
      () => {
        wait(1s)
        send("a", "c")
      },
      () => send_sigterm(),
    )
    expect reply == receipt("abc")
  })
}

// Leaves the project behind on removing files, so that its SENDs wait. Returns their paths.
fn jam_removals(connection: Str, id: Str) -> List<Text> {
  List.filled_by(32, _ => {
    named = put(connection, id, 1, "x")
    path = file_of("x")
    jam(path)
    expect ask(connection, "DROP {id} {named}") == "OK"
    path
  })
}

test "a project's SENDs wait while its freed files can't be removed, and no other project's do" {
  with_server(() => {
    log_in("a")
    id = open("a")
    jammed = jam_removals("a", id)

    log_in("b", "d/b")
    _ = put("b", open("b"), 1, "theirs")
    expect ask("a", "ANNOUNCE {id} 1 4") == "OK 1:33"
    expect send("a", "SEND {id} 1:33 3\nabc") == "ERR wrong_size announced=4"
    expect write_bytes("a", "SEND {id} 1:33 4\nours", 70s).bytes() == "ERR busy\n"

    log_in("c")
    expect send("c", "SEND {id} 1:33 4\nours") == ""
    unjam(jammed[0])
    expect write_bytes("c", "", 15s).bytes() == "{receipt("ours")}\n"
  })
}

test "a connection that hangs up while its SEND is waiting gives its place back" {
  with_server(limits: limits_with(policy: Policy { max_connections: 1 }), () => {
    log_in("a")
    id = open("a")
    _ = jam_removals("a", id)
    expect ask("a", "ANNOUNCE {id} 1 4") == "OK 1:33"
    expect send("a", "SEND {id} 1:33 4\nou") == ""
    close("a")
    wait(1s)
    log_in("b")
  })
}

test "whatever fails, no name, contents or token reaches the log" {
  set_time_limit(120s)
  with_server(() => {
    since = checkpoint()
    log_in("a")
    id = open("a", "secret-name")
    named = put("a", id, 1, "secret-contents")
    if each(false, true) { jam(file_of("secret-contents")) }

    simulate(() => {
      for request in [
        "OPEN secret-name\n",
        "ANNOUNCE {id} 2 6\nSEND {id} 2:2 6\nsecret",
        "COMPLETE {id} {named}\n",
        "LIST secret\nGET secret-name\n",
      ] {
        _ = send("a", request)
      }
    })

    log_in("b")
    _ = send("b", "DELETE secret-name\nsecret line\n")
    wait(5s)
    for text in ["secret", token_for("d/a")] { expect since.places_reached(text) == [] }
  })
}
