// Freeing space on a disk that has no room left but the store's reserve.
import server/scenarios {
  checkpoint, count_files_containing, main_host, move_clock, send_sigterm, set_disk_fault, wait,
}
import ./scenes {
  ask, charges, limits_with, log_in, open, project_limits, put, start_with, store_object,
  usual_limits, with_server,
}

with scenarios

// This also takes any room that has been freed since the last call.
fn fill_disk() {
  wait(1s)
  main_host().edit_disk(disk => disk.free_bytes = 0)
}

test "DROP, ABORT, DELETE, CANCEL and expiry each free space on a full disk" {
  with_server(() => {
    log_in("a", "d/a")
    store_object("a", "g", ["ten bytes."])
    ids = [open("a"), open("a"), open("a"), open("a")]
    for id in ids { expect put("a", id, 1, "ten bytes.") == "1:1" }
    fill_disk()
    log_in("b", "d/a")
    expect ask("b", "OPEN more") == "ERR server_full"

    for request in ["DROP {ids[0]} 1:1", "ABORT {ids[1]}", "DELETE g"] {
      expect (request, ask("a", request)) == (request, "OK")
      fill_disk()
    }

    log_in("d", "d")
    expect ask("d", "CANCEL a {ids[2]}") == "OK"
    fill_disk()

    expect charges("a") == "stored=10 reserved=0"
    move_clock(24h)
    wait(30s)
    expect charges("a") == "stored=0 reserved=0"
    expect count_files_containing("ten bytes.") == 0
  })
}

test "on a full disk a small COMPLETE passes for a removal, and a large one is refused" {
  (count, reply) = each((2, "OK 0"), (300, "ERR server_full"))
  with_server(() => {
    log_in("a", "d/a")
    id = open("a")
    chosen = List.filled_by(count, i => put("a", id, i + 1, ""))
    fill_disk()
    expect ask("a", "COMPLETE {id} {chosen.join(" ")}") == reply
  })
}

test "on a full disk SETLIMITS is refused, but a start keeps or overrules a manager's limits" {
  with_server(() => {
    for name in ["first", "second"] { log_in(name, "d") }
    expect ask("first", "SETLIMITS a 90 b 10") == "OK"
    fill_disk()
    expect ask("second", "SETLIMITS a 80") == "ERR server_full"
    send_sigterm()
    fill_disk()

    expect start_with(limits_with([("d/b", 30)])) is none
    log_in("third", "d")
    expect project_limits("third") == "d/a limit=90, d/b limit=30"
  })
}

test "a start on a full disk discards an expired upload, and takes up a lower limit" {
  with_server(() => {
    log_in("a", "d/a")
    expect ask("a", "ANNOUNCE {open("a")} 1 60") == "OK 1:1"
    send_sigterm()
    fill_disk()
    move_clock(24h)

    expect start_with(limits_with([("d/a", 50)])) is none
    log_in("b", "d/a")
    expect ask("b", "USAGE").contains("project d/a limit=50 stored=0 reserved=0")
  })
}

test "an expired upload that can't be discarded doesn't keep the server from starting" {
  with_server(() => {
    log_in("a", "d/a")
    expect ask("a", "ANNOUNCE {open("a")} 1 60") == "OK 1:1"
    send_sigterm()
    set_disk_fault(:full)  // which fails even the writes to the reserve
    move_clock(25h)

    since = checkpoint()
    expect start_with(usual_limits) is none and since.was_logged("couldn't be discarded")
    log_in("b", "d/a")
    expect charges("b") == "stored=0 reserved=60"
  })
}
