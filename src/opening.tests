// Opening, aborting and expiring uploads, over the wire.
import server/scenarios {
  checkpoint, close, kill, move_clock, send_sigterm, set_disk_fault, start, wait,
}
import ./limits { Policy }
import ./scenes { ask, charges, expiring_after, limits_with, log_in, open, put, with_server }

with scenarios

test "an upload is listed until it's aborted" {
  with_server(limits: limits_with(policy: expiring_after(1h)), () => {
    log_in("a")
    first = open("a", "runs/1.dat")
    second = open("a", "runs/2.dat")
    expect ask("a", "UPLOADS").starts_with("OK 2\n{first} runs/1.dat 2027-03-01T10:00:")
    expect ask("a", "UPLOADS {first}").starts_with("OK 1\n{second} runs/2.dat ")

    expect ask("a", "ABORT {first}") == "OK"
    expect ask("a", "ABORT {first}") == "ERR no_upload"
    expect ask("a", "UPLOADS").starts_with("OK 1\n{second} ")
  })
}

test "a project's open uploads are limited, and don't count against another project" {
  with_server(limits: limits_with(policy: Policy { max_open_uploads: 3 }), () => {
    log_in("a")
    for _ in 0..3 { _ = open("a") }
    expect ask("a", "OPEN more") == "ERR too_many_uploads limit=3"

    log_in("b", "d/b")
    _ = open("b")
  })
}

// An id begins with a time, which counts up instead while the clock is behind it.
test "an upload's id doesn't count what other projects have done, and ids keep their order" {
  with_server(() => {
    log_in("a")
    log_in("b", "e/a")
    first = open("a")
    move_clock(-10m)
    for _ in 0..each(0, 3) { _ = put("b", open("b"), 1, "secret") }

    second = open("a")
    expect second[..14].parse_digits(16) == first[..14].parse_digits(16).map(time => time + 1)
    expect ask("a", "UPLOADS {first}").starts_with("OK 1\n{second} ")
  })
}

test "an abandoned upload expires" {
  with_server(limits: limits_with(policy: expiring_after(1h)), () => {
    log_in("a")
    _ = open("a")
    wait(59m, jumps: 5)
    log_in("b")
    expect ask("b", "UPLOADS").starts_with("OK 1\n")

    wait(2m)
    log_in("c")
    expect ask("c", "UPLOADS") == "OK 0"
  })
}

test "an upload that's renewed or completed as its time runs out is kept" {
  with_server(limits: limits_with(policy: expiring_after(5s)), () => {
    log_in("a", "d/a")
    id = open("a")
    named = put("a", id, 1, "abc")
    (request, kept) = each(
      ("ANNOUNCE {id} 2 1", "stored=3 reserved=1"),
      ("COMPLETE {id} {named}", "stored=3 reserved=0"),
    )

    // The request is still being saved when the upload's time runs out.
    wait(4500ms)
    set_disk_fault(:slow(1s))
    expect ask("a", request).starts_with("OK")
    set_disk_fault(:ok)
    wait(2s)
    expect charges("a") == kept
  })
}

test "an upload that couldn't be discarded is tried again, and isn't logged at every turn" {
  with_server(limits: limits_with(policy: expiring_after(5s)), () => {
    log_in("a", "d/a")
    expect ask("a", "ANNOUNCE {open("a")} 1 60") == "OK 1:1"
    since = checkpoint()
    set_disk_fault(:full)
    wait(24s)
    expect 1 <= since.log_lines().count(line => line.contains("couldn't be discarded")) <= 3

    set_disk_fault(:ok)
    wait(11s)
    expect charges("a") == "stored=0 reserved=0"
  })
}

test "a shutdown leaves the uploads that are waiting to be discarded for the next start" {
  with_server(() => {
    log_in("a", "d/a")
    for _ in 0..400 { _ = open("a") }
    close("a")
    since = checkpoint()
    set_disk_fault(:slow(1s))
    move_clock(24h)
    wait(500ms)
    send_sigterm()

    // Only those that it had begun on, 64 at a time, can have failed.
    expect since.log_lines().count(line => line.contains("couldn't be discarded")) <= 64
    set_disk_fault(:ok)
    start([])
    log_in("b", "d/a")
    expect ask("b", "UPLOADS") == "OK 0"
  })
}

test "an upload whose time ran out while the server was down expires when it starts" {
  with_server(limits: limits_with(policy: expiring_after(1h)), () => {
    log_in("a")
    _ = open("a")
    kill()
    move_clock(2h)
    start([])
    log_in("b")
    expect ask("b", "UPLOADS") == "OK 0"
  })
}
