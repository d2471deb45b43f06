// How the limits file and a manager's limits meet at a start.
import server/scenarios {
  checkpoint, close, kill, listen_at, power_loss, program_is_running, send_sigterm, set_disk_fault,
  start,
}
import ./limits { Limits }
import ./scenes {
  ask, limits_with, log_in, project_limits, start_with, store_object, token_for, usual_limits,
  with_managers,
}

with scenarios

// Restarts with this file. Returns the limits of d's projects, and leaves d's manager logged in.
fn limits_after_start(file: Limits) -> Text {
  if program_is_running() { kill() }
  close("d")
  expect start_with(file) is none
  log_in("d", "d")
  project_limits("d")
}

test "a manager's limit lasts until a successful start changes that project's number" {
  with_managers(() => {
    expect ask("d", "SETLIMITS a 90 b 10") == "OK"
    store_object("d/a", "g", ["x".repeat(80)])
    expect limits_after_start(usual_limits) == "d/a limit=90, d/b limit=10"

    kill()
    since = checkpoint()
    expect start_with(limits_with([("d/a", 70), ("d/b", 30)])) == 2
    expect since.was_logged("d/a") and since.was_logged("needs a limit of at least the 80 bytes")

    expect limits_after_start(usual_limits) == "d/a limit=90, d/b limit=10"
    expect limits_after_start(limits_with([("d/b", 30)])) == "d/a limit=90, d/b limit=30"
    expect limits_after_start(usual_limits) == "d/a limit=90, d/b limit=60"
  })
}

test "the file is compared with its own last number, and never with a manager's" {
  with_managers(() => {
    for limit in [20, 90] { expect ask("d", "SETLIMITS a {limit}") == "OK" }
    expect limits_after_start(usual_limits) == "d/a limit=90, d/b limit=60"

    // This start changes no limit, but its number is the one that the next is compared with.
    expect limits_after_start(limits_with([("d/a", 90)])) == "d/a limit=90, d/b limit=60"
    expect limits_after_start(usual_limits) == "d/a limit=60, d/b limit=60"

    expect ask("d", "SETLIMITS a 5") == "OK"
    expect limits_after_start(usual_limits) == "d/a limit=5, d/b limit=60"
  })
}

test "a project that's removed and listed again begins with the file's number" {
  with_managers(() => {
    // A removed project's saved limit is 0, so either of these could be mistaken for it.
    (listed, set) = each((60, 10), (60, 0), (0, 10))
    with_b = limits_with([("d/b", listed)])
    _ = limits_after_start(with_b)
    expect ask("d", "SETLIMITS b {set}") == "OK"

    expect limits_after_start(limits_with(without: ["d/b"])) == "d/a limit=60"
    expect ask("d", "PROJECTS") == "OK 1\nproject d/a limit=60 stored=0 reserved=0"
    for request in ["SETLIMITS b 5", "HELD b", "CANCEL b {"0".repeat(32)}"] {
      expect ask("d", request) == "ERR no_project b"
    }

    expect limits_after_start(with_b) == "d/a limit=60, d/b limit={listed}"
  })
}

test "a start that can't have its port forgets no manager's limit" {
  with_managers(() => {
    expect ask("d", "SETLIMITS a 90 b 10") == "OK"
    kill()
    listen_at("squatter", 8090)
    expect start_with(limits_with([("d/a", 70)], without: ["d/b"])) == 1
    close("squatter")
    expect limits_after_start(usual_limits) == "d/a limit=90, d/b limit=10"
  })
}

test "a start that can't save its limits serves nobody, and forgets no manager's limit" {
  with_managers(() => {
    expect ask("d", "SETLIMITS a 90 b 10") == "OK"
    send_sigterm()
    set_disk_fault(:full)  // which fails even the writes to the store's reserve
    since = checkpoint()
    expect start_with(limits_with([("d/a", 70)], without: ["d/b"])) == 1
      and not since.output().contains("listening")
    set_disk_fault(:ok)
    expect limits_after_start(usual_limits) == "d/a limit=90, d/b limit=10"
  })
}

test "a caller who connects while the limits are being saved sees only the new ones" {
  with_managers(() => {
    send_sigterm()
    close("d")
    set_disk_fault(:slow(500ms))
    since = checkpoint()
    expect start_with(limits_with([("d/a", 70), ("d/z", 5)], without: ["d/b"])) is none
    expect not since.output().contains("listening")
    expect ask("d", "LOGIN {token_for("d")}\nPROJECTS") == """
      OK d
      OK 2
      project d/a limit=70 stored=0 reserved=0
      project d/z limit=5 stored=0 reserved=0
      """
  })
}

test "whatever fails, SETLIMITS sets all of its limits or none, and all if it said OK" {
  with_managers(() => {
    reply = simulate(() => ask("d", "SETLIMITS a 90 b 10"))
    power_loss()
    start([])
    limits = limits_after_start(usual_limits)
    expect limits == "d/a limit=90, d/b limit=10"
      or (limits == "d/a limit=60, d/b limit=60" and reply != "OK")
  })
}
