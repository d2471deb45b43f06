// Starting with other limits than the data was saved under, and the starts that are refused. What a
// start does to a manager's limits is in overruling.tests.
import json
import random
import server/scenarios { checkpoint, kill, move_clock, send_sigterm, wait }
import ./limits { Limits, Policy }
import ./names { ProjectId }
import ./scenes {
  ask, charges, expiring_after, limits_with, log_in, open, start_with, start_with_file,
  store_object, usual_limits, with_server,
}

with scenarios

fn expect_refused_start(limits: Limits, logged: Str) {
  since = checkpoint()
  expect start_with(limits) == 2 and since.was_logged(logged)
}

test "a restart takes up new limits" {
  with_server(() => {
    (limits, request, expected) = each(
      (limits_with([("d/a", 7)]), "USAGE", "project d/a limit=7 "),
      (limits_with([("d", 7)]), "USAGE", "department d limit=7 "),
      (
        limits_with(policy: Policy { max_open_uploads: 0 }),
        "OPEN a",
        "ERR too_many_uploads limit=0",
      ),
    )
    kill()
    expect start_with(limits) is none
    log_in("a")
    expect ask("a", request).contains(expected)
  })
}

test "the server doesn't start with bad limits, or with a token for an unknown project" {
  with_server(() => {
    send_sigterm()
    (listed, exit_code) = each(
      (`{"a": 60}`, none),
      (`{"a": -1}`, some(2)),
      (`{"other": 60}`, some(2)),
      (`{"a": 60, "a b": 1}`, some(2)),
    )
    file = `{"departments": {"d": {"limit": 100, "projects": ` + listed + `}}}`
    expect start_with_file(file, ["d/a"]) == exit_code
  })
}

test "the server doesn't start with a token for an unknown department" {
  with_server(() => {
    send_sigterm()
    expect start_with_file(json.encode(usual_limits), ["d", each("z", "a", "d/")]) == 2
  })
}

test "the server doesn't start with a policy that allows no connections" {
  with_server(() => {
    send_sigterm()
    since = checkpoint()
    expect start_with_file(`{"departments": {}, "policy": {"max_connections": 0}}`, []) == 2
    expect since.was_logged("max_connections")
  })
}

test "the server doesn't start with a limit that's below what's in use" {
  with_server(() => {
    log_in("a")
    expect ask("a", "ANNOUNCE {open("a")} 1 50") == "OK 1:1"
    send_sigterm()
    expect_refused_start(limits_with([(each("d/a", "d"), 49)]), "at least the 50 bytes")
  })
}

test "a project with an open upload can't be removed, whether or not it uses space" {
  with_server(() => {
    log_in("a")
    size = each(0, 1)
    expect ask("a", "ANNOUNCE {open("a")} 1 {size}") == "OK 1:1"
    send_sigterm()
    expect_refused_start(limits_with(without: ["d/a"]), "d/a")
  })
}

const short_lived = expiring_after(2s)

test "an upload that ran out of time while the server was down doesn't count against new limits" {
  with_server(limits: limits_with(policy: short_lived), () => {
    log_in("a", "d/a")
    expect ask("a", "ANNOUNCE {open("a")} 1 60") == "OK 1:1"
    send_sigterm()
    wait(3s)

    expect start_with(limits_with([("d/a", 50)], policy: short_lived)) is none
    log_in("b", "d/a")
    expect ask("b", "UPLOADS") == "OK 0"
    expect ask("b", "USAGE").contains("project d/a limit=50 stored=0 reserved=0")
  })
}

test "a start that's refused leaves expired uploads out of what it says is needed" {
  with_server(limits: limits_with(policy: short_lived), () => {
    log_in("a", "d/a")
    contents = "x".repeat(40)
    store_object("a", "g", [contents])
    expect ask("a", "ANNOUNCE {open("a")} 1 20") == "OK 1:1"
    send_sigterm()
    wait(3s)

    since = checkpoint()
    expect start_with(limits_with([("d/a", 30)], policy: short_lived)) == 2
    expect since.was_logged("d/a") and since.was_logged("needs a limit of at least the 40 bytes")

    expect start_with(limits_with([("d/a", 40)], policy: short_lived)) is none
    log_in("b", "d/a")
    expect ask("b", "GET g") == "OK 40\n{contents}"
  })
}

// A project that an earlier build let the operator leave out has a saved limit of 0, like this one.
test "a project can't be left out while it has an object, even an empty one under a limit of 0" {
  (with_b, without_b) = (limits_with([("d/b", 0)]), limits_with(without: ["d/b"]))
  with_server(limits: with_b, () => {
    log_in("a", "d/b")
    store_object("a", "e", [""])
    send_sigterm()
    expect_refused_start(without_b, "d/b")

    expect start_with(with_b) is none
    log_in("b", "d/b")
    expect ask("b", "LIST") == "OK 1\ne 0"
    expect ask("b", "DELETE e") == "OK"
    send_sigterm()
    expect start_with(without_b) is none
  })
}

test "a project can't be left out until its upload has expired" {
  policy = expiring_after(5s)
  (with_b, without_b) = (limits_with(policy: policy), limits_with(without: ["d/b"], policy: policy))
  with_server(limits: with_b, () => {
    log_in("a", "d/b")
    _ = open("a")
    send_sigterm()
    expect_refused_start(without_b, "d/b")
    wait(6s)
    expect start_with(without_b) is none

    send_sigterm()
    expect start_with(with_b) is none
    log_in("b", "d/b")
    expect ask("b", "UPLOADS") == "OK 0"
  })
}

const projects = ["d/a", "d/b", "e/a"]
const first_limits = limits_with(without: ["e/c"], policy: expiring_after(1h))

// The sizes of a project's object and of its two uploads, each of which it may lack.
data Held { project: ProjectId, object: Int?, expired: Int?, live: Int? }

fn Held.draw(name: Str, edit rng: random.Rng) -> Held {
  sizes: List<Int?> = [none, none, 0, 10]
  Held {
    project: ProjectId.parse(name) else panic("the test's names are valid"),
    object: sizes[rng.below(4)],
    expired: sizes[1 + rng.below(3)],
    live: sizes[rng.below(4)],
  }
}

fn Held.needs(self) -> Int { (@object else 0) + (@live else 0) }

// Leaves the server stopped, with this data.
fn save_and_stop(all: [Held]) {
  for held in all {
    log_in("{held.project}", "{held.project}")
    if held.object is some(size) { store_object("{held.project}", "g", ["x".repeat(size)]) }
    reserve("{held.project}", "expired", held.expired)
  }

  move_clock(40m)
  for held in all { reserve("{held.project}", "live", held.live) }
  kill()
  move_clock(40m)
}

fn reserve(connection: Str, name: Str, wanted: Int?) {
  size = wanted else return
  expect ask(connection, "ANNOUNCE {open(connection, name)} 1 {size}") == "OK 1:1"
}

// The clock is set back, so only an earlier start can have discarded what had expired.
fn expect_only_expired_were_lost(all: [Held]) {
  move_clock(-40m)
  expect start_with(first_limits) is none
  for held in all { held.expect_all_but_expired() }
}

fn Held.expect_all_but_expired(self) {
  name = "{@project} again"
  log_in(name, "{@project}")
  expect ask(name, "GET g").lines()[0] == (@object.map(size => "OK {size}") else "ERR no_object")
  uploads = ask(name, "UPLOADS")
  expect not uploads.contains("expired") and uploads.contains("live") == (@live is not none)
  expect charges(name) == "stored={@object else 0} reserved={@live else 0}"
}

// Returns limits that are just what's in use, or now and then a byte less, and whether they fit.
fn draw_tight_limits(all: [Held], edit rng: random.Rng) -> (Limits, Bool) {
  var drawn = copy first_limits, fits = true
  for _, edit department in drawn.departments { department.limit = 0 }
  for held in all {
    edit department = drawn.departments[held.project.department]
    shortage = if held.needs() > 0 { rng.below(8) } else { -1 }
    department.limit += held.needs() - if shortage == 0 { 1 } else { 0 }
    department.projects[held.project.name] = held.needs() - if shortage == 1 { 1 } else { 0 }
    if shortage is 0 | 1 { fits = false }
  }

  (drawn, fits)
}

test "a start is refused just if what's unexpired doesn't fit, and discards just the rest" (
  seed: u64,
) {
  var rng = random.new(seed)
  all = projects.map(name => Held.draw(name, edit rng))
  (wanted, fits) = draw_tight_limits(all, edit rng)
  with_server(limits: first_limits, () => {
    save_and_stop(all)
    expect start_with(wanted) == if fits { none } else { some(2) }
    if fits { kill() }
    expect_only_expired_were_lost(all)
  })
}

test "a start is refused just if it leaves out projects with data, and names each" (seed: u64) {
  var rng = random.new(seed)
  all = projects.map(name => Held.draw(name, edit rng))
  left_out = all.filter(_ => rng.below(2) == 0)

  var wanted = copy first_limits
  for held in left_out {
    _ = wanted.departments[held.project.department].projects.swap_remove(held.project.name)
  }

  if rng.below(2) == 0 {
    wanted.departments.retain((_, entry) => not entry.projects.is_empty())
  }

  owners = left_out.filter(held => held.object is not none or held.live is not none)
  with_server(limits: first_limits, () => {
    save_and_stop(all)
    since = checkpoint()
    expect start_with(wanted) == if owners.is_empty() { none } else { some(2) }
    for held in all {
      expect since.was_logged("{held.project}") == owners.has(held)
    }

    if owners.is_empty() { kill() }
    expect_only_expired_were_lost(all)
  })
}
