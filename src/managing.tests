// What a manager may send, and what it sees.
import json
import server/scenarios
import ./limits { Limits }
import ./scenes {
  ask, expect_rejected, log_in, open, put, store_object, with_managers, with_server,
}

with scenarios

test "a manager sees where its department's space is" {
  with_managers(() => {
    id = open("d/a", "secret")
    _ = put("d/a", id, 1, "x".repeat(10))
    expect ask("d/a", "ANNOUNCE {id} 2 40") == "OK 2:2"
    store_object("d/b", "g", ["x".repeat(20)])
    expect ask("e/a", "ANNOUNCE {open("e/a")} 1 7") == "OK 1:1"

    expect ask("d", "USAGE") == "OK 1\ndepartment d limit=100 stored=30 reserved=40"
    expect ask("e", "USAGE") == "OK 1\ndepartment e limit=5000000 stored=0 reserved=7"

    a = "project d/a limit=60 stored=10 reserved=40"
    b = "project d/b limit=60 stored=20 reserved=0"
    expect ask("d", "PROJECTS") == "OK 2\n{a}\n{b}"
    for after in ["a", "aa"] { expect ask("d", "PROJECTS {after}") == "OK 1\n{b}" }

    expiry = ask("d/a", "UPLOADS").words().list()[4]
    expect ask("d", "HELD a") == "OK 1\n{id} stored=10 reserved=40 {expiry}"
    for request in ["PROJECTS b", "HELD a {id}", "HELD b"] { expect ask("d", request) == "OK 0" }
    expect ask("d", "HELD c") == "ERR no_project c"
  })
}

test "PROJECTS is in byte order, and keeps apart departments whose names begin alike" {
  file = `
    {"departments": {
      "d-": {"limit": 1, "projects": {"b": 1, "_": 1, "aa": 1, "-": 1, "9": 1, "a": 1, "10": 1}},
      "d": {"limit": 1, "projects": {"-z": 1}},
      "d--": {"limit": 1, "projects": {}},
      "d-a": {"limit": 1, "projects": {"a": 1}}
    }}
    `
  with_server(limits: json.decode<Limits>(file), () => {
    for (manager, expected) in [("d-", "- 10 9 _ a aa b"), ("d", "-z"), ("d--", ""), ("d-a", "a")] {
      log_in(manager, manager)
      listed = ask(manager, "PROJECTS").lines()[1..].map(line => Text(line.words().list()[1]))
      expect listed == expected.words().map(name => "{manager}/{name}")
    }
  })
}

test "a manager may not send a project's requests" {
  with_managers(() => {
    id = open("d/a")
    for request in [
      "LIST",
      "UPLOADS",
      "OPEN x",
      "GET x",
      "DELETE x",
      "PARTS {id}",
      "ANNOUNCE {id} 1 6",
      "SEND {id} 1:1 6",
      "DROP {id} 1:1",
      "COMPLETE {id} 1:1",
      "ABORT {id}",
    ] {
      expect_rejected("d", request, "forbidden")
    }

    for request in ["HELLO", "OPEN", "USAGE a"] { expect_rejected("d", request, "bad_request") }
  })
}

test "a project may not send a manager's requests" {
  with_managers(() => {
    for request in ["PROJECTS", "HELD a", "SETLIMITS a 99", "CANCEL a {open("d/a")}"] {
      expect_rejected("d/a", request, "forbidden")
    }
  })
}

test "a manager's request that's malformed is a bad one, whoever sends it" {
  with_managers(() => {
    caller = each("d", "d/a")
    for request in [
      "PROJECTS a b", "PROJECTS ", "HELD", "HELD e/a", "HELD a short", "CANCEL a", "CANCEL a short",
      "SETLIMITS", "SETLIMITS a", "SETLIMITS a 1 a 2", "SETLIMITS a 1 b", "SETLIMITS a -1",
    ] {
      expect_rejected(caller, request, "bad_request")
    }
  })
}
