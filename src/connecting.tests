// The limit on each project's logged-in connections.
import server/scenarios { checkpoint, close, start, write_bytes, write_file }
import ./scenes { ask, charges, limits_of_d, log_in, open, send, token_for, with_server }

with scenarios

fn expect_refused_login(project: Str, limit: Int) {
  reply = write_bytes("refused", "LOGIN {token_for(project)}\nUSAGE\n", 1s)
  expect reply.bytes() == "ERR too_many_connections limit={limit}\n" and reply.is_closed()
  close("refused")
}

test "a project has 128 connections unless the policy says otherwise" {
  with_server(limits: limits_of_d(), () => {
    for i in 0..128 { log_in("{i}", "d/a") }
    expect_refused_login("d/a", 128)
    log_in("other", "d/b")
  })
}

test "a project at its limit is refused until one of its connections ends, and no other is" {
  with_server(limits: limits_of_d(`"max_connections": 2`), () => {
    for name in ["a1", "a2"] { log_in(name, "d/a") }
    expect_refused_login("d/a", 2)
    for name in ["a1", "a2"] { expect charges(name) == "stored=0 reserved=0" }
    for name in ["b1", "b2"] { log_in(name, "d/b") }

    id = open("a1")
    expect ask("a1", "ANNOUNCE {id} 1 3") == "OK 1:1"
    expect send("a1", "SEND {id} 1:1 3\nx") == ""
    close("a1")
    log_in("a3", "d/a")
    expect_refused_login("d/a", 2)
  })
}

test "the server doesn't start with a policy that allows no connections" {
  with_server(limits: limits_of_d(`"max_connections": 1`), () => {
    since = checkpoint()
    write_file("limits.json", limits_of_d(`"max_connections": 0`))
    start([])
    expect since.exit_codes() == [2] and since.was_logged("max_connections")
  })
}
