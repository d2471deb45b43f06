// What a manager may send, and what it sees.
import server/scenarios { checkpoint, close, send_sigterm, start, write_bytes }
import ./scenes { ask, log_in, open, put, store_object, token_for, with_managers }

with scenarios

test "a manager sees where its department's space is" {
  with_managers(() => {
    id = open("d/a", "secret")
    _ = put("d/a", id, 1, "x".repeat(10))
    expect ask("d/a", "ANNOUNCE {id} 2 40") == "OK 2:2"
    store_object("d/b", "g", ["x".repeat(20)])
    expect ask("e/a", "ANNOUNCE {open("e/a")} 1 7") == "OK 1:1"

    expect ask("d", "USAGE") == "OK 1\ndepartment d limit=100 stored=30 reserved=40"
    expect ask("e", "USAGE") == "OK 1\ndepartment e limit=100 stored=0 reserved=7"
  })
}

fn expect_rejected(caller: Str, request: Str, reason: Str) {
  log_in("rejected", caller)
  reply = write_bytes("rejected", "{request}\nUSAGE\n", 1s)
  expect (request, reply.bytes().utf8_lossy()) == (request, "ERR {reason}\n") and reply.is_closed()
  close("rejected")
}

test "a manager may not send a project's requests" {
  with_managers(() => {
    id = open("d/a")
    for request in [
      "LIST",
      "UPLOADS",
      "OPEN x",
      "GET x",
      "DELETE x",
      "PARTS {id}",
      "ANNOUNCE {id} 1 6",
      "SEND {id} 1:1 6",
      "DROP {id} 1:1",
      "COMPLETE {id} 1:1",
      "ABORT {id}",
    ] {
      expect_rejected("d", request, "forbidden")
    }

    for request in ["HELLO", "OPEN", "USAGE a"] { expect_rejected("d", request, "bad_request") }
  })
}

test "the server doesn't start with a token for an unknown department" {
  with_managers(() => {
    send_sigterm()
    since = checkpoint()
    start(["TOKENS=d:{token_for("d")},{each("z", "a", "d/")}:{token_for("z")}"])
    expect since.exit_codes() == [2]
  })
}
