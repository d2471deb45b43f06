// Whole conversations, with every byte of their replies.
import server/scenarios { checkpoint, run_command, send_sigterm, start, write_bytes }
import ./scenes {
  ask, limits_with, log_in, open, receipt, send, store_object, token_for, with_server,
}

with scenarios

fn with_department(scene: fn()) {
  limits = limits_with([("d", 1000), ("d/a", 600), ("d/b", 600)])
  with_server(limits: limits, scene)
}

test "requests that come in one write are answered in order, whichever way each one goes" {
  with_department(() => {
    log_in("a", "d/a")
    id = open("a", "x")
    upload = "ANNOUNCE {id} 1 5\nSEND {id} 1:1 5\nhelloCOMPLETE {id} 1:1\n"
    expect send("a", "{upload}GET x\nDELETE x\nLIST\nCOMPLETE {id} 1:1\n")
      == "OK 1:1\n{receipt("hello")}\nOK 5\nOK 5\nhelloOK\nOK 0\nERR no_upload"
  })
}

test "a request's line may end in CR LF, and a reply's ends in LF alone" {
  with_department(() => {
    expect write_bytes("a", "LOGIN {token_for("d/a")}\r\n", 5s).bytes() == "OK d/a\n"
    id = send("a", "OPEN x\r\n").trim_prefix("OK ")
    for (request, reply) in [
      ("ANNOUNCE {id} 01 002\r\n", "OK 1:1\n"),
      ("SEND {id} 1:1 2\r\n\r\n", "{receipt("\r\n")}\n"),
      ("COMPLETE {id} 1:1\r\n", "OK 2\n"),
      ("LIST\r\n", "OK 1\nx 2\n"),
      ("GET x\r\n", "OK 2\n\r\n"),
    ] {
      expect write_bytes("a", request, 5s).bytes() == reply
    }
  })
}

test "a part that fits neither limit is refused for the project's, unless the other has less room" {
  with_department(() => {
    for caller in ["d/a", "d/b"] { log_in(caller, caller) }
    (id, other) = (open("d/a", "x"), open("d/b"))
    expect ask("d/b", "ANNOUNCE {other} 1 400") == "OK 1:1"
    expect ask("d/a", "ANNOUNCE {id} 1 601")
      == "ERR over_limit project d/a limit=600 stored=0 reserved=0 requested=601"

    expect ask("d/b", "ANNOUNCE {other} 2 1") == "OK 2:2"
    expect ask("d/a", "ANNOUNCE {id} 1 601")
      == "ERR over_limit department d limit=1000 stored=0 reserved=401 requested=601"
  })
}

test "LIST is in byte order, and has only the project's own objects" {
  with_department(() => {
    for caller in ["d/a", "d/b"] { log_in(caller, caller) }
    for name in ["é", "z", "B", "a"] { store_object("d/a", name, ["x"]) }
    store_object("d/b", "c", ["x"])
    expect ask("d/a", "LIST") == "OK 4\nB 1\na 1\nz 1\né 1"
    expect ask("d/a", "LIST b") == "OK 2\nz 1\né 1"
    expect ask("d/a", "LIST é") == "OK 0"
  })
}

test "a token of over 1,018 bytes doesn't stop a start, but can never log in" {
  (size, reply) = each((1018, "OK d/a"), (1019, "ERR bad_request"))
  token = "0123456789abcdef".repeat(64).first_bytes(size)
  with_department(() => {
    send_sigterm()
    since = checkpoint()
    start(["TOKENS=d/a:{token}"])
    expect since.exit_codes() == []
    expect ask("a", "LOGIN {token}") == reply
  })
}

test "a second server on the same data exits with code 3, and doesn't disturb the first" {
  with_department(() => {
    log_in("a", "d/a")
    store_object("a", "x", ["hello"])
    expect run_command("--listen 127.0.0.1:8091 --limits limits.json").exit_code == 3
    expect ask("a", "GET x") == "OK 5\nhello"
  })
}
