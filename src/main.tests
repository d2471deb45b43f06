// Starting, stopping and logging in.
import server/scenarios { checkpoint, send_sigterm, start, write_bytes, write_file }
import ./scenes { ask, limits_file, log_in, token_for, with_server }

with scenarios

test "a caller sees its project's quota and its department's" {
  with_server(() => {
    log_in("a")
    expect ask("a", "USAGE") == """
      OK 2
      project science/genomes limit=60 stored=0 reserved=0
      department science limit=100 stored=0 reserved=0
      """
  })
}

test "nothing runs after a failed login or a bad line" {
  with_server(() => {
    login = "LOGIN {token_for("arts/film")}"
    for (lines, expected) in [
      ("USAGE", "ERR login_first\n"),
      ("LOGIN guess", "ERR bad_token\n"),
      ("LOGIN ", "ERR bad_token\n"),
      ("LOGIN {"x".repeat(2000)}", "ERR bad_request\n"),
      ("{login}\nHELLO", "OK arts/film\nERR bad_request\n"),
    ] {
      reply = write_bytes(lines, "{lines}\nUSAGE\n", 1s)
      expect reply.bytes() == expected and reply.is_closed()
    }
  })
}

test "a restart takes up new limits" {
  with_server(() => {
    (was, now, request, expected) = each(
      (`"genomes": 60`, `"genomes": 7`, "USAGE", "project science/genomes limit=7 "),
      (`"limit": 100`, `"limit": 7`, "USAGE", "department science limit=7 "),
      (`"max_open_uploads": 3`, `"max_open_uploads": 0`, "OPEN a", "ERR too_many_uploads limit=0"),
    )
    write_file("limits.json", limits_file.replace(was, now))
    start([])
    log_in("a")
    expect ask("a", request).contains(expected)
  })
}

test "the server doesn't start with bad limits, or with a token for an unknown project" {
  with_server(() => {
    send_sigterm()
    since = checkpoint()
    bad = each(`"genomes": -1`, `"other": 60`, `"genomes": 60, "a b": 1`)
    write_file("limits.json", limits_file.replace(`"genomes": 60`, bad))
    start([])
    expect since.exit_codes() == [2]
  })
}

test "a shutdown doesn't wait for an idle client" {
  with_server(() => {
    log_in("a")
    since = checkpoint()
    send_sigterm()
    expect since.exit_codes() == [0]
    elapsed_ms = checkpoint().at - since.at
    expect elapsed_ms < 1000
  })
}
