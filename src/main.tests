// Starting, stopping and logging in.
import server/scenarios { checkpoint, kill, send_sigterm, write_bytes }
import ./limits { Policy }
import ./scenes { ask, limits_with, log_in, start_with, start_with_file, token_for, with_server }

with scenarios

test "a caller sees its project's quota and its department's" {
  with_server(() => {
    log_in("a")
    expect ask("a", "USAGE") == """
      OK 2
      project d/a limit=60 stored=0 reserved=0
      department d limit=100 stored=0 reserved=0
      """
  })
}

test "nothing runs after a failed login or a bad line" {
  with_server(() => {
    login = "LOGIN {token_for("e/a")}"
    for (lines, expected) in [
      ("USAGE", "ERR login_first\n"),
      ("LOGIN guess", "ERR bad_token\n"),
      ("LOGIN ", "ERR bad_token\n"),
      ("LOGIN {"x".repeat(2000)}", "ERR bad_request\n"),
      ("{login}\nHELLO", "OK e/a\nERR bad_request\n"),
    ] {
      reply = write_bytes(lines, "{lines}\nUSAGE\n", 1s)
      expect reply.bytes() == expected and reply.is_closed()
    }
  })
}

test "a restart takes up new limits" {
  with_server(() => {
    (limits, request, expected) = each(
      (limits_with([("d/a", 7)]), "USAGE", "project d/a limit=7 "),
      (limits_with([("d", 7)]), "USAGE", "department d limit=7 "),
      (
        limits_with(policy: Policy { max_open_uploads: 0 }),
        "OPEN a",
        "ERR too_many_uploads limit=0",
      ),
    )
    kill()
    expect start_with(limits) is none
    log_in("a")
    expect ask("a", request).contains(expected)
  })
}

test "the server doesn't start with bad limits, or with a token for an unknown project" {
  with_server(() => {
    send_sigterm()
    (projects, exit_code) = each(
      (`{"a": 60}`, none),
      (`{"a": -1}`, some(2)),
      (`{"other": 60}`, some(2)),
      (`{"a": 60, "a b": 1}`, some(2)),
    )
    file = `{"departments": {"d": {"limit": 100, "projects": ` + projects + `}}}`
    expect start_with_file(file, ["d/a"]) == exit_code
  })
}

test "a shutdown doesn't wait for an idle client" {
  with_server(() => {
    log_in("a")
    since = checkpoint()
    send_sigterm()
    expect since.exit_codes() == [0]
    elapsed_ms = checkpoint().at - since.at
    expect elapsed_ms < 1000
  })
}
