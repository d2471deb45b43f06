// Logging in, and stopping.
import server/scenarios { checkpoint, send_sigterm, write_bytes }
import ./scenes { ask, log_in, token_for, with_server }

with scenarios

test "a caller sees its project's quota and its department's" {
  with_server(() => {
    log_in("a")
    expect ask("a", "USAGE") == """
      OK 2
      project d/a limit=60 stored=0 reserved=0
      department d limit=100 stored=0 reserved=0
      """
  })
}

test "nothing runs after a failed login or a bad line" {
  with_server(() => {
    login = "LOGIN {token_for("e/a")}"
    for (lines, expected) in [
      ("USAGE", "ERR login_first\n"),
      ("LOGIN guess", "ERR bad_token\n"),
      ("LOGIN ", "ERR bad_token\n"),
      ("LOGIN {"x".repeat(2000)}", "ERR bad_request\n"),
      ("{login}\nHELLO", "OK e/a\nERR bad_request\n"),
    ] {
      reply = write_bytes(lines, "{lines}\nUSAGE\n", 1s)
      expect reply.bytes() == expected and reply.is_closed()
    }
  })
}

test "a shutdown doesn't wait for an idle client" {
  with_server(() => {
    log_in("a")
    since = checkpoint()
    send_sigterm()
    expect since.exit_codes() == [0]
    elapsed_ms = checkpoint().at - since.at
    expect elapsed_ms < 1000
  })
}
