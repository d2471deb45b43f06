// Starting with other limits than the data was saved under.
import server/scenarios { checkpoint, send_sigterm, wait }
import ./scenes { ask, limits_of_d, log_in, open, start_with, store_object, with_server }

with scenarios

const short_lived = `"expire_after_seconds": 2`

test "an upload that ran out of time while the server was down doesn't count against new limits" {
  with_server(limits: limits_of_d(short_lived), () => {
    log_in("a", "d/a")
    expect ask("a", "ANNOUNCE {open("a")} 1 80") == "OK 1:1"
    send_sigterm()
    wait(3s)

    expect start_with(limits_of_d(short_lived, `"a": 50, "b": 100`)) is none
    log_in("b", "d/a")
    expect ask("b", "UPLOADS") == "OK 0"
    expect ask("b", "USAGE").contains("project d/a limit=50 stored=0 reserved=0")
  })
}

test "a start that's refused leaves expired uploads out of what it says is needed" {
  with_server(limits: limits_of_d(short_lived), () => {
    log_in("a", "d/a")
    contents = "x".repeat(60)
    store_object("a", "g", [contents])
    expect ask("a", "ANNOUNCE {open("a")} 1 30") == "OK 1:1"
    send_sigterm()
    wait(3s)

    since = checkpoint()
    expect start_with(limits_of_d(short_lived, `"a": 50, "b": 100`)) == 2
    expect since.was_logged("d/a") and since.was_logged("needs a limit of at least the 60 bytes")

    expect start_with(limits_of_d(short_lived, `"a": 60, "b": 100`)) is none
    log_in("b", "d/a")
    expect ask("b", "GET g") == "OK 60\n{contents}"
  })
}
