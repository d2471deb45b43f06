// A manager's CANCEL.
import tasks
import server/scenarios { checkpoint, count_files_containing, wait }
import ./scenes { ask, charges, open, put, send, with_managers }

with scenarios

test "CANCEL frees an upload in mid-transfer, and nothing but that project's open upload" {
  with_managers(() => {
    (id, done, contents) = (open("d/a", "secret"), open("d/b", "g"), "x".repeat(20))
    _ = put("d/a", id, 1, "secret one")
    expect ask("d/a", "ANNOUNCE {id} 2 40") == "OK 2:2"
    expect ask("d/b", "COMPLETE {done} {put("d/b", done, 1, contents)}") == "OK 20"

    announce = "ANNOUNCE {open("d/b")} 1 35"
    expect ask("d/b", announce)
      == "ERR over_limit department d limit=100 stored=30 reserved=40 requested=35"
    expect send("d/a", "SEND {id} 2:2 40\n{"secret two".repeat(2)}") == ""

    since = checkpoint()
    expect ask("d", "CANCEL b {id}") == "ERR no_upload"
    expect ask("e", "CANCEL a {id}") == "ERR no_upload"
    expect ask("d", "CANCEL c {id}") == "ERR no_project c"
    expect not since.was_logged(id)

    expect ask("d", "CANCEL a {id}") == "OK"
    expect send("d/a", "") == "ERR no_upload"
    expect ask("d", "CANCEL a {id}") == "ERR no_upload"
    expect since.log_lines().count(line => line.contains("d/a") and line.contains(id)) == 1
    expect ask("d/b", announce) == "OK 1:1"

    expect ask("d", "CANCEL b {done}") == "ERR no_upload"
    expect ask("d/b", "GET g") == "OK 20\n{contents}"
    expect ask("d", "USAGE") == "OK 1\ndepartment d limit=100 stored=20 reserved=35"
    wait(30s)
    expect count_files_containing("secret one") == 0 and count_files_containing("secret two") == 0
    expect since.places_reached("secret") == []
  })
}

test "when CANCEL races COMPLETE, just one is accepted" {
  with_managers(() => {
    id = open("d/a", "g")
    named = put("d/a", id, 1, "abc")
    replies = simulate(only: [], () => {
      tasks.all(() => ask("d", "CANCEL a {id}"), () => ask("d/a", "COMPLETE {id} {named}"))
    })

    left = (ask("d/a", "GET g"), charges("d/a"))
    if replies.0 == "OK" {
      expect replies.1 == "ERR no_upload" and left == ("ERR no_object", "stored=0 reserved=0")
    } else {
      expect replies == ("ERR no_upload", "OK 3") and left == ("OK 3\nabc", "stored=3 reserved=0")
    }
  })
}
