// Completing an upload whose parts' files have been lost, or have changed size.
import server/scenarios { checkpoint, remove_file, send_sigterm, start, write_file }
import ./scenes { ask, charges, file_of, limits_of_d, log_in, open, put, with_server }

with scenarios

test "a completion that names a lost part changes nothing, and the part can be sent again" {
  with_server(limits: limits_of_d(), () => {
    log_in("before", "d/a")
    id = open("before", "x")
    for i, contents in ["hello ", "world"] { _ = put("before", id, i + 1, contents) }
    send_sigterm()
    file = file_of("world")
    remove_file(file)
    start([])

    log_in("a", "d/a")
    since = checkpoint()
    before = [ask("a", "PARTS {id}"), ask("a", "USAGE")]
    expect ask("a", "COMPLETE {id} 1:1 2:2") == "ERR damaged_part 2:2"
    expect since.log_lines().any(line => line.contains("d/a") and line.contains(file))
    expect ask("a", "LIST") == "OK 0"
    expect [ask("a", "PARTS {id}"), ask("a", "USAGE")] == before

    expect put("a", id, 2, "world") == "2:3"
    expect ask("a", "COMPLETE {id} 1:1 2:3") == "OK 11"
    expect ask("a", "GET x") == "OK 11\nhello world"
    expect charges("a") == "stored=11 reserved=0"
  })
}

test "a completion is refused for the first damaged part, after any other refusal or a repeat" {
  with_server(limits: limits_of_d(), () => {
    log_in("a", "d/a")
    id = open("a", "y")
    for i, contents in ["aa", "bb", "cc"] { _ = put("a", id, i + 1, contents) }
    write_file(file_of("aa"), "a")
    write_file(file_of("cc"), "ccc")
    expect ask("a", "COMPLETE {id} 3:3 2:2 1:1") == "ERR damaged_part 3:3"
    expect ask("a", "COMPLETE {id} 2:2 1:1") == "ERR damaged_part 1:1"
    expect ask("a", "COMPLETE {id} 1:1 4:4") == "ERR missing_part 4:4"
    expect ask("a", "COMPLETE {id} 2:2") == "OK 2"

    remove_file(file_of("bb"))
    expect ask("a", "COMPLETE {id} 2:2") == "OK 2"
  })
}
