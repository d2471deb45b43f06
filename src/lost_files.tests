// Completing an upload whose parts' files have been lost, or have changed size.
import sim
import tasks
import server/scenarios {
  checkpoint, remove_file, send_sigterm, start, stored_rows, wait, write_file,
}
import ./scenes { ask, charges, file_of, jam, log_in, open, put, send, with_server }

with scenarios

test "a completion that names a lost part changes nothing, and the part can be sent again" {
  with_server(() => {
    log_in("before", "d/a")
    id = open("before", "x")
    for i, contents in ["hello ", "world"] { _ = put("before", id, i + 1, contents) }
    send_sigterm()
    file = file_of("world")
    remove_file(file)
    start([])

    log_in("a", "d/a")
    since = checkpoint()
    before = [ask("a", "PARTS {id}"), ask("a", "USAGE")]
    expect ask("a", "COMPLETE {id} 1:1 2:2") == "ERR damaged_part 2:2"
    expect since.log_lines().any(line => line.contains("d/a") and line.contains(file))
    expect ask("a", "LIST") == "OK 0"
    expect [ask("a", "PARTS {id}"), ask("a", "USAGE")] == before

    expect put("a", id, 2, "world") == "2:3"
    expect ask("a", "COMPLETE {id} 1:1 2:3") == "OK 11"
    expect ask("a", "GET x") == "OK 11\nhello world"
    expect charges("a") == "stored=11 reserved=0"
  })
}

test "a completion is refused for the first damaged part, after any other refusal or a repeat" {
  with_server(() => {
    log_in("a", "d/a")
    id = open("a", "y")
    for i, contents in ["aa", "bb", "cc"] { _ = put("a", id, i + 1, contents) }
    write_file(file_of("aa"), "a")
    write_file(file_of("cc"), "ccc")
    expect ask("a", "COMPLETE {id} 3:3 2:2 1:1") == "ERR damaged_part 3:3"
    expect ask("a", "COMPLETE {id} 2:2 1:1") == "ERR damaged_part 1:1"
    expect ask("a", "COMPLETE {id} 1:1 4:4") == "ERR missing_part 4:4"
    expect ask("a", "COMPLETE {id} 2:2") == "OK 2"

    remove_file(file_of("bb"))
    expect ask("a", "COMPLETE {id} 2:2") == "OK 2"
  })
}

type Fate = kept | altered | removed | shortened | lengthened | made_a_folder

// Stores a part, and then does this to its file. Returns whether that's still there, at its size.
fn put_with_fate(id: Str, number: Int, size: Int, fate: Fate) -> Bool {
  contents = "x".repeat(size)
  _ = put("a", id, number, contents)
  file = file_of(contents)
  match fate {
    :kept => {}
    :altered => write_file(file, "y".repeat(size))
    :removed => remove_file(file)
    :shortened => write_file(file, "x".repeat(size / 2))
    :lengthened => write_file(file, "x".repeat(size + 1))
    :made_a_folder => jam(file)
  }

  fate is :kept | :altered or (fate is :shortened and size == 0)
}

test "a completion is confirmed just if each file that it names is there, at its size" {
  size = each(0, 4096)  // A folder may have either size.
  with_server(() => {
    log_in("a", "e/a")
    id = open("a")
    _ = put_with_fate(id, 1, 5, :removed)  // which isn't named
    _ = put_with_fate(id, 2, 5, :kept)
    is_sound = put_with_fate(id, 3, size, each(Fate.all))

    before = stored_rows()
    reply = ask("a", "COMPLETE {id} {each("2:2 3:3", "3:3 2:2")}")
    expect reply == if is_sound { "OK {5 + size}" } else { "ERR damaged_part 3:3" }
    expect is_sound or stored_rows() == before
  })
}

test "a version that's freed while a completion checks it isn't called damaged" {
  with_server(() => {
    for name in ["a", "b"] { log_in(name) }
    id = open("a")
    for number in 1..=3 { _ = put("a", id, number, "data") }
    expect ask("b", "ANNOUNCE {id} 3 1") == "OK 3:4"
    (rival, refusal) = each(
      ("DROP {id} 3:3\n", "ERR replaced_part 3:3 by 3:4"),
      ("SEND {id} 3:4 1\nx", "ERR replaced_part 3:3 by 3:4"),
      ("COMPLETE {id} 1:1\n", "ERR no_upload"),
      ("ABORT {id}\n", "ERR no_upload"),
    )

    (reply, _) = simulate(
      only: [],
      () => tasks.all(
        () => {
          wait(1ms * Sim.below(30))
          ask("a", "COMPLETE {id} 1:1 2:2 3:3")
        },
        () => send("b", rival),
      ),
    )
    expect reply == "OK 12" or reply == refusal
  })
}
