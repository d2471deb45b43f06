// Downloading objects whose files have been damaged.
import server/scenarios { checkpoint, main_host, write_bytes, write_file }
import ./scenes { ask, charges, limits_of_d, log_in, store_object, with_server }

with scenarios

// Returns the path of the part's file that has these contents.
fn file_of(contents: Str) -> Text {
  main_host().edit_disk(disk => {
    disk.files.keys().filter(path => path.contains("parts/") and disk.files[path] == contents)[0]
  })
}

// The download has to end short of its size, and the log has to say which file is to blame.
fn expect_damage(name: Str, size: Int, file: Str) {
  since = checkpoint()
  log_in("reader", "d/a")
  reply = write_bytes("reader", "GET {name}\n", 1s)
  expect reply.is_closed() and reply.bytes().size < "OK {size}\n".size + size
  expect since.log_lines().any(line => ["d/a", file, "damaged"].all(word => line.contains(word)))
}

test "a damaged object can't be downloaded, but is listed and charged until it's deleted" {
  with_server(limits: limits_of_d(), () => {
    log_in("a", "d/a")
    store_object("a", "g", ["hello ", "world"])
    store_object("a", "h", ["fine"])
    file = file_of("hello ")
    write_file(file, "jello ")
    expect_damage("g", 11, file)

    log_in("b", "d/a")
    expect ask("b", "GET h") == "OK 4\nfine"
    expect ask("b", "LIST") == "OK 2\ng 11\nh 4"
    expect charges("b") == "stored=15 reserved=0"
    expect ask("b", "DELETE g") == "OK"
    expect charges("b") == "stored=4 reserved=0"
  })
}

test "damage is caught when only an empty part follows it, and a mended file downloads again" {
  with_server(limits: limits_of_d(), () => {
    log_in("a", "d/a")
    store_object("a", "g", ["hello ", "world", ""])
    file = file_of("world")
    write_file(file, "worle")
    expect_damage("g", 11, file)

    write_file(file, "world")
    expect ask("a", "GET g") == "OK 11\nhello world"
  })
}
