// Downloading objects whose files have been damaged.
import random
import server/scenarios { checkpoint, close, write_bytes, write_bytes_until, write_file }
import ./part_files { chunk_size }
import ./scenes { ask, charges, file_of, log_in, send, store_object, with_server }

with scenarios

// The download has to end short of its size, and the log has to say which file is to blame.
fn expect_damage(wanted: Str, size: Int, file: Str, project: Str = "d/a") {
  since = checkpoint()
  log_in("reader", project)
  reply = write_bytes("reader", "GET {wanted}\n", 1s)
  expect reply.is_closed() and reply.bytes().size < "OK {size}\n".size + size
  expect since.log_lines().any(line => [project, file, "damaged"].all(word => line.contains(word)))
}

test "a damaged object can't be downloaded, but is listed and charged until it's deleted" {
  with_server(() => {
    log_in("a", "d/a")
    store_object("a", "g", ["hello ", "world"])
    store_object("a", "h", ["fine"])
    file = file_of("hello ")
    write_file(file, "jello ")
    expect_damage("g", 11, file)

    log_in("b", "d/a")
    expect ask("b", "GET h") == "OK 4\nfine"
    expect ask("b", "LIST") == "OK 2\ng 11\nh 4"
    expect charges("b") == "stored=15 reserved=0"
    expect ask("b", "DELETE g") == "OK"
    expect charges("b") == "stored=4 reserved=0"
  })
}

test "damage is caught when only an empty part follows it, and a mended file downloads again" {
  with_server(() => {
    log_in("a", "d/a")
    store_object("a", "g", ["hello ", "world", ""])
    file = file_of("world")
    write_file(file, "worle")
    expect_damage("g", 11, file)

    write_file(file, "world")
    expect ask("a", "GET g") == "OK 11\nhello world"
  })
}

test "a range is cut short just if it takes a byte from a damaged part" {
  with_server(() => {
    log_in("a", "d/a")
    store_object("a", "g", ["ab", "cde", "", "fg"])
    file = file_of("cde")
    write_file(file, "c?e")
    for from in 0..=7 {
      for to in from..=7 {
        if max(from, 2) < min(to, 5) {
          expect_damage("g {from} {to - from}", to - from, file)
          close("reader")
        } else {
          expect send("a", "GET g {from} {to - from}\nGET h\n")
            == "OK {to - from}\n{"abcdefg"[from..to]}ERR no_object"
        }
      }
    }
  })
}

test "a download that damage cut short can't be finished by resuming it" {
  with_server(() => {
    log_in("a", "e/a")
    contents = "x".repeat(2 * chunk_size + 1)
    store_object("a", "g", [contents, "end"])
    file = file_of(contents)
    write_file(file, "y{contents[1..]}")

    size = contents.size + 3
    received = write_bytes("a", "GET g\n", 1s).bytes().size - "OK {size}\n".size
    expect 0 < received < size
    expect_damage("g {received}", size - received, file, "e/a")
  })
}

type Damage = first_byte | last_byte | any_byte | shortened

test "no damage to any part of any object lets its download finish" (seed: u64, damage: Damage) {
  var rng = random.new(seed)
  sizes = [0, 0, 1, 7, chunk_size - 1, chunk_size, chunk_size + 1, 2 * chunk_size]
  var parts = List.filled_by(rng.below(3), _ => "o".repeat(sizes[rng.below(sizes.size)]))
  original = "x".repeat(sizes[2 + rng.below(sizes.size - 2)])
  parts.insert(rng.below(parts.size + 1), original)

  var damaged = copy original.bytes
  match damage {
    :first_byte => damaged[0] = 'y'
    :last_byte => damaged[original.size - 1] = 'y'
    :any_byte => damaged[rng.below(original.size)] = 'y'
    :shortened => damaged.truncate(rng.below(original.size))
  }

  with_server(() => {
    log_in("a", "e/a")
    store_object("a", "g", parts)
    file = file_of(original)
    write_file(file, damaged)
    whole = parts.join("")
    expect_damage("g", whole.size, file, "e/a")

    // Nor can any range that takes a byte from that part, wherever in it the damage is.
    inside = (whole.find('x') else panic("the part isn't empty")) + rng.below(original.size)
    from = inside - rng.below(inside + 1) * rng.below(2)
    to = inside + 1 + rng.below(whole.size - inside) * rng.below(2)
    close("reader")
    expect_damage("g {from} {to - from}", to - from, file, "e/a")

    write_file(file, original)
    expect ask("a", "GET g") == "OK {whole.size}\n{whole}"
  })
}

test "damage that comes after a download has begun is caught too" {
  with_server(() => {
    log_in("a", "e/a")
    contents = "x".repeat(600_000)
    store_object("a", "g", [contents])

    since = checkpoint()
    first = write_bytes_until("a", "GET g\n", 0s, _ => true)
    write_file(file_of(contents), "{contents[1..]}y")
    rest = write_bytes("a", "", 1s)
    expect rest.is_closed() and since.was_logged("damaged")
    expect first.bytes().size + rest.bytes().size < 600_000
  })
}
