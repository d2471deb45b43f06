// Downloading part of an object.
import random
import server/scenarios { close, send_sigterm, start, write_bytes, write_bytes_until }
import ./part_files { chunk_size }
import ./plain_project
import ./scenes {
  ask, charges, expect_rejected, log_in, open, put, store_object, with_managers, with_server,
}

with scenarios

// Runs a scene in which d/a has the object g, whose parts make "hello big world".
fn with_greeting(scene: fn()) {
  with_managers(() => {
    id = open("d/a", "g")
    for i, contents in ["world", "hello ", "", "big "] { _ = put("d/a", id, i + 1, contents) }
    expect ask("d/a", "COMPLETE {id} 2:2 3:3 4:4 1:1") == "OK 15"
    scene()
  })
}

test "an offset gives the rest of the object" {
  with_greeting(() => {
    expect ask("d/a", "GET g 10") == "OK 5\nworld"
    for request in ["GET g 0", "GET g"] { expect ask("d/a", request) == "OK 15\nhello big world" }
    expect charges("d/a") == "stored=15 reserved=0"
  })
}

test "a range counts through the whole object, whatever its parts" {
  with_greeting(() => {
    expect ask("d/a", "GET g 1 3") == "OK 3\nell"
    expect ask("d/a", "GET g 4 8") == "OK 8\no big wo"
    expect ask("d/a", "GET g 6 3") == "OK 3\nbig"
    expect ask("d/a", "GET g 14 1") == "OK 1\nd"
  })
}

test "a range stops at the object's end, and may be empty" {
  with_greeting(() => {
    for length in [100, 1 << 60] { expect ask("d/a", "GET g 12 {length}") == "OK 3\nrld" }
    for range in ["15", "15 4", "3 0"] { expect ask("d/a", "GET g {range}") == "OK 0" }
  })
}

test "an offset beyond the end is refused, and the connection stays open" {
  with_greeting(() => {
    for range in ["16", "16 0", "{1 << 60} {1 << 60}"] {
      expect ask("d/a", "GET g {range}") == "ERR bad_range size=15"
    }

    expect ask("d/a", "GET h 16") == "ERR no_object"
    expect ask("d/a", "GET g 0 5") == "OK 5\nhello"
  })
}

test "an empty object has only empty ranges" {
  with_managers(() => {
    store_object("d/a", "e", [""])
    for range in ["0", "0 9"] { expect ask("d/a", "GET e {range}") == "OK 0" }
    expect ask("d/a", "GET e 1") == "ERR bad_range size=0"
  })
}

test "a range has to be well formed, and only the object's project may have one" {
  with_greeting(() => {
    for range in ["-1", "x", "1 2 3", "0 1152921504606846977"] {
      expect_rejected("d/a", "GET g {range}", "bad_request")
    }

    for range in ["0 5", "16"] { expect ask("d/b", "GET g {range}") == "ERR no_object" }
    expect_rejected("d", "GET g 0 5", "forbidden")
    expect_rejected("d", "GET g x", "bad_request")
  })
}

test "a download that broke off can be resumed after a restart" {
  with_server(() => {
    log_in("a", "e/a")
    whole = List.filled_by(900_000, i => u8(i % 251))
    id = open("a", "big")
    for i in 1..=3 {
      expect ask("a", "ANNOUNCE {id} {i} 300000") == "OK {i}:{i}"
      request = concat(["SEND {id} {i}:{i} 300000\n", whole[(i - 1) * 300_000..i * 300_000]])
      expect write_bytes("a", request, 5s).bytes().starts_with("OK ")
    }

    expect ask("a", "COMPLETE {id} 1:1 2:2 3:3") == "OK 900000"

    half = concat(["OK 900000\n", whole[..450_000]])
    received = write_bytes_until("a", "GET big\n", 5s, reply => reply.bytes().size >= half.size)
    expect received.bytes().starts_with(half)
    close("a")
    send_sigterm()
    start([])

    log_in("a", "e/a")
    rest = write_bytes("a", "GET big 450000\n", 5s).bytes()
    expect rest == concat(["OK 450000\n", whole[450_000..]])
    expect write_bytes("a", "GET big 299999 2\n", 5s).bytes() == concat(["OK 2\n", [54, 55]])
  })
}

test "every range of a small object agrees with the model" {
  with_greeting(() => {
    for offset in 0..=16 {
      for numbers in [[offset]] + List.filled_by(17, length => List<Int>() + [offset, length]) {
        expected = plain_project.download("hello big world", numbers) catch e { e.reply }
        request = "GET g {numbers.map(number => "{number}").join(" ")}"
        expect (request, ask("d/a", request)) == (request, expected.trim_suffix("\n"))
      }
    }
  })
}

test "ranges that follow one another add up to the whole download" (seed: u64) {
  var rng = random.new(seed)
  sizes = [0, 1, 7, chunk_size - 1, chunk_size, chunk_size + 1, 2 * chunk_size + 5]

  // The cuts are at or beside the ends of parts and of chunks, or anywhere.
  var parts = List<Text>(), whole = "", edges: List<Int> = [0]
  for i in 0..=rng.below(3) {
    size = sizes[rng.below(sizes.size)]
    edges.extend([whole.size + chunk_size, whole.size + size, whole.size + rng.below(size + 1)])
    parts.push("<part {i}/{rng.below(1000).zero_pad(3)}> ".repeat(size / 13 + 1).first_bytes(size))
    whole.add(parts[i])
  }

  drawn = List.filled_by(rng.below(6), _ => edges[rng.below(edges.size)] + rng.below(3) - 1)
  cuts = [0] + drawn.filter(cut => 0 <= cut <= whole.size).sorted()

  with_server(() => {
    log_in("a", "e/a")
    store_object("a", "g", parts)

    // The requests are all sent at once, so a byte too many or too few would shift the next reply.
    var requests = "", expected = ""
    for i, from in cuts {
      to = cuts.get(i + 1) else whole.size
      requests.add(if i + 1 < cuts.size { "GET g {from} {to - from}\n" } else { "GET g {from}\n" })
      expected.add("OK {to - from}\n{whole[from..to]}")
    }

    replies = write_bytes("a", "{requests}GET g\n", 5s).bytes()
    expect replies == "{expected}OK {whole.size}\n{whole}"
  })
}
