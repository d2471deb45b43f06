// Announcing parts, and the limits that can refuse one.
import tasks
import server/scenarios { wait }
import ./limits { Policy }
import ./scenes { ask, charges, expiring_after, limits_with, log_in, open, with_server }

with scenarios

test "space is reserved up to the limit exactly, and a refusal names the limit" {
  with_server(() => {
    log_in("a")
    id = open("a")
    expect ask("a", "ANNOUNCE {id} 1 50") == "OK 1:1"
    expect ask("a", "ANNOUNCE {id} 2 11")
      == "ERR over_limit project d/a limit=60 stored=0 reserved=50 requested=11"
    expect ask("a", "ANNOUNCE {id} 2 10") == "OK 2:2"
    expect ask("a", "PARTS {id}") == "OK 2\n1:1 50 reserved\n2:2 10 reserved"

    log_in("b", "d/b")
    other = open("b")

    // 61 is over both limits, and the department's has less room.
    for size in [41, 61] {
      expect ask("b", "ANNOUNCE {other} 1 {size}")
        == "ERR over_limit department d limit=100 stored=0 reserved=60 requested={size}"
    }

    expect ask("b", "ANNOUNCE {other} 1 40") == "OK 1:1"
  })
}

test "announcing a part again replaces its reservation, unless it's refused" {
  with_server(() => {
    log_in("a")
    id = open("a")
    expect ask("a", "ANNOUNCE {id} 1 50") == "OK 1:1"
    expect ask("a", "ANNOUNCE {id} 1 60") == "OK 1:2"
    expect ask("a", "ANNOUNCE {id} 1 61").starts_with("ERR over_limit project")
    expect ask("a", "PARTS {id}") == "OK 1\n1:2 60 reserved"
    expect ask("a", "DROP {id} 1:1") == "ERR replaced_part 1:1 by 1:2"
    expect charges("a") == "stored=0 reserved=60"
  })
}

test "a drop, an abort and an expiry each give the space back" {
  with_server(limits: limits_with(policy: expiring_after(1h)), () => {
    log_in("a")
    ids = [open("a"), open("a"), open("a")]
    for id in ids { expect ask("a", "ANNOUNCE {id} 1 20") == "OK 1:1" }

    expect ask("a", "DROP {ids[0]} 1:1") == "OK"
    expect ask("a", "DROP {ids[0]} 1:1") == "ERR missing_part 1:1"
    expect charges("a") == "stored=0 reserved=40"
    expect ask("a", "ABORT {ids[1]}") == "OK"
    expect charges("a") == "stored=0 reserved=20"

    wait(61m, jumps: 5)
    log_in("b")
    expect charges("b") == "stored=0 reserved=0"
  })
}

test "even empty parts are limited in number" {
  with_server(limits: limits_with(policy: Policy { max_parts: 8 }), () => {
    log_in("a")
    id = open("a")
    for n in 1..=8 { expect ask("a", "ANNOUNCE {id} {n} 0") == "OK {n}:{n}" }
    expect ask("a", "ANNOUNCE {id} 9 0") == "ERR too_many_parts limit=8"
  })
}

test "when two projects' parts race, just as many are accepted as fit" {
  with_server(() => {
    for i in 0..6 {
      log_in("{i}", if i < 3 { "d/a" } else { "d/b" })
    }

    ids = [open("0"), open("3")]
    replies = simulate(only: [], () => {
      tasks.map_index(6, i => ask("{i}", "ANNOUNCE {ids[i / 3]} {i + 1} 30"))
    })

    accepted = replies.chunks(3).map(three => three.count(reply => reply.starts_with("OK")))
    expect accepted.sorted() == [1, 2]
    expect replies.count(reply => reply.starts_with("ERR over_limit")) == 3
    expect ask("0", "USAGE").ends_with("d limit=100 stored=0 reserved=90")
  })
}
